// The button that chooses a package's or a collection's list.
import icons { Icon }
import uploads
import widgets/toasts

// `on.read` gets the text of the file that's chosen.
pub view ListButton(label: Str, tip: Str, on.read: Text) {
  action open(file: File) {
    restart if running

    text = await Files.read_text(file)
      else return toasts.show("That file isn't UTF-8 text.", kind: :error)
    await on.read(text)
  }

  <uploads.FileButton multiple={false} data-tip={tip} on.files={for file in value { open(file) }}>
    <Icon name={icons.file_up}/>{label}
  </uploads.FileButton>
}
