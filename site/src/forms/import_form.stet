// Brings in a package's title list, after showing what that will change.
import icons { Icon }
import uploads
import widgets/toasts
import ../library
import ../rules/holdings { PackageId }
import ../rules/importing { Outcome }
import ../rules/kbart { TitleList }
import ../rules/notation { Mistake }
import ./form_dialog { FormDialog }

const most_reasons = 50

data Pending { list: TitleList, outcome: Outcome }

pub view ImportButton(package: PackageId) {
  var pending: Pending? = none
  var problem: Text? = none

  action open(file: File) {
    restart if running

    text = await Files.read_text(file)
    try_out(text) catch mistake { toasts.show(mistake.message, kind: :error) }
  }

  fn try_out(text: Text?) {
    list = kbart.read(text else fail Mistake { message: "That file isn't UTF-8 text." }, package)
    var trial = copy library.register
    outcome = importing.replace_titles(edit trial, package, list)
    (@pending, @problem) = (Pending { list, outcome }, none)
  }

  fn save() {
    (id, list) = (package, copy (@pending else return).list)
    if list.lines.is_empty() {
      fail Mistake { message: "No line can be used, so the package was left as it is." }
    }

    _ = library.change(
      "Imported the title list.",
      it => importing.replace_titles(edit it, id, list),
    )
    @pending = none
  }

  <uploads.FileButton
    multiple={false}
    data-tip="A publisher's KBART file"
    on.files={for file in value { open(file) }}
  >
    <Icon name={icons.file_up}/>"Import title list"
  </uploads.FileButton>
  if @pending is some(waiting) {
    <FormDialog
      title="Replace this package's years?"
      problem={@problem}
      on.save={save() catch mistake { @problem = mistake.message }}
      on.close={@pending = none}
    >
      <Preview outcome={waiting.outcome}/>
    </FormDialog>
  }
}

view Preview(outcome: Outcome) {
  live skipped = outcome.skipped

  <ul class="list changes">
    <li>
      <div>"Journals that are already in the register"</div><b>{outcome.known.with_commas()}</b>
    </li>
    <li><div>"Journals that will be added to it"</div><b>{outcome.added.with_commas()}</b></li>
    <li>
      <div>"Journals that will leave this package"</div><b>{outcome.dropped.with_commas()}</b>
    </li>
  </ul>
  if not @skipped.is_empty() {
    <details>
      <summary>"{@skipped.size.with_noun("line", "lines")} will be left out"</summary>
      <ul>
        for line in @skipped[..min(@skipped.size, most_reasons)] {
          <li>"Line {line.number}: {line.reason}"</li>
        }
        if @skipped.size > most_reasons { <li>"And {@skipped.size - most_reasons} more."</li> }
      </ul>
    </details>
  }
  <p class="muted">"Shelves, owned years and other packages stay as they are."</p>
}
