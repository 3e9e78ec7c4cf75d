// Keeps a copy of the register outside the browser, or replaces the whole of it.
import browser
import icons { Icon }
import json
import locale
import router
import uploads
import widgets/dialog
import widgets/toasts
import ../library
import ../rules/audit
import ../rules/example
import ../rules/register { Register }
import ../selection
import ./layout { Layout }

pub view Backup() at "/backup" in Layout {
  <title>"Backup · Coverage Register"</title>
  <header>
    <hgroup>
      <h1>"Backup"</h1>
      <p>"The register is kept only in this browser, and is never sent anywhere."</p>
    </hgroup>
  </header>
  <div class="columns">
    <div class="sheet">
      <h2>"Keep a copy"</h2>
      <p>"Clearing this browser's data would erase its {contents(library.register)}."</p>
      <div class="row">
        <button class="primary" on.click={download()}>
          <Icon name={icons.download}/>"Download a backup"
        </button>
        <uploads.FileButton multiple={false} on.files={for file in value { restore(file) }}>
          <Icon name={icons.file_up}/>"Restore a backup"
        </uploads.FileButton>
      </div>
    </div>
    <div class="sheet">
      <h2>"Start again"</h2>
      <p>"Either of these replaces everything that's in the register now."</p>
      <div class="row">
        <button on.click={await start_empty()}>"Start empty"</button>
        <button on.click={await offer("Load the example library?", example.library())}>
          "Load the example"
        </button>
      </div>
    </div>
  </div>
}

fn contents(all: Register) -> Text {
  journals = all.journals.size.with_noun("journal", "journals")
  packages = all.packages.size.with_noun("package", "packages")
  if all.collections.is_empty() { return "{journals} and {packages}" }
  "{journals}, {packages} and {all.collections.size.with_noun("collection", "collections")}"
}

fn download() {
  date = locale.local_date(Clock.now()) else panic("the device's clock has no date")
  Files.download(File([json.encode(library.register)], "coverage-register-{date}.json"))
}

action restore(file: File) {
  skip if running

  text = await Files.read_text(file)
  if json.try_decode<Register>(text else "") is some(found) {
    await offer("Restore {contents(found)}?", found.without_placeholder())
  } else {
    toasts.show("That file isn't a backup of a register.", kind: :error)
  }
}

pub fn start_empty() { await offer("Start an empty register?", register.empty()) }

fn offer(question: Str, take replacement: Register) {
  var detail = "This replaces the {contents(library.register)} that are here now."

  // A backup may be all that's left, so one with a mistake can still be restored, and then mended.
  if audit.first_mistake(replacement) is some(mistake) {
    detail.add(" It has a mistake to correct, and maybe more. {mistake}")
  }

  if not await dialog.confirm(question, detail: detail, accept: "Replace", is_destructive: true) {
    return
  }

  library.replace_all(replacement)

  // The same ids may now stand for other packages.
  selection.clear()
  router.push("/journals")
}
