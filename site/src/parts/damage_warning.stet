// Says that the browser holds a damaged register, for as long as it does.
import browser
import icons { Icon }
import widgets/dialog
import ../damaged
import ../library

pub view DamageWarnings() {
  for at, text in damaged.texts key at {
    <div class="alert danger damage" role="alert">
      <p>
        "The saved register couldn't be read. This browser still has its damaged text, which may be your only copy."
        if damaged.texts.size > 1 { " It's {at + 1} of {damaged.texts.size}." }
        if library.is_unreadable {
          " The example is shown in its place. Restore a backup if you have one."
        }
      </p>
      <div class="row">
        <button on.click={Files.download(File([text], "coverage-register-damaged.txt"))}>
          <Icon name={icons.download}/>"Download the damaged register"
        </button>
        <button on.click={await ask_to_discard(copy text)}>"Discard the damaged register"</button>
      </div>
    </div>
  }
}

fn ask_to_discard(take text: Text) {
  detail = "Undo can't bring it back, so download it first if you may need it."
  question = "Discard the damaged register?"
  if await dialog.confirm(question, detail: detail, accept: "Discard", is_destructive: true) {
    damaged.discard(text)
  }
}
