// Brings in a package's title list, after showing what that will change.
import icons { Icon }
import uploads
import widgets/toasts
import ../library
import ../rules/doubts { Doubt }
import ../rules/holdings { PackageId, Supplier }
import ../rules/importing { Outcome }
import ../rules/kbart
import ../rules/lists { TitleList }
import ../rules/register { Register }
import ./form_dialog { FormDialog }

const most_reasons = 50

pub view ImportButton(package: PackageId) {
  var pending: TitleList? = none
  var problem: Text? = none

  // The preview follows the register, which another tab may change before the list is saved.
  live outcome = @pending.map(list => try_out(library.register, list)) else none

  fn read(text: Str) {
    (@pending, @problem) = (kbart.read(text, :package(package)), none)
  }

  fn save() {
    list = copy (@pending else return)
    library.change("Imported the title list.", it => importing.save_package_list(edit it, list))
    @pending = none
  }

  <ListButton
    label="Import title list"
    tip="A publisher's KBART file"
    on.read={read(value) catch mistake { toasts.show(mistake.message, kind: :error) }}
  />
  if @outcome is some(outcome) {
    <FormDialog
      title="Replace this package's years?"
      problem={@problem}
      on.save={save() catch mistake { @problem = mistake.message }}
      on.close={@pending = none}
    >
      <Changes outcome={outcome} supplier={:package(package)}/>
      <p class="muted">"Shelves, owned years and other packages stay as they are."</p>
    </FormDialog>
  }
}

// `on.read` gets the text of the file that's chosen.
pub view ListButton(label: Str, tip: Str, on.read: Text) {
  action open(file: File) {
    restart if running

    text = await Files.read_text(file)
      else return toasts.show("That file isn't UTF-8 text.", kind: :error)
    await on.read(text)
  }

  <uploads.FileButton multiple={false} data-tip={tip} on.files={for file in value { open(file) }}>
    <Icon name={icons.file_up}/>{label}
  </uploads.FileButton>
}

// There's no outcome if the package has been deleted.
fn try_out(register: Register, list: TitleList) -> Outcome? {
  var trial = copy register
  some(importing.replace_titles(edit trial, list)) catch _ { none }
}

pub view Changes(outcome: Outcome, supplier: Supplier) {
  live skipped = outcome.skipped

  // A collection's file is mended row by row, so it needs every reason.
  live reasons = if supplier is :package(_) {
    min(@skipped.size, most_reasons)
  } else {
    @skipped.size
  }

  <ul class="list changes">
    <li>
      <div>"Journals that are already in the register"</div><b>{outcome.known.with_commas()}</b>
    </li>
    <li><div>"Journals that will be added to it"</div><b>{outcome.added.with_commas()}</b></li>
    <li>
      <div>"Journals that will leave this {supplier.noun()}"</div>
      <b>{outcome.dropped.with_commas()}</b>
    </li>
    if supplier is :collection(_, :owned) {
      <li><div>"Lines that will be cut at that date"</div><b>{outcome.cut.with_commas()}</b></li>
    }
  </ul>
  if not outcome.namesakes.is_empty() {
    <div class="alert warning namesakes">
      <p>
        "These titles are in the register with other ISSNs, or only under “Also listed as”. If one is the same journal, close this and add its ISSN or its name change on the journal's page first."
      </p>
      <ul>
        for line in outcome.namesakes key line.number {
          <li>
            "Line {line.number}, {line.name.title}, will be a second journal with that title."
          </li>
        }
      </ul>
    </div>
  }
  if not outcome.doubts.is_empty() {
    <div class="alert warning doubts">
      <p>
        "These lines may give a journal years that the {supplier.noun()} hasn't got, which can hide a loss. If one is wrong, correct it in the list, or on the journal's page afterwards."
      </p>
      <ul>
        for index, doubt in outcome.doubts key index { <li>{doubt_text(doubt)}</li> }
      </ul>
    </div>
  }
  if not @skipped.is_empty() {
    <details class="skipped">
      <summary>"{@skipped.size.with_noun("line", "lines")} will be left out"</summary>
      <ul>
        for line in @skipped[..@reasons] {
          <li>"Line {line.number}: {line.reason}"</li>
        }
        if @skipped.size > @reasons { <li>"And {@skipped.size - @reasons} more."</li> }
      </ul>
    </details>
  }
}

fn doubt_text(doubt: Doubt) -> Text {
  which = "Line {doubt.line.number}, {doubt.line.name.title},"
  match doubt.reason {
    :runs_on =>
      "{which} is a former title with no last date, and will count for {doubt.journal} too."
    :former_issn =>
      "{which} has a former title's ISSN and no last date, and will count for {doubt.journal} too."
    :reworded => "{which} differs in minor words, and will go to {doubt.journal}."
  }
}
