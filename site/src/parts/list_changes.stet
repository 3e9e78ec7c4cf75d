// What importing a list will change, for a package's or a collection's preview.
import ../rules/doubts { Doubt }
import ../rules/holdings { Supplier }
import ../rules/import_report { Outcome }

pub const most_reasons = 50

pub view ListChanges(outcome: Outcome, supplier: Supplier) {
  live skipped = outcome.skipped

  // A collection's file is mended row by row, so it needs every reason.
  live reasons = if supplier is :package(_) {
    min(@skipped.size, most_reasons)
  } else {
    @skipped.size
  }

  <ul class="list changes">
    <li>
      <div>"Journals that are already in the register"</div><b>{outcome.known.with_commas()}</b>
    </li>
    <li><div>"Journals that will be added to it"</div><b>{outcome.added.with_commas()}</b></li>
    <li>
      <div>"Journals that will leave this {supplier.noun()}"</div>
      <b>{outcome.dropped.with_commas()}</b>
    </li>
    if supplier is :collection(_, :owned) {
      <li><div>"Lines that will be cut at that date"</div><b>{outcome.cut.with_commas()}</b></li>
    }
  </ul>
  if not outcome.namesakes.is_empty() {
    <div class="alert warning namesakes">
      <p>
        "These titles are in the register with other ISSNs, or only under “Also listed as”. If one is the same journal, close this and add its ISSN or its name change on the journal's page first."
      </p>
      <ul>
        for line in outcome.namesakes key line.number {
          <li>
            "Line {line.number}, {line.name.title}, will be a second journal with that title."
          </li>
        }
      </ul>
    </div>
  }
  if not outcome.doubts.is_empty() {
    <div class="alert warning doubts">
      <p>
        "These lines may give a journal years that the {supplier.noun()} hasn't got, which can hide a loss. If one is wrong, correct it in the list, or on the journal's page afterwards."
      </p>
      <ul>
        for index, doubt in outcome.doubts key index { <li>{doubt_text(doubt)}</li> }
      </ul>
    </div>
  }
  if not @skipped.is_empty() {
    <details class="skipped">
      <summary>"{@skipped.size.with_noun("line", "lines")} will be left out"</summary>
      <ul>
        for line in @skipped[..@reasons] {
          <li>"Line {line.number}: {line.reason}"</li>
        }
        if @skipped.size > @reasons { <li>"And {@skipped.size - @reasons} more."</li> }
      </ul>
    </details>
  }
}

fn doubt_text(doubt: Doubt) -> Text {
  which = "Line {doubt.line.number}, {doubt.line.name.title},"
  match doubt.reason {
    :runs_on =>
      "{which} is a former title with no last date, and will count for {doubt.journal} too."
    :former_issn =>
      "{which} has a former title's ISSN and no last date, and will count for {doubt.journal} too."
    :reworded => "{which} differs in minor words, and will go to {doubt.journal}."
  }
}
