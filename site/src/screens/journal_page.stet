// One journal: its holdings on a timeline, its gaps and its names.
import icons { Icon }
import widgets/toasts
import ../calendar
import ../forms/holding_form { HoldingForm }
import ../forms/journal_form { JournalForm, RenameForm }
import ../library
import ../parts/lanes { HoldingLane, NameLane, ReadableLane }
import ../parts/timeline { Legend, Timeline }
import ../rules/edits
import ../rules/holdings { Holding }
import ../rules/journals { Journal, JournalId, Name, Rename }
import ../rules/notation
import ../rules/overview
import ./layout { Layout }

// The form that's open. One that holds none is adding something.
type Editing = details | rename(Rename?) | holding(Holding?)

pub view JournalPage(id: Int) at "/journals/{id}" in Layout {
  if library.register.journals.get(JournalId(id)) is some(journal) {
    <Record key={id} journal={journal}/>
  } else {
    <title>"Not found · Coverage Register"</title>
    <h1>"That journal isn't in the register."</h1>
    <p><a href="/journals">"See the journals"</a></p>
  }
}

view Record(journal: Journal) {
  var editing: Editing? = none

  <title>"{journal.title()} · Coverage Register"</title>
  <header>
    <hgroup>
      <h1>{journal.title()}</h1>
      <p class="life">{life_text(journal)}</p>
    </hgroup>
    <button on.click={@editing = :details}><Icon name={icons.pencil}/>"Edit details"</button>
  </header>
  <Holdings journal={journal} on.open={@editing = value}/>
  <div class="columns">
    <Coverage journal={journal}/>
    <Names journal={journal} on.open={@editing = value}/>
  </div>
  match @editing {
    some(:details) => <JournalForm
      key={journal.id}
      journal={copy journal}
      on.close={@editing = none}
    />
    some(:rename(rename)) => <RenameForm
      key={rename?.since}
      id={journal.id}
      rename={rename}
      on.close={@editing = none}
    />
    some(:holding(holding)) => <HoldingForm
      key={journal.id}
      journal={journal}
      holding={holding}
      on.close={@editing = none}
    />
    none => {}
  }
}

fn life_text(journal: Journal) -> Text {
  match (journal.began.map(notation.start_text), journal.ceased.map(notation.end_text)) {
    (some(began), some(ceased)) => "Published from {began} to {ceased}"
    (some(began), none) => "Published since {began}"
    (none, some(ceased)) => "Ceased in {ceased}"
    (none, none) => "Still published"
  }
}

view Holdings(journal: Journal, on.open: Editing) {
  live axis = overview.axis_for([journal], calendar.today)

  <div class="sheet">
    <div class="row spread">
      <h2>"Holdings"</h2>
      <button class="primary" on.click={on.open(:holding(none))}>
        <Icon name={icons.plus}/>"Add holding"
      </button>
    </div>
    if journal.holdings.is_empty() {
      <p class="empty">
        "Nothing is held yet. Add a package's years, a print run or years that are owned."
      </p>
    } else {
      <Timeline axis={@axis}>
        <NameLane axis={@axis} journal={journal}/>
        for index, holding in journal.holdings key index {
          <HoldingLane axis={@axis} journal={journal} holding={holding}>
            <EditButton
              label="Edit {library.register.label(holding)}"
              on.click={on.open(:holding(holding))}
            />
          </HoldingLane>
        }
        <ReadableLane axis={@axis} journal={journal}/>
      </Timeline>
      <Legend inks={[:owned, :shelf, :package, :withheld, :missing]}/>
    }
    if not journal.stray().is_empty() {
      <p class="alert warning">
        "{notation.run_text(journal.stray())} is recorded but not counted, since the journal wasn't published then."
      </p>
    }
  </div>
}

view Coverage(journal: Journal) {
  live facts = [
    ("Readable", journal.readable(calendar.today)),
    ("Gaps", journal.missing(calendar.today)),
    (
      "Safe from any cancellation",
      journal.readable(calendar.today, library.register.packages.keys()),
    ),
  ]

  <div class="sheet">
    <h2>"Coverage today"</h2>
    <dl class="facts">
      for (label, run) in @facts key label {
        <div>
          <dt>{label}</dt>
          <dd>
            if run.is_empty() { "None" } else { {notation.run_text(run)} }
          </dd>
        </div>
      }
    </dl>
  </div>
}

view Names(journal: Journal, on.open: Editing) {
  <div class="sheet">
    <div class="row spread">
      <h2>"Names"</h2>
      <button class="small" on.click={on.open(:rename(none))}>"Record a name change"</button>
    </div>
    <ul class="list names">
      <NameRow name={journal.first_name} when="At first" on.open={on.open(:details)}/>
      for rename in journal.history() key rename.since {
        <NameRow
          name={rename.name}
          when="From {notation.start_text(rename.since)}"
          on.open={on.open(:rename(rename))}
        />
      }
    </ul>
    if not journal.other_titles.is_empty() { <OtherTitles journal={journal}/> }
  </div>
}

view OtherTitles(journal: Journal) {
  fn remove(title: Str) {
    (id, done) = (journal.id, "Removed {title}. Undo brings it back.")
    library.change(done, it => edits.remove_other_title(edit it, id, title)) catch mistake {
      toasts.show(mistake.message, kind: :error)
    }
  }

  <h3>"Also listed as"</h3>
  <ul class="list other-titles">
    for index, title in journal.other_titles key index {
      <li>
        <div>{title}</div>
        <button
          class="ghost icon small"
          aria-label="Remove the title {title}"
          on.click={remove(title)}
        >
          <Icon name={icons.x}/>
        </button>
      </li>
    }
  </ul>
}

view NameRow(name: Name, when: Str, on.open) {
  <li>
    <div>
      {name.title}
      <small>
        {when} if not name.issns.is_empty() { " · ISSN {name.issns.join(", ")}" }
      </small>
    </div>
    <EditButton label="Edit the name {name.title}" on.click={on.open()}/>
  </li>
}

view EditButton(label: Str, ...button) {
  <button class="ghost icon small" aria-label={label} ...><Icon name={icons.pencil}/></button>
}
