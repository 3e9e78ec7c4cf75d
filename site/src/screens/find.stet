// The first screen, where a citation is entered.
import ../calendar
import ../library
import ../parts/timeline { Lane, Legend, OverviewBars, Timeline }
import ../rules/example
import ../rules/journals { JournalId }
import ../rules/offers
import ../rules/overview
import ../rules/titles { Match }
import ./answer { Answer }
import ./layout { Layout }

const most_suggestions = 6
const most_at_a_glance = 10

pub view Find(edit citation: Text = "") at "/" in Layout {
  live matches = if @citation.is_blank() { [] } else { titles.find(library.journals, @citation) }

  <title>"Journal Coverage Register"</title>
  <div class="ask">
    <h1><label for="citation">"Where can I read it?"</label></h1>
    <p class="muted">
      "Paste a citation, or type a journal and a year. Old titles, abbreviations and ISSNs work too."
    </p>
    <input
      id="citation"
      type="search"
      autocomplete="off"
      autofocus
      placeholder="Author (year). Article. Journal, volume, pages."
      value={edit @citation}
    />
    if library.is_example {
      <div class="examples">
        <span class="muted">"Try"</span>
        for (label, text) in example.citations(calendar.today) key label {
          <button class="small" on.click={@citation = text}>{label}</button>
        }
      </div>
    }
  </div>
  if @citation.is_blank() {
    <Glance/>
  } else {
    <Results key={@citation} citation={@citation} matches={@matches}/>
  }
}

view Results(citation: Str, matches: [Match]) {
  var picked: JournalId? = none
  var shows_all = false
  live shown = titles.answered(matches, @picked)
  live others = matches.filter(it => it.journal.id != @shown?.journal.id)
  live labels = offers.labels(matches)
  live offered = if @shows_all { @others.size } else { min(@others.size, most_suggestions) }

  if @shown is some(found) {
    <Answer key={found.journal.id} citation={citation} found={found}/>
  } else if not matches.is_empty() {
    <div class="empty" role="status">
      <strong>"Not sure which journal this is."</strong>
      <p>"Pick one below if it's the journal that's cited, or try its ISSN."</p>
    </div>
  } else {
    <div class="empty" role="status">
      <strong>"No journal in the register has that title."</strong>
      <p>"Check its spelling, or try its ISSN."</p>
    </div>
  }
  if not @others.is_empty() {
    <div class="row suggestions" class.is-centered={@shown is none}>
      <span class="muted">"Did you mean"</span>
      for other in @others[..@offered] key other.journal.id {
        <button class="small" on.click={@picked = other.journal.id}>
          {@labels[other.journal.id]}
        </button>
      }
      if @others.size > @offered {
        <button class="link" on.click={@shows_all = true}>
          "or {@others.size - @offered} more?"
        </button>
      }
    </div>
  }
}

view Glance() {
  live shown = library.journals[..min(library.journals.size, most_at_a_glance)]
  live axis = overview.axis_for(@shown, calendar.today)

  if @shown.is_empty() {
    <div class="empty">
      <strong>"The register is empty."</strong>
      <p><a href="/journals">"Add a journal"</a> " to begin."</p>
    </div>
    return
  }

  <div class="sheet">
    <div class="row spread">
      <h2>"The collection today"</h2>
      <Legend inks={[:owned, :shelf, :package, :missing]}/>
    </div>
    <Timeline axis={@axis}>
      for journal in @shown {
        <Lane axis={@axis}>
          view label() {
            <a class="journal-title" href="/journals/{Int(journal.id)}">{journal.title()}</a>
          }
          <OverviewBars axis={@axis} journal={journal}/>
        </Lane>
      }
    </Timeline>
    if library.journals.size > @shown.size {
      <a href="/journals">"See all {library.journals.size.with_commas()} journals"</a>
    }
  </div>
}
