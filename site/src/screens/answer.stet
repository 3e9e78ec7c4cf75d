// Says where the cited months of one journal can be read.
import icons { Icon }
import ../calendar
import ../library
import ../parts/lanes { HoldingLane, NameLane, ReadableLane, SourceIcon }
import ../parts/timeline { Legend, Timeline }
import ../rules/access
import ../rules/cited_date
import ../rules/holdings { Source }
import ../rules/journals { Journal }
import ../rules/months
import ../rules/notation
import ../rules/overview
import ../rules/runs { Run }
import ../rules/titles { Match }

pub view Answer(citation: Str, found: Match) {
  // The date that was read from the citation can be corrected. Of several, none is taken unasked.
  var date = only(dates_in(citation, found))
  live dates = dates_in(citation, found)
  live cited = try_reading(@date)
  live journal = found.journal
  live axis = overview.axis_for([@journal], calendar.today)

  <article class="sheet">
    <header>
      <hgroup>
        <h2><a class="journal-title" href="/journals/{Int(@journal.id)}">{@journal.title()}</a></h2>
        <p class="recognized">{recognition(found)}</p>
      </hgroup>
      <label>
        "Cited date" <input value={edit @date} placeholder="1994 or Mar 1994" autocomplete="off"/>
      </label>
    </header>
    <div role="status">
      if @cited is some(wanted) {
        <Verdict journal={@journal} cited={wanted}/>
      } else {
        <Undated journal={@journal} has_choice={@dates.size > 1}/>
      }
    </div>
    if @dates.size > 1 {
      <div class="row dates">
        <span class="muted">"The article could be from"</span>
        for choice in @dates {
          <button
            class.primary={@date == choice}
            aria-pressed={@date == choice}
            on.click={@date = choice}
          >
            {choice}
          </button>
        }
      </div>
    }
    <Timeline axis={@axis} marked={@cited else runs.empty()}>
      <NameLane axis={@axis} journal={@journal}/>
      for index, holding in @journal.holdings key index {
        <HoldingLane axis={@axis} journal={@journal} holding={holding}/>
      }
      <ReadableLane axis={@axis} journal={@journal}/>
    </Timeline>
    <Legend inks={[:owned, :shelf, :package, :withheld, :missing]}/>
  </article>
}

fn dates_in(citation: Str, found: Match) -> List<Text> {
  cited_date.find(citation, found.sighting, calendar.today).map(notation.stretch_text)
}

fn only(dates: [Text]) -> Text {
  if dates is [date] { date } else { "" }
}

fn try_reading(date: Str) -> Run? {
  some(notation.read_run(date)) catch _ { none }
}

// Says how the journal was recognized, so that a wrong guess gets noticed.
fn recognition(found: Match) -> Text {
  title = found.sighting.name.title
  is_other = found.is_by_other_title()
  is_former = not is_other and title != found.journal.title()
  which = if is_other {
    "its other title, {title}"
  } else if is_former {
    "its former title, {title}"
  } else {
    "its title"
  }

  match found.sighting.basis {
    :issn => if is_former { "Found by the ISSN of {which}" } else { "Found by its ISSN" }
    :title => "Found under {which}"
    :abbreviated => "Found as an abbreviation of {which}"
    :begun | :doubted | :mentioned | :clipped => "A guess, from words in {which}"
    :numbered => "A guess, from a number that may be its ISSN"
  }
}

view Undated(journal: Journal, has_choice: Bool) {
  live readable = journal.readable(calendar.today)

  <div class="verdict">
    <Icon name={icons.calendar}/>
    <div>
      <h3>
        "Which year?"
        if not has_choice { " Enter a cited date, such as 1994 or Mar 1994." }
      </h3>
      <p>
        if @readable.is_empty() {
          "None of this journal can be read today."
        } else {
          "Readable today: {notation.run_text(@readable)}."
        }
      </p>
    </div>
  </div>
}

view Verdict(journal: Journal, cited: Run) {
  live verdict = access.verdict(journal, cited, calendar.today)
  live unreadable = notation.run_text(access.unreadable(journal, cited, calendar.today))
  live date = notation.run_text(cited)

  <div class="verdict is-{@verdict.name}">
    <Icon
      name={
        if @verdict is :readable {
          icons.circle_check
        } else if @verdict is :partly {
          icons.triangle_alert
        } else {
          icons.circle_x
        }
      }
    />
    <div>
      match @verdict {
        :readable => <h3>"{@date} can be read today"</h3>
        :partly => {
          <h3>"Only part of {@date} can be read"</h3>
          <p>"Nothing has {@unreadable}. Check the article's month."</p>
        }
        :unreadable => {
          <h3>"{@date} can't be read here today"</h3>
          <p>"No package, shelf or owned run offers it. Try an interlibrary loan."</p>
        }
        :unpublished => {
          <h3>"There's no issue from {@date}"</h3>
          <p>{why_unpublished(journal, cited, calendar.today)}</p>
        }
      }
      <Routes journal={journal} cited={cited}/>
    </div>
  </div>
}

fn why_unpublished(journal: Journal, cited: Run, today: months.Month) -> Text {
  first = cited.stretches[0].first
  if journal.began is some(began) and first < began {
    return "The journal began in {notation.start_text(began)}."
  }

  if journal.ceased is some(ceased) and ceased < today {
    return "The journal ceased in {notation.end_text(ceased)}."
  }

  "That's still to come."
}

view Routes(journal: Journal, cited: Run) {
  <ul class="routes">
    for index, route in access.routes(journal, cited, calendar.today) key index {
      <li class="route">
        <SourceIcon source={route.holding.source}/>
        <div>
          <strong>{library.register.label(route.holding)}</strong>
          <small>"{manner(route.holding.source)}, {notation.run_text(route.months)}"</small>
        </div>
      </li>
    }
    for index, wait in access.waits(journal, cited, calendar.today) key index {
      <li class="wait">
        <Icon name={icons.hourglass}/>
        <div>
          <strong>{library.register.label(wait.holding)}</strong>
          <small>
            "Withholds {notation.run_text(wait.months)}, opening from {months.text(wait.opens)}"
          </small>
        </div>
      </li>
    }
  </ul>
}

table manner(source: Source) -> Str {
  :package(_) => "Online"
  :shelf(_)   => "In print"
  :owned(_)   => "Owned permanently"
}
