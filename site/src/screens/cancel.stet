// Packages are ticked on one side, and what the whole selection would lose is on the other.
import browser
import icons { Icon }
import ../calendar
import ../library
import ../parts/spreadsheet
import ../parts/timeline { Legend }
import ../rules/loss_sheet
import ../rules/losses { Loss, Tally, Totals }
import ../rules/months
import ../rules/register { Package }
import ../rules/sparing { Outcome }
import ../selection
import ./layout { Layout }
import ./loss_card { LossCard }

const cards_at_a_time = 20

pub view Cancel() at "/cancel" in Layout {
  live report = losses.report(library.journals, selection.canceled, calendar.today)

  <title>"Cancellations · Coverage Register"</title>
  <header>
    <hgroup>
      <h1>"What would canceling lose?"</h1>
      <p>"Tick packages to try it out. Nothing in the register changes."</p>
    </hgroup>
  </header>
  if library.packages.is_empty() {
    <div class="empty">
      <strong>"There's nothing to cancel."</strong>
      <p><a href="/packages">"Add a package"</a> " first."</p>
    </div>
    return
  }

  <div class="planner">
    <div class="choices" role="group" aria-label="Packages to cancel">
      for package in library.packages { <Choice package={package}/> }
      <Buttons/>
    </div>
    <div class="outcome">
      <Summary totals={losses.totals(@report)}/>
      <Losses report={@report}/>
    </div>
  </div>
}

view Choice(package: Package) {
  live is_ticked = selection.canceled.has(package.id)
  live stake = losses.at_stake(library.journals, package.id, selection.canceled, calendar.today)
  live is_free = @stake.now.months == 0 and @stake.next_year.months == 0

  <label class="choice" class.is-ticked={@is_ticked}>
    <input
      type="checkbox"
      aria-label={package.name}
      checked={@is_ticked}
      on.change={selection.set_canceled(package.id, checked)}
    />
    <strong>{package.name}</strong>
    <span class="price">{library.money_text(package.yearly_price)}</span>
    <small class="stake" class.is-free={@is_free}>
      {stake_text(@stake, @is_ticked, selection.canceled.size)}
    </small>
  </label>
}

// What ticking or unticking this one package would change, given all the other ticks.
fn stake_text(stake: Totals, is_ticked: Bool, ticks: Int) -> Text {
  (now, later) = (stake.now.months, stake.next_year.months)
  if now == 0 and later == 0 {
    return if is_ticked {
      "Keeping it would rescue nothing"
    } else if ticks == 0 {
      "Would lose nothing by itself"
    } else {
      "Would lose nothing more"
    }
  }

  amount = if now > 0 {
    months.length_text(now)
  } else {
    "nothing today, but {months.length_text(later)} next year"
  }

  if is_ticked {
    "Keeping it would rescue {amount}"
  } else if ticks == 0 {
    "Would lose {amount}"
  } else {
    "Would also lose {amount}"
  }
}

view Buttons() {
  fn tick_spare() {
    selection.tick_spare()

    // The buttons come after all the packages, so they may be at the very edge of the screen.
    await next_draw()
    Window.scroll_into_view("spared")
  }

  <div class="row">
    <button on.click={await tick_spare()}>"Tick what we can spare"</button>
    <button class="ghost" disabled={selection.canceled.is_empty()} on.click={selection.clear()}>
      "Untick all"
    </button>
  </div>
  <div id="spared" role="status">
    if selection.outcome is some(outcome) {
      for sentence in sentences(outcome) { <p>{sentence}</p> }
    }
  </div>
}

fn sentences(outcome: Outcome) -> List<Text> {
  saving = library.money_text(library.register.saving(outcome.spared.map(it => it.id)))
  done = if outcome.spared.is_empty() {
    "Nothing more can be spared."
  } else {
    "Ticked {names_text(outcome.spared)}. That saves {saving} a year, and loses nothing more, today or next year."
  }

  if outcome.without_years.is_empty() { return [done] }
  (has, its_list) = if outcome.without_years.size == 1 {
    ("has", "its list")
  } else {
    ("have", "their lists")
  }

  [done, "{names_text(outcome.without_years)} {has} no years recorded, so import {its_list}."]
}

// Gives "Alder, Birch and Cedar".
fn names_text(packages: [Package]) -> Text {
  names = packages.map(it => it.name)
  if names.size < 2 { return names.join("") }
  "{names[..names.size - 1].join(", ")} and {names[names.size - 1]}"
}

view Summary(totals: Totals) {
  live saving = library.register.saving(selection.canceled)

  <dl class="summary" aria-live="polite">
    <div class="saving">
      <dt>"Saved each year"</dt>
      <dd class="figure">{library.money_text(@saving)}</dd>
      <dd>"of {library.money_text(library.register.yearly_spend())} spent"</dd>
    </div>
    <Lost label="Lost today" tally={totals.now}/>
    <Lost
      label="Lost next year ({months.text(months.a_year_after(calendar.today))})"
      tally={totals.next_year}
    />
  </dl>
}

view Lost(label: Str, tally: Tally) {
  <div class.losing={tally.months > 0}>
    <dt>{label}</dt>
    <dd class="figure">
      if tally.months == 0 { "Nothing" } else { {months.length_text(tally.months)} }
    </dd>
    if tally.journals > 0 {
      <dd>"from {tally.journals.with_noun("journal", "journals")}"</dd>
    }
  </div>
}

view Losses(report: [Loss]) {
  var shown = cards_at_a_time
  live largest_first = report.sorted_by(loss => (-loss.now.length(), -loss.next_year.length()))

  if selection.canceled.is_empty() {
    <div class="empty">
      <Icon name={icons.scissors}/>
      <strong>"Tick a package to see the exact stretches that would vanish."</strong>
      <p>"Then tick another. Two that are safe to cancel alone may not be safe together."</p>
    </div>
  } else if report.is_empty() {
    <div class="empty">
      <Icon name={icons.shield_check}/>
      <strong>"Nothing would be lost, today or a year from now."</strong>
      <p>"Every month in the selection is also owned, on a shelf, or in a package that stays."</p>
    </div>
  } else {
    <div class="row spread">
      <Legend inks={[:lost, :canceled, :readable, :missing]}/>
      <button class="small" on.click={download(@largest_first)}>
        <Icon name={icons.download}/>"Download as a spreadsheet"
      </button>
    </div>
    for loss in @largest_first[..min(@shown, report.size)] key loss.journal.id {
      <LossCard loss={loss}/>
    }
    if report.size > @shown {
      <button on.click={@shown += cards_at_a_time}>
        "Show more ({(report.size - @shown).with_commas()} to go)"
      </button>
    }
  }
}

fn download(report: [Loss]) {
  names = library.packages.filter(it => selection.canceled.has(it.id)).map(it => it.name)
  spreadsheet.download(loss_sheet.write(report, names, calendar.today), "losses.csv")
}
