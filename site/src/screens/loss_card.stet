// What one journal would lose, in words and on its timeline.
import icons { Icon }
import ../calendar
import ../parts/lanes { HoldingLane }
import ../parts/timeline { Bars, Lane, Timeline }
import ../rules/axis { Axis }
import ../rules/journals { Journal }
import ../rules/losses { Loss }
import ../rules/months { Month }
import ../rules/notation
import ../rules/runs { Run }
import ../selection

pub view LossCard(loss: Loss) {
  live journal = loss.journal
  live next_year = months.a_year_after(calendar.today)
  live axis = loss.axis(calendar.today)

  <article class="sheet loss">
    <div class="titles">
      <h2><a class="journal-title" href="/journals/{Int(@journal.id)}">{@journal.title()}</a></h2>
      if not @journal.former_titles().is_empty() {
        <small class="muted">"Formerly {@journal.former_titles().join(", ")}"</small>
      }
    </div>
    <dl class="stretches">
      <Stretches label="Lost today" lost={loss.now}/>
      <Stretches label="Lost next year" lost={loss.next_year}/>
    </dl>
    <Timeline axis={@axis}>
      for index, holding in @journal.holdings if is_on(@axis, holding.years) key index {
        <HoldingLane
          axis={@axis}
          journal={@journal}
          holding={holding}
          is_canceled={journals.is_canceled(holding, selection.canceled)}
        />
      }
      <AfterLane
        label="If canceled today"
        axis={@axis}
        journal={@journal}
        month={calendar.today}
        lost={loss.now}
      />
      <AfterLane
        label="A year later"
        axis={@axis}
        journal={@journal}
        month={@next_year}
        lost={loss.next_year}
      />
    </Timeline>
    <Notes loss={loss}/>
  </article>
}

fn is_on(axis: Axis, years: Run) -> Bool { not axis.shown(years).is_empty() }

view Stretches(label: Str, lost: Run) {
  <div>
    <dt>{label}</dt>
    for stretch in lost.stretches key stretch.first {
      <dd class="stretch">{notation.stretch_text(stretch)}</dd>
    }
    if lost.is_empty() { <dd>"Nothing"</dd> }
  </div>
}

view AfterLane(label: Str, axis: Axis, journal: Journal, month: Month, lost: Run) {
  <Lane axis={axis} class="after">
    view label() { <strong>{label}</strong> }
    <Bars axis={axis} run={journal.readable(month, selection.canceled)} ink={:readable}/>
    <Bars axis={axis} run={journal.missing(month)} ink={:missing}/>
    <Bars axis={axis} run={lost} ink={:lost}/>
  </Lane>
}

// Explains whatever a reader might not expect of the loss.
view Notes(loss: Loss) {
  live together = losses.lost_only_together(loss.journal, selection.canceled, calendar.today)
  live moved = loss.movement(selection.canceled, calendar.today)
  live secured = loss.owned_through_it(selection.canceled, calendar.today)

  <ul class="notes">
    <Note icon={icons.link} run={@together}>"Lost only because these packages go together"</Note>
    <Note icon={icons.shield_check} run={@secured}>"Owned permanently, so it stays"</Note>
    <Note icon={icons.undo_2} run={@moved.returns}>
      "Back within a year, as an embargo moves on"
    </Note>
    <Note icon={icons.hourglass} run={@moved.expires}>
      "Would have rolled out of the package within a year anyway"
    </Note>
    <Note icon={icons.trending_down} run={@moved.grows}>"Newly lost a year from now"</Note>
  </ul>
}

view Note(icon: icons.Drawing, run: Run, children: view()) {
  if not run.is_empty() {
    <li>
      <Icon name={icon}/><span>children() ": " <strong>{notation.run_text(run)}</strong></span>
    </li>
  }
}
