// The lanes of one journal's timeline.
import icons { Icon }
import ../calendar
import ../library
import ../rules/axis { Axis }
import ../rules/holdings { Holding, Source }
import ../rules/journals { Journal }
import ../rules/notation
import ./timeline { Bars, Ink, Lane }

pub fn ink_of(source: Source) -> Ink {
  match source {
    :package(_) => :package
    :shelf(_) => :shelf
    :owned(_) => :owned
  }
}

pub view SourceIcon(source: Source) {
  <span class="source-icon source-{ink_of(source).name}">
    match source {
      :package(_) => <Icon name={icons.globe}/>
      :shelf(_) => <Icon name={icons.library}/>
      :owned(_) => <Icon name={icons.shield_check}/>
    }
  </span>
}

// Gives "1992–present · latest 18 months withheld".
pub fn terms_text(holding: Holding) -> Text {
  var parts: List<Text> = [notation.run_text(holding.years)]
  if holding.source is :package(terms) {
    if terms.offers_only is some(wall) { parts.push("only the latest {wall.text()}") }
    if terms.withholds is some(wall) { parts.push("latest {wall.text()} withheld") }
  }

  parts.join(" · ")
}

// `children` goes at the end of the label, and is for a button.
pub view HoldingLane(
  axis: Axis,
  journal: Journal,
  holding: Holding,
  is_canceled: Bool = false,
  children: view(),
) {
  live supplied = journal.supplied_by(holding, calendar.today)
  live withheld = holding.withheld(calendar.today).shared_with(journal.published(calendar.today))

  <Lane axis={axis}>
    view label() {
      <div class="holding" class.is-canceled={is_canceled}>
        <SourceIcon source={holding.source}/>
        <div>
          <strong>{library.register.label(holding)}</strong>
          <small>{terms_text(holding)}</small>
          if library.register.collection_of(holding) is some(collection) {
            <small class="collection">
              "In the collection " <a href="/collections/{Int(collection.id)}">{collection.name}</a>
            </small>
          }
        </div>
        children()
      </div>
    }
    if is_canceled {
      <Bars axis={axis} run={@supplied} ink={:canceled}/>
    } else {
      <Bars axis={axis} run={@supplied} ink={ink_of(holding.source)}/>
      <Bars axis={axis} run={@withheld} ink={:withheld}/>
    }
    <Bars axis={axis} run={@supplied.gaps()} ink={:break_in_run}/>
  </Lane>
}

// All the holdings together, with their gaps.
pub view ReadableLane(axis: Axis, journal: Journal) {
  <Lane axis={axis} class="sum-lane">
    view label() { <strong>"Readable today"</strong> }
    <Bars axis={axis} run={journal.readable(calendar.today)} ink={:readable}/>
    <Bars axis={axis} run={journal.missing(calendar.today)} ink={:missing}/>
  </Lane>
}

// What the journal was called when. It's left out for one that was never renamed.
pub view NameLane(axis: Axis, journal: Journal) {
  if journal.renames.is_empty() { return }

  <Lane axis={axis}>
    view label() { <span class="muted">"Published as"</span> }
    for index, (name, era) in journal.eras(calendar.today) key index {
      <span
        class="era"
        data-tip="{name.title}, {notation.stretch_text(era)}"
        style.left="{axis.percent(era.first)}%"
        style.width="{axis.width(era)}%"
      >
        {name.title}
      </span>
    }
  </Lane>
}
