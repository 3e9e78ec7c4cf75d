// The pieces that timelines are drawn from. A `Track` holds `Bars`, and a `Timeline` stacks tracks
// in labeled lanes under one ruler.
import ../calendar
import ../rules/axis { Axis }
import ../rules/journals { Journal }
import ../rules/notation
import ../rules/overview
import ../rules/runs { Run }

pub table Ink  | label: Str {
  package      | "In a package"
  shelf        | "On the shelf"
  owned        | "Owned permanently"
  withheld     | "Withheld for now"
  readable     | "Readable"
  canceled     | "Canceled"
  lost         | "Lost"
  break_in_run | "Missing from this run"
  missing      | "Gap"
}

// The `marked` months are picked out across every lane.
pub view Timeline(axis: Axis, marked: Run = runs.empty(), children: view()) {
  <div class="timeline">
    <div class="marks">
      for stretch in axis.shown(marked) key stretch.first {
        <span
          style.left="{axis.percent(stretch.first)}%"
          style.width="{axis.width(stretch)}%"
        ></span>
      }
    </div>
    <div class="lane"><div></div><Ruler axis={axis}/></div>
    children()
  </div>
}

pub view Lane(axis: Axis, label: view(), children: view(), ...div) {
  <div class="lane" ...>
    <div class="lane-label">label()</div>
    <Track axis={axis}>children()</Track>
  </div>
}

pub view Ruler(axis: Axis) {
  <div class="ruler" aria-hidden="true">
    // A label at the very end would be cut off.
    for year in axis.ticks() if axis.percent(year * 12) < 94.0 {
      <span style.left="{axis.percent(year * 12)}%">"{year}"</span>
    }
  </div>
}

pub view Track(axis: Axis, children: view()) {
  <div class="track" style.background-size="{axis.step_width()}% 100%">children()</div>
}

pub view Bars(axis: Axis, run: Run, ink: Ink) {
  for stretch in axis.shown(run) key stretch.first {
    words = "{ink.label}: {notation.stretch_text(stretch)}"
    <span
      class="bar ink-{ink.name}"
      role="img"
      aria-label={words}
      data-tip={words}
      style.left="{axis.percent(stretch.first)}%"
      style.width="{axis.width(stretch)}%"
    ></span>
  }
}

// All of a journal's coverage, for one track.
pub view OverviewBars(axis: Axis, journal: Journal) {
  live held = overview.of(journal, calendar.today)

  <Bars axis={axis} run={@held.licensed} ink={:package}/>
  <Bars axis={axis} run={@held.shelved} ink={:shelf}/>
  <Bars axis={axis} run={@held.owned} ink={:owned}/>
  <Bars axis={axis} run={@held.missing} ink={:missing}/>
}

pub view Legend(inks: [Ink]) {
  <ul class="legend" aria-label="Key">
    for ink in inks {
      <li><span class="swatch ink-{ink.name}"></span>{ink.label}</li>
    }
  </ul>
}
