// What the plots are built from. Every place is a percentage of the plot's box, so the text and the
// dots keep their size on any screen. Their styles are in plots.css.
import ../../src/history { Assessed }
import ./axis { Tick }

pub view Frame(
  label: Str,
  across: [Tick],
  across_title: Str = "",
  up: [Tick],
  up_title: Str,
  children: view(),
  ...figure,
) {
  <figure class="plot" ...>
    <span class="axis-title">{up_title}</span>
    <svg role="img" aria-label={label}>
      for i, tick in up key i {
        y = 100.0 - tick.percent
        <line class="grid" x1="0" x2="100%" y1="{y}%" y2="{y}%"/>
        <text class="tick up" x="-8" y="{y}%">{tick.label}</text>
      }
      for i, tick in across key i {
        <line class="grid" x1="{tick.percent}%" x2="{tick.percent}%" y1="0" y2="100%"/>
        <text class="tick across" x="{tick.percent}%" y="100%" dy="18">{tick.label}</text>
      }
      children()
    </svg>
    if not across_title.is_empty() { <span class="axis-title under">{across_title}</span> }
  </figure>
}

// A path can't take percentages, so it gets a box of its own that's stretched over the plot.
pub view Shape(corners: Str, ...path) {
  <svg viewBox="0 0 100 100" preserveAspectRatio="none" overflow="visible">
    <path d={corners} .../>
  </svg>
}

// The reading that a plot is about.
pub view Marker(x: F64, y: F64, reading: Assessed) {
  <g class="marker {reading.facts.standing.name}" class.hanging={reading.facts.is_hanging}>
    <circle class="halo" cx="{x}%" cy="{y}%" r="12"/>
    <circle class="core" cx="{x}%" cy="{y}%" r="6"/>
  </g>
}
