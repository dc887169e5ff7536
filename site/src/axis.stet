// The scales of a plot. A place on one is a percentage, so a plot fits any box without measuring
// it.
import ../../share/outline { Step }
import ../../share/units { LitresAMinute, Metres }

pub data Tick { percent: F64, label: Text }

// Levels and flows are both counted in hundredths, and times in milliseconds. `gap` is from one
// tick to the next.
pub data Axis { low: Int, high: Int, gap: Int = 1 } where low < high and gap > 0

// An axis that just covers both values.
pub fn covering(low: Int, high: Int) -> Axis {
  Axis { low, high: max(high, low + 1), gap: tick_gap(high - low) }
}

// For lake levels, with some room at each end.
pub fn around(levels: [Metres], room: Metres) -> Axis {
  covering(((levels.min() else 0) - room).units, ((levels.max() else 0) + room).units)
}

// Flows are drawn from zero, so that a small change doesn't look like a large one. The axis ends at
// a tick.
pub fn from_zero(flows: [LitresAMinute]) -> Axis {
  highest = max(flows.max()?.units else 0, 1)
  gap = tick_gap(highest)
  Axis { low: 0, high: highest.ceil_div(gap) * gap, gap }
}

// 1, 2 or 5 times a power of ten, so that there are at most nine ticks.
fn tick_gap(span: Int) -> Int {
  var power = 1
  loop {
    for gap in [power, 2 * power, 5 * power] {
      if gap * 8 >= span { return gap }
    }

    power *= 10
  }
}

// How far along the axis a value is.
pub fn Axis.across(self, value: Int) -> F64 { F64(value - @low) * 100.0 / F64(@high - @low) }

// The same for an upright axis, measured from the top as a screen does.
pub fn Axis.down(self, value: Int) -> F64 { 100.0 - @across(value) }

// For an axis that's in hundredths.
pub fn Axis.ticks(self) -> List<Tick> {
  gap = @gap
  decimals = if gap >= 100 { 0 } else if gap >= 10 { 1 } else { 2 }
  var ticks = List<Tick>()
  for count in @low.ceil_div(gap)..=@high.floor_div(gap) {
    label = (F64(count * gap) / 100.0).to_fixed(decimals)
    ticks.push(Tick { percent: @across(count * gap), label })
  }

  ticks
}

// An SVG path round the band, with a closed shape for each unbroken run of steps.
pub fn band_path(steps: [Step], levels: Axis, flows: Axis) -> Text {
  var path = "", start = 0
  for i, step in steps {
    if steps.get(i + 1)?.from == step.until { continue }
    run = steps[start..i + 1]
    top = run.flat_map(it => [(it.from, it.band.high), (it.until, it.band.high)])
    bottom = run.flat_map(it => [(it.from, it.band.low), (it.until, it.band.low)])
    corners = (top + bottom.reversed()).map(((level, flow)) => {
      point(levels.across(level.units), flows.down(flow.units))
    })

    path.add("M{corners.join(" ")}Z")
    start = i + 1
  }

  path
}

pub fn point(x: F64, y: F64) -> Text { "{x.to_fixed(2)},{y.to_fixed(2)}" }
