// A drain's flow and the lake's level, one above the other, on the same run of dates.
import ../../share/baseline { Baseline }
import ../../share/comparing { Standing }
import ../../src/history { Assessed }
import ./axis
import ./axis { Axis }
import ./date_axis
import ./level_plot { plotted }
import ./plot_parts { Frame, Marker, Shape }
import ./wording { Warning, baseline_days, describe, standing_label }

// `baselines` is those in force. `on.choose` gets the id of a reading's round.
pub view TimePlots(readings: [Assessed], chosen: Assessed, baselines: [Baseline], on.choose: Text) {
  live shown = plotted(readings, chosen)
  live times = time_axis(@shown, baselines)
  live dates = date_axis.ticks(@times)
  live flows = axis.from_zero(@shown.flat_map(it => [it.facts.flow, it.band?.high else 0]))
  live levels = axis.around(@shown.map(it => it.facts.level), 0.50)
  live chosen_x = @times.across(chosen.facts.taken_at.ms())

  <Frame
    label="Flow over time"
    class="flow-plot"
    across={@dates}
    up={@flows.ticks()}
    up_title="Flow (L/min), with each reading's band"
  >
    for baseline in baselines key baseline.first_day {
      <BaselineDays baseline={baseline} times={@times}/>
    }
    <Shape class="band-bars" corners={band_bars(@shown, @times, @flows)}/>
    for reading in @shown key reading.facts.round_id {
      (x, y) = (@times.across(reading.facts.taken_at.ms()), @flows.down(reading.facts.flow.units))
      if reading.facts.is_hanging { <circle class="ring" cx="{x}%" cy="{y}%" r="6"/> }
      <circle
        class="dot by-standing {reading.facts.standing.name}"
        cx="{x}%"
        cy="{y}%"
        r="3"
        role="presentation"
        data-tip={tip(reading)}
        on.click={on.choose(reading.facts.round_id)}
      />
    }
    <Marker x={@chosen_x} y={@flows.down(chosen.facts.flow.units)} reading={chosen}/>
  </Frame>
  <ul class="legend">
    for standing in Standing.all {
      <li>
        <span class="swatch dot by-standing {standing.name}"></span>{standing_label(standing)}
      </li>
    }
    <li><span class="swatch ring"></span>{Warning.hanging.label}</li>
    if not baselines.is_empty() {
      <li><span class="swatch baseline-days"></span>"A baseline's days"</li>
    }
  </ul>
  <Frame
    label="Lake level over time"
    class="lake-plot"
    across={@dates}
    up={@levels.ticks()}
    up_title="Lake level (m)"
  >
    <Shape class="water" corners={water(@shown, @times, @levels)}/>
    <Marker x={@chosen_x} y={@levels.down(chosen.facts.level.units)} reading={chosen}/>
  </Frame>
}

// It covers the readings, and reaches the near end of a baseline that's wholly before or after
// them.
fn time_axis(readings: [Assessed], baselines: [Baseline]) -> Axis {
  taken = readings.map(it => it.facts.taken_at)
  starts = baselines.map(it => it.starts_at).filter(start => taken.all(it => it < start))
  ends = baselines.filter_map(it => it.ends_at).filter(end => taken.all(it => end <= it))
  date_axis.around(taken + starts + ends)
}

// The days are cut off at the plot's edges.
view BaselineDays(baseline: Baseline, times: Axis) {
  left = times.across(max(baseline.starts_at.ms(), times.low))
  right = times.across(min(baseline.ends_at?.ms() else times.high, times.high))

  <rect
    class="baseline-days"
    x="{left}%"
    y="0"
    width="{max(right - left, 0.0)}%"
    height="100%"
    role="presentation"
    data-tip="Baseline {baseline_days(baseline)}"
  />
}

fn tip(reading: Assessed) -> Text {
  if reading.facts.is_hanging {
    "{describe(reading)} · {Warning.hanging.label}"
  } else {
    describe(reading)
  }
}

fn band_bars(readings: [Assessed], times: Axis, flows: Axis) -> Text {
  readings
    .filter_map(reading => {
      (band, x) = (try reading.band, times.across(reading.facts.taken_at.ms()))
      "M{axis.point(x, flows.down(band.low.units))} {axis.point(x, flows.down(band.high.units))}"
    })
    .join("")
}

// The lake's surface, filled down to the foot of the plot.
fn water(readings: [Assessed], times: Axis, levels: Axis) -> Text {
  surface =
    readings.map(it => (times.across(it.facts.taken_at.ms()), levels.down(it.facts.level.units)))
  (some(first), some(last)) = (surface.first(), surface.last()) else return ""
  corners = surface + [(last.0, 100.0), (first.0, 100.0)]
  "M{corners.map(((x, y)) => axis.point(x, y)).join(" ")}Z"
}
