// A drain's flow against the lake level, with the band as it stood for one chosen reading.
import ../../share/comparing { Tolerance }
import ../../share/outline
import ../../src/history { Assessed }
import ./axis
import ./axis { Axis }
import ./plot_parts { Frame, Marker, Shape }
import ./samples { is_left_out, is_peer, sample_of }
import ./wording { describe }

// A faulty reading may be far out, and would squash the rest into a corner.
pub fn plotted(readings: [Assessed], chosen: Assessed) -> List<Assessed> {
  readings.filter(it => it.verdict != :faulty or it.facts.round_id == chosen.facts.round_id)
}

// `on.choose` gets the id of a reading's round. Clicking a dot is only a shortcut, since the table
// and the panel's buttons choose a reading by keyboard.
pub view LevelPlot(readings: [Assessed], chosen: Assessed, tolerance: Tolerance, on.choose: Text) {
  live shown = plotted(readings, chosen)
  live steps =
    outline.steps(readings.map(sample_of), chosen.facts.taken_at, chosen.under, tolerance)
  live levels = axis.around(@shown.map(it => it.facts.level), tolerance.reach)
  live flows = axis.from_zero(@shown.map(it => it.facts.flow) + @steps.map(it => it.band.high))

  <Frame
    label="Flow against lake level"
    class="level-plot"
    across={@levels.ticks()}
    across_title="Lake level (m)"
    up={@flows.ticks()}
    up_title="Flow (L/min)"
  >
    <NearbyLevels chosen={chosen} tolerance={tolerance} levels={@levels}/>
    <Shape class="band" corners={axis.band_path(@steps, @levels, @flows)}/>
    for reading in @shown key reading.facts.round_id {
      facts = reading.facts
      <circle
        class="dot {dot_kind(reading)}"
        class.peer={is_peer(reading, chosen, tolerance)}
        class.left-out={is_left_out(sample_of(reading), chosen)}
        class.later={facts.taken_at > chosen.facts.taken_at}
        cx="{@levels.across(facts.level.units)}%"
        cy="{@flows.down(facts.flow.units)}%"
        r="4"
        role="presentation"
        data-tip={describe(reading)}
        on.click={on.choose(facts.round_id)}
      />
    }
    <Chosen reading={chosen} levels={@levels} flows={@flows}/>
  </Frame>
  <Legend has_baseline={chosen.under is not none}/>
}

pub fn dot_kind(reading: Assessed) -> Literal {
  match reading.verdict {
    some(:normal) => "accepted"
    some(:concern) => "concern"
    some(:faulty) | none => "waiting"
  }
}

view NearbyLevels(chosen: Assessed, tolerance: Tolerance, levels: Axis) {
  left = levels.across((chosen.facts.level - tolerance.reach).units)
  right = levels.across((chosen.facts.level + tolerance.reach).units)

  <rect class="nearby" x="{left}%" y="0" width="{right - left}%" height="100%"/>
}

// If its flow would be ordinary at another level, a dashed line leads there.
pub view Chosen(reading: Assessed, levels: Axis, flows: Axis) {
  (x, y) = (levels.across(reading.facts.level.units), flows.down(reading.facts.flow.units))

  if reading.ordinary_at is some(level) {
    other_x = levels.across(level.units)
    <line
      class="ordinary {reading.facts.standing.name}"
      x1="{x}%"
      x2="{other_x}%"
      y1="{y}%"
      y2="{y}%"
    />
  }
  <Marker x={x} y={y} reading={reading}/>
}

view Legend(has_baseline: Bool) {
  <ul class="legend">
    <li><span class="swatch band"></span>"Band"</li>
    <li><span class="swatch nearby"></span>"Nearby levels"</li>
    <li><span class="swatch dot accepted peer"></span>"Compared with"</li>
    <li><span class="swatch dot accepted"></span>"Accepted"</li>
    if has_baseline {
      <li><span class="swatch dot accepted left-out"></span>"Left out by the baseline"</li>
    }
    <li><span class="swatch dot concern"></span>"Not normal"</li>
    <li><span class="swatch dot waiting"></span>"Waiting"</li>
    <li><span class="swatch dot accepted later"></span>"Taken later"</li>
  </ul>
}
