// One drain on the overview.
import widgets/relative_time { RelativeTime }
import ../../share/comparing
import ../../share/units { LitresAMinute, Metres }
import ../../src/history { Assessed }
import ../../src/overview { Card }
import ./axis
import ./level_plot { Chosen }
import ./plot_parts { Shape }
import ./samples { is_left_out }
import ./wording {
  BaselineRemark, Flags, SupportRemark, VerdictStatus, band_ends, figure, litres, metres,
  ordinary_remark,
}

pub view DrainCard(card: Card) {
  standing = card.latest?.facts.standing else :no_comparison

  <li class="card drain-card {standing.name}" class.outside={standing.is_outside()}>
    <h2><a href="/drains/{card.drain.id}">{card.drain.details.name}</a></h2>
    if card.latest is some(latest) {
      <Flags reading={latest}/>
      <div>
        <p class="flow-figure">
          <strong>{figure(latest.facts.flow)}</strong>
          " L/min at {metres(latest.facts.level)}"
        </p>
        <p class="muted basis">{basis(latest)}</p>
        <BaselineRemark reading={latest}/>
        if latest.facts.coverage is :learning {
          <p class="muted baseline-note">"Band still learning"</p>
        }
      </div>
      <Thumbnail card={card} latest={latest}/>
      if ordinary_remark(latest) is some(remark) { <p class="remark">{remark}</p> }
      <SupportRemark reading={latest}/>
      if card.watch is some(watch) {
        <p class="watch-note">
          <strong>"The engineer is watching this drain."</strong>
          if watch.note is some(note) { " {note}" }
        </p>
      }
      <footer>
        <VerdictStatus verdict={latest.verdict}/>
        <RelativeTime class="muted" at={latest.facts.taken_at} is_past={true}/>
      </footer>
    } else {
      <p class="muted">"There's no reading to show yet."</p>
    }
  </li>
}

// Whether its small plot has any purple dots.
pub fn has_left_out(card: Card) -> Bool {
  card.latest is some(latest) and card.recent.any(sample => is_left_out(sample, latest))
}

fn basis(reading: Assessed) -> Text {
  if reading.band is not none { return "Normal at this level is {band_ends(reading.band)}." }

  "It has {reading.peer_count} of the {comparing.fewest_peers} accepted readings needed near this level."
}

// The drain's plot in small, with the range of each axis in place of its scale.
view Thumbnail(card: Card, latest: Assessed) {
  live heights = card.steps.flat_map(it => [it.from, it.until])
    + card.recent.map(it => it.level)
    + [latest.facts.level, latest.ordinary_at else latest.facts.level]
  live levels = axis.around(@heights, 0.50)
  live flows = axis.from_zero(
    card.steps.map(it => it.band.high) + card.recent.map(it => it.flow) + [latest.facts.flow]
  )

  <figure class="small-plot">
    <span class="axis-title">
      "Flow {figure(LitresAMinute.units(@flows.low))} to {litres(LitresAMinute.units(@flows.high))}"
    </span>
    <svg class="thumbnail" role="img" aria-label="Flow against lake level">
      <Shape class="band" corners={axis.band_path(card.steps, @levels, @flows)}/>
      for i, sample in card.recent key i {
        <circle
          class="speck"
          class.left-out={is_left_out(sample, latest)}
          cx="{@levels.across(sample.level.units)}%"
          cy="{@flows.down(sample.flow.units)}%"
          r="1.75"
        />
      }
      <Chosen reading={latest} levels={@levels} flows={@flows}/>
    </svg>
    <span class="axis-title under">
      "Lake level {metres(Metres.units(@levels.low))} to {metres(Metres.units(@levels.high))}"
    </span>
  </figure>
}
