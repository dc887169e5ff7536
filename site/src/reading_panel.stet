// One reading, and why it stands as it does.
import icons { Icon }
import locale
import ../../share/comparing { Tolerance, fewest_peers }
import ../../src/history { Assessed }
import ./samples { is_peer }
import ./verdicts { VerdictRecord }
import ./wording {
  BaselineRemark, Flags, SupportRemark, band_ends, describe, figure, litres, metres,
  ordinary_remark,
}

// `readings` is all of the drain's, oldest first. `on.choose` gets the id of another's round.
pub view ReadingPanel(
  reading: Assessed,
  readings: [Assessed],
  tolerance: Tolerance,
  children: view(),
  on.choose: Text,
) {
  live facts = reading.facts
  live position = readings.find_where(it => it.facts.round_id == @facts.round_id) else 0
  live peers = readings.filter(it => is_peer(it, reading, tolerance))

  <aside class="card stack reading" aria-label="The chosen reading">
    <header class="row">
      <div>
        <h2>{locale.date_time(@facts.taken_at)}</h2>
        <a href="/rounds/{@facts.round_id}">"{reading.author}'s round"</a>
        if @facts.weather is some(weather) {
          <span class="muted weather">" · {weather.label}"</span>
        }
      </div>
      <StepButton
        aria-label="Earlier reading"
        to={readings.get(@position - 1)}
        on.choose={on.choose(value)}
      >
        <Icon name={icons.chevron_left}/>
      </StepButton>
      <StepButton
        aria-label="Later reading"
        to={readings.get(@position + 1)}
        on.choose={on.choose(value)}
      >
        <Icon name={icons.chevron_right}/>
      </StepButton>
    </header>
    <p class="flow-figure">
      <strong>{figure(@facts.flow)}</strong>
      " L/min, with the lake at {metres(@facts.level)}"
    </p>
    <Flags reading={reading}/>
    <p class="explanation">{explanation(reading, tolerance)}</p>
    <BaselineRemark reading={reading}/>
    <SupportRemark reading={reading}/>
    if ordinary_remark(reading) is some(remark) {
      <p class="remark {reading.facts.standing.name}">{remark}</p>
    }
    if not @facts.note.is_blank() { <blockquote>{@facts.note}</blockquote> }
    if not @facts.round_note.is_blank() {
      <blockquote><span class="muted">"On the round: "</span>{@facts.round_note}</blockquote>
    }
    if not @peers.is_empty() {
      <details>
        <summary>"Earlier accepted readings at nearby levels"</summary>
        <ul class="peers">
          for peer in @peers.reversed() key peer.facts.round_id { <li>{describe(peer)}</li> }
        </ul>
      </details>
    }
    <VerdictRecord reading={reading}/>
    children()
  </aside>
}

view StepButton(to: Assessed?, on.choose: Text, children: view(), ...button) {
  <button
    class="ghost icon"
    disabled={to is none}
    data-allow-double-press=""
    on.click={if to is some(other) { on.choose(other.facts.round_id) }}
    ...
  >
    children()
  </button>
}

fn explanation(reading: Assessed, tolerance: Tolerance) -> Text {
  facts = reading.facts
  levels =
    "between {metres(facts.level - tolerance.reach)} and {metres(facts.level + tolerance.reach)}"
  peers = reading.peer_count.with_noun("earlier accepted reading", "earlier accepted readings")
  band = reading.band
    else return "It has {peers} with the lake {levels}, and a comparison takes {fewest_peers}."

  place = match facts.standing {
    :above => "{litres(facts.flow - band.high)} above"
    :below => "{litres(band.low - facts.flow)} below"
    :within | :no_comparison => "within"
  }

  "That's {place} the band of {band_ends(band)}, which comes from {peers} with the lake {levels}."
}
