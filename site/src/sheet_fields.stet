// The fields of a round, which say how each flow compares as soon as it's typed.
import editing { Draft }
import icons { Icon }
import ../../share/comparing
import ../../share/comparing { Band }
import ../../share/outline
import ../../share/terms { Weather }
import ../../share/units { Flow, Level, Metres }
import ../../src/guidance { Stop }
import ../../src/reporting { Entry, Sheet }
import ./bucket { BucketButton }
import ./layout { Field }
import ./wording { StandingBadge, band_ends, metres }

// A lake that seems to have moved this far since the last round may have been mistyped.
const surprising_change: Metres = 3

// `reviewed` has the ids of the drains whose readings have a verdict.
pub view SheetFields(
  edit sheet: Draft<Sheet>,
  stops: [Stop],
  last_level: Level? = none,
  reviewed: List<Text> = [],
) {
  live is_locked = not reviewed.is_empty()

  <div class="conditions">
    <Field
      label="Lake level (m)"
      hint={level_hint(@sheet.level.value(), last_level)}
      inputmode="decimal"
      autocomplete="off"
      value={edit @sheet.level}
      disabled={@is_locked}
      required
    />
    <Field
      label="Time"
      type="datetime-local"
      value={edit @sheet.taken_at}
      disabled={@is_locked}
      required
    />
    <label>
      "Weather"
      <select value={edit @sheet.weather} disabled={@is_locked}>
        <option value="">"Not noted"</option>
        for weather in Weather.all { <option value={weather.name}>{weather.label}</option> }
      </select>
    </label>
  </div>
  <div class="stops">
    for i, entry in @sheet.entries {
      id = entry.drain_id.text()
      stop = stops.first_where(it => it.drain.id == id) else continue
      <EntryFields
        entry={edit @sheet.entries[i]}
        stop={stop}
        level={level_to_compare_at(@sheet, stop)}
        is_locked={reviewed.has(id)}
      />
    }
  </div>
  <label>
    "Anything else that you saw"
    <textarea value={edit @sheet.note} disabled={@is_locked}></textarea>
  </label>
}

// It's none for a round that's dated back before an accepted reading, which `stop.band` includes,
// or before a baseline began, which that follows.
fn level_to_compare_at(sheet: Draft<Sheet>, stop: Stop) -> Level? {
  taken_at = try sheet.taken_at.value()
  if stop.band.last_accepted_at is some(last) and taken_at <= last { return none }
  if stop.band.last_baseline_at is some(start) and taken_at < start { return none }
  sheet.level.value()
}

fn level_hint(typed: Level?, last_level: Level?) -> Text {
  last = last_level else return ""
  change = (typed else last) - last
  if change.abs() < surprising_change { return "The last round had {metres(last)}." }
  direction = if change > 0 { "higher" } else { "lower" }
  "That's {metres(change.abs())} {direction} than on the last round. Is it right?"
}

view EntryFields(edit entry: Draft<Entry>, stop: Stop, level: Level?, is_locked: Bool) {
  live name = stop.drain.details.name

  <div class="stop" role="group" aria-label={@name}>
    <div class="stop-name">
      <strong>{@name}</strong>
      <small class="muted">{stop.drain.details.location}</small>
    </div>
    <div class="stop-flow">
      <span class="input">
        <input
          aria-label="Flow of {@name}"
          inputmode="decimal"
          autocomplete="off"
          value={edit @entry.flow}
          disabled={is_locked}
        />
        <span>"L/min"</span>
      </span>
    </div>
    <div>
      if not is_locked {
        <BucketButton drain_name={@name} on.flow={@entry.flow.set(value)}/>
      }
    </div>
    <label class="stop-cloudy">
      <input
        type="checkbox"
        aria-label="{@name} is cloudy"
        checked={edit @entry.is_cloudy}
        disabled={is_locked}
      />
      "Cloudy"
    </label>
    <div class="stop-note">
      <input
        aria-label="Note on {@name}"
        placeholder="Note"
        autocomplete="off"
        value={edit @entry.note}
        disabled={is_locked}
      />
    </div>
    if stop.watch?.note is some(advice) {
      <p class="stop-advice"><Icon name={icons.message_square}/>"From the engineer: {advice}"</p>
    }

    // The band stays hidden until there's a flow, so that it can't sway the measurement.
    <p class="stop-standing" role="status">
      if @entry.flow.value() is some(flow) and level is some(height) {
        <Feedback flow={flow} band={outline.band_at(stop.band.steps, height)}/>
      }
    </p>
  </div>
}

view Feedback(flow: Flow, band: Band?) {
  standing = comparing.standing_in(band, flow)

  <StandingBadge standing={standing}/>
  if standing.is_outside() {
    <span>" Normal here is {band_ends(band)}. Measure it again, and report what you find."</span>
  }
}
