// The verdicts that a reading has had, and an engineer's form for giving another.
import calls
import drafts
import editing { Draft }
import locale
import widgets/dialog
import ../../share/terms { Verdict }
import ../../src/drain_record
import ../../src/history { Assessed }
import ../../src/reviewing { Note, Outlook }
import ./batch { Forecast }
import ./wording { VerdictStatus, describe, describe_support, is_outside_or_cloudy, is_worrying }

pub view VerdictRecord(reading: Assessed) {
  live reviews = Server.drain_record.reviews(reading.facts.round_id, reading.facts.drain_id)

  <ul class="verdicts" aria-label="Verdicts">
    if reading.verdict is none { <li><VerdictStatus verdict={none}/></li> }
    for i, review in (@reviews else []) key i {
      <li class.replaced={i > 0}>
        <VerdictStatus verdict={review.verdict}/>
        <small class="muted">"{review.engineer}, {locale.date_time(review.given_at)}"</small>
        if not review.note.is_blank() { <p>{review.note}</p> }
      </li>
    }
  </ul>
}

// `on.set_aside` gets the id of the reading's round, once it has been set aside as faulty.
pub view VerdictForm(reading: Assessed, on.set_aside: Text) {
  live decision = calls.deciding_on(List.filled(1, reading.facts))
  var draft = Draft<Note>.blank()

  fn give(verdict: Verdict, note: Note) -> Bool {
    if verdict is :normal and not await confirm_one(reading) { return false }
    round_id = copy reading.facts.round_id
    await Server.reviewing.decide(@decision.seen, verdict, note)
    if verdict is :faulty { await on.set_aside(round_id) }
    true
  }

  <form
    class="verdict-form"
    edits={edit @draft}
    key={1}
    on.submit={if await give(form) { form.reset() }}
  >
    <drafts.Autosave name="verdict {reading.facts.round_id}"/>
    <textarea
      value={edit @draft}
      aria-label="Your note"
      placeholder="Your note, if any"
      rows="2"
    ></textarea>
    <div class="row">
      if reading.verdict != :normal {
        <button name="verdict" value="normal" class.primary={not is_worrying(reading)}>
          "Accept as normal"
        </button>
      }
      <button name="verdict" value="concern">"Not normal"</button>
      <button name="verdict" value="faulty" class="ghost">"Faulty"</button>
    </div>
    <small class="muted">
      "Any verdict locks the reading. Attendants see a note that goes with “Not normal” on their next round."
    </small>
  </form>
}

// Accepting a worrying reading would hide the next one like it, so the engineer is asked first.
// A reading isn't compared with itself, so accepting just one leaves it standing as it was seen,
// and the server needs no outlook for it.
fn confirm_one(reading: Assessed) -> Bool {
  if not is_worrying(reading) { return true }
  await ask(1, "{worry_about(reading)} {effect_of_accepting(reading)}")
}

// Returns what the question was worded from, for the server to check, or none if they say no.
pub fn confirm_batch(readings: [Assessed]) -> List<Outlook>? {
  if readings is [only] {
    return if await confirm_one(only) { [] } else { none }
  }

  forecasts = await batch.as_if_accepted(readings)
  told = forecasts.map(it => it.outlook())
  warnings = [
    count_worries(readings),
    list_outliers(batch.hidden_outliers(forecasts)),
    list_hanging(forecasts),
  ].join("")
  if warnings.is_empty() { return told }
  detail = "{warnings.trim_start()}Later flows like those may then count as normal."
  if await ask(readings.size, detail) { told } else { none }
}

fn ask(count: Int, detail: Str) -> Bool {
  await dialog.confirm(
    "Accept {count.with_noun("reading", "readings")} as normal?",
    detail: detail,
    accept: "Accept anyway",
  )
}

fn worry_about(reading: Assessed) -> Text {
  support = reading.hangs_on else return "It's outside its band, or its water was cloudy."
  cloudy = if reading.facts.is_cloudy { " Its water was cloudy too." } else { "" }
  "It hangs on one reading, of {describe_support(support)}.{cloudy}"
}

fn effect_of_accepting(reading: Assessed) -> Str {
  if reading.facts.coverage is :covered {
    "Its baseline covers it, so accepting it won't widen the band at its level."
  } else {
    "Later flows like it may then count as normal."
  }
}

// The table marks these.
fn count_worries(readings: [Assessed]) -> Text {
  (flagged, hanging) =
    (readings.count(is_outside_or_cloudy), readings.count(it => it.facts.is_hanging))
  var text = ""
  if flagged > 0 { text.add("Outside their band or cloudy: {flagged}. ") }
  if hanging > 0 { text.add("Hanging on one reading now: {hanging}. ") }
  text
}

const most_named = 5

// The table doesn't mark these, so the worst are named.
fn list_outliers(outliers: [Assessed]) -> Text {
  if outliers.is_empty() { return "" }
  named = outliers[..min(outliers.size, most_named)].map(it => "{it.drain_name}, {describe(it)}")
  rest = if outliers.size > most_named { "; and {outliers.size - most_named} more" } else { "" }
  "Outside the band that the others would make: {named.join("; ")}{rest}. "
}

// Each gets a paragraph of its own. They're counted too, since a long list has to be scrolled.
fn list_hanging(forecasts: [Forecast]) -> Text {
  in_order = forecasts.sorted_by(it => (it.now.drain_name[..], it.now.facts.taken_at))
  lines = in_order.filter_map(it => {
    "{it.now.drain_name}, {describe(it.now)}, would hang on {describe_support(try it.hangs_on)}.\n\n"
  })

  if lines.is_empty() { return "" }
  "\n\nHanging on one reading afterward: {lines.size}.\n\n{lines.join("")}"
}
