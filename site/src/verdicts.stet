// The verdicts that a reading has had, and an engineer's form for giving another.
import calls
import drafts
import editing { Draft }
import locale
import widgets/dialog
import ../../share/terms { Verdict }
import ../../src/drain_record
import ../../src/history { Assessed }
import ../../src/reviewing { Note, Outlook }
import ./batch
import ./level_plot { describe }
import ./wording { VerdictStatus, describe_support, is_outside_or_cloudy, is_worrying }

pub view VerdictRecord(reading: Assessed) {
  live reviews = Server.drain_record.reviews(reading.facts.round_id, reading.facts.drain_id)

  <ul class="verdicts" aria-label="Verdicts">
    if reading.verdict is none { <li><VerdictStatus verdict={none}/></li> }
    for i, review in (@reviews else []) key i {
      <li class.replaced={i > 0}>
        <VerdictStatus verdict={review.verdict}/>
        <small class="muted">"{review.engineer}, {locale.date_time(review.given_at)}"</small>
        if not review.note.is_blank() { <p>{review.note}</p> }
      </li>
    }
  </ul>
}

// `on.set_aside` gets the id of the reading's round, once it has been set aside as faulty.
pub view VerdictForm(reading: Assessed, on.set_aside: Text) {
  live decision = calls.deciding_on(List.filled(1, reading.facts))
  var draft = Draft<Note>.blank()

  fn give(verdict: Verdict, note: Note) -> Bool {
    if verdict is :normal and await confirm_acceptance([reading]) is none { return false }
    round_id = copy reading.facts.round_id
    await Server.reviewing.decide(@decision.seen, verdict, note)
    if verdict is :faulty { await on.set_aside(round_id) }
    true
  }

  <form
    class="verdict-form"
    edits={edit @draft}
    key={1}
    on.submit={if await give(form) { form.reset() }}
  >
    <drafts.Autosave name="verdict {reading.facts.round_id}"/>
    <textarea
      value={edit @draft}
      aria-label="Your note"
      placeholder="Your note, if any"
      rows="2"
    ></textarea>
    <div class="row">
      if reading.verdict != :normal {
        <button name="verdict" value="normal" class.primary={not is_worrying(reading)}>
          "Accept as normal"
        </button>
      }
      <button name="verdict" value="concern">"Not normal"</button>
      <button name="verdict" value="faulty" class="ghost">"Faulty"</button>
    </div>
    <small class="muted">
      "Any verdict locks the reading. Attendants see a note that goes with “Not normal” on their next round."
    </small>
  </form>
}

// Accepting a worrying reading would hide the next one like it, so the engineer is asked first.
// Returns what the question was worded from, for the server to check, or none if they say no.
pub fn confirm_acceptance(readings: [Assessed]) -> List<Outlook>? {
  afterward = await batch.as_if_accepted(readings)
  told = afterward.map(it => Outlook {
    round_id: it.facts.round_id,
    drain_id: it.facts.drain_id,
    standing: it.comparison.standing,
    is_hanging: it.hangs_on is not none,
  })

  warnings = [
    count_worries(readings),
    list_outliers(batch.hidden_outliers(afterward)),
    list_hanging(afterward),
  ].join("")
  if warnings.is_empty() { return told }
  is_confirmed = await dialog.confirm(
    "Accept {readings.size.with_noun("reading", "readings")} as normal?",
    detail: if readings is [only] {
      "{worry_about(only)} {effect_of_accepting(only)}"
    } else {
      "{warnings.trim_start()}Later flows like those may then count as normal."
    },
    accept: "Accept anyway",
  )

  if is_confirmed { told } else { none }
}

fn worry_about(reading: Assessed) -> Text {
  support = reading.hangs_on else return "It's outside its band, or its water was cloudy."
  cloudy = if reading.facts.is_cloudy { " Its water was cloudy too." } else { "" }
  "It hangs on one reading, of {describe_support(support)}.{cloudy}"
}

fn effect_of_accepting(reading: Assessed) -> Str {
  if reading.facts.coverage is :covered {
    "Its baseline covers it, so accepting it won't widen the band at its level."
  } else {
    "Later flows like it may then count as normal."
  }
}

// The table marks these.
fn count_worries(readings: [Assessed]) -> Text {
  (flagged, hanging) =
    (readings.count(is_outside_or_cloudy), readings.count(it => it.facts.is_hanging))
  var text = ""
  if flagged > 0 { text.add("Outside their band or cloudy: {flagged}. ") }
  if hanging > 0 { text.add("Hanging on one reading now: {hanging}. ") }
  text
}

const most_named = 5

// The table doesn't mark these, so the worst are named.
fn list_outliers(outliers: [Assessed]) -> Text {
  if outliers.is_empty() { return "" }
  named = outliers[..min(outliers.size, most_named)].map(it => "{it.drain_name}, {describe(it)}")
  rest = if outliers.size > most_named { "; and {outliers.size - most_named} more" } else { "" }
  "Outside the band that the others would make: {named.join("; ")}{rest}. "
}

// Each gets a paragraph of its own. They're counted too, since a long list has to be scrolled.
fn list_hanging(afterward: [Assessed]) -> Text {
  lines = afterward.sorted_by(it => (it.drain_name[..], it.facts.taken_at)).filter_map(it => {
    "{it.drain_name}, {describe(it)}, would hang on {describe_support(try it.hangs_on)}.\n\n"
  })

  if lines.is_empty() { return "" }
  "\n\nHanging on one reading afterward: {lines.size}.\n\n{lines.join("")}"
}
