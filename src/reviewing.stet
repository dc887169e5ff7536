// An engineer's verdicts on readings.
import calls { Seen }
import server/backend { Staff, Tx }
import ../share/comparing { Standing }
import ../share/terms { Verdict }
import ./drains
import ./history
import ./readings
import ./readings { Facts }
import ./repeats
import ./rules
import ./state { ReadingKey, Review, State, minute_of }

pub type Note = state.Note

// How a reading would stand with its whole batch accepted, as the engineer's question had it.
pub data Outlook { round_id: Text, drain_id: Text, standing: Standing, is_hanging: Bool }

// Gives every one of the readings this verdict, or none of them if any has changed since it was
// seen. Nor are they accepted if that leaves one outside its band, or marked, against what the
// engineer was `told`. One that isn't listed there is expected to stand as it was seen.
export mutation decide(
  _staff: Staff,
  edit db: State,
  edit tx: Tx,
  seen: Seen<List<Facts>>,
  verdict: Verdict,
  note: Note = "",
  told: List<Outlook> = [],
) {
  claim if succeeds {
    every facts in seen.value { history.are_current(facts, old db) }
  }

  claim if succeeds {
    has_judged(old db, db, seen.value.map(facts => (facts.round_id, facts.drain_id)), verdict, note)
  }

  claim if succeeds and verdict is :normal {
    every facts in seen.value { is_no_surprise(facts, told, db) }
  }

  keys = seen.value.map(facts => (copy facts.round_id, copy facts.drain_id))
  if Set.of(keys).size != keys.size { fail calls.invalid("A reading is listed twice.") }
  seen.check_unchanged(current_facts(db, keys))

  for key in keys {
    invariant repeats.are_none_added(old db, db) and rules.no_orphans_so_far(old db, db)

    (round, reading) = readings.find(db, key)
    if verdict is not :faulty and repeats.is_time_taken(db, key, minute_of(round.taken_at)) {
      name = drains.find(db, key.1).details.name
      fail calls.invalid(
        "{name} has another reading from that time. Set that one aside as faulty first."
      )
    }

    review = Review { verdict, note, engineer_id: tx.user_id, given_at: tx.now }
    db.readings.put(key, state.Reading { ..reading, reviews: reading.reviews + [review] })
    if not round.is_locked {
      db.rounds.put(key.0, state.Round { ..round, is_locked: true })
    }
  }

  if verdict is :normal { check_outlooks(db, seen.value, told) }
}

// `db` has the batch accepted already, and failing undoes that.
fn check_outlooks(db: State, batch: [Facts], told: [Outlook]) {
  claim if succeeds {
    every facts in batch { is_no_surprise(facts, told, db) }
  }

  histories = history.of_drains(db, Set.of(batch.map(it => copy it.drain_id)).into_list())
  for facts in batch {
    now = histories.assess((facts.round_id, facts.drain_id)).facts
    (standing, is_hanging) = told
        .first_where(it => it.round_id == facts.round_id and it.drain_id == facts.drain_id)
        .map(it => (it.standing, it.is_hanging))
      else (facts.standing, facts.is_hanging)
    if (now.standing.is_outside() and not standing.is_outside())
        or (now.is_hanging and not is_hanging) {
      fail calls.invalid(
        "Something has changed since that was checked, so nothing was accepted. Try again."
      ).with_code("changed_elsewhere")
    }
  }
}

// If the reading is outside its band, or is marked, the engineer saw that or was told that it would
// be.
spec fn is_no_surprise(seen: Facts, told: [Outlook], db: State) -> Bool {
  key = (seen.round_id, seen.drain_id)
  knew_outside = seen.standing is :above | :below or any it in told {
    (it.round_id, it.drain_id) == key and it.standing is :above | :below
  }

  knew_marked = seen.is_hanging
    or any it in told { (it.round_id, it.drain_id) == key and it.is_hanging }
  (if history.is_outside(db, key) { knew_outside })
    and (if history.is_marked(db, key) { knew_marked })
}

fn current_facts(db: State, keys: [ReadingKey]) -> List<Facts> {
  claim if succeeds {
    every facts in result { history.are_current(facts, db) }
  }

  for key in keys { _ = readings.find(db, key) }
  histories = history.of_drains(db, Set.of(keys.map(key => copy key.1)).into_list())
  keys.map(key => histories.assess(key).facts)
}

// These readings now have this verdict and this note, and no measurement or other reading has
// changed.
spec fn has_judged(
  before: State,
  after: State,
  keys: [ReadingKey],
  verdict: Verdict,
  note: Str,
) -> Bool {
  every key: ReadingKey {
    if keys.has(key) {
      after.readings.row(key) is some(reading)
        and reading.measurement == before.readings.row(key)?.measurement
        and reading.reviews.last() is some(review)
        and review.verdict == verdict
        and review.note == note
    } else {
      after.readings.row(key) == before.readings.row(key)
    }
  }
}
