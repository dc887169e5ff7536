// An engineer's verdicts on readings.
import calls { Seen }
import server/backend { Staff, Tx }
import ../share/terms { Verdict }
import ./drains
import ./history
import ./readings
import ./readings { Facts }
import ./repeats
import ./rules
import ./state { ReadingKey, Review, State, minute_of }

pub type Note = state.Note

// Gives every one of the readings this verdict, or none of them if any has changed since it was
// seen.
export mutation decide(
  _staff: Staff,
  edit db: State,
  edit tx: Tx,
  seen: Seen<List<Facts>>,
  verdict: Verdict,
  note: Note = "",
) {
  claim if succeeds {
    every facts in seen.value { history.are_current(facts, old db) }
  }

  claim if succeeds {
    has_judged(old db, db, seen.value.map(facts => (facts.round_id, facts.drain_id)), verdict, note)
  }

  keys = seen.value.map(facts => (copy facts.round_id, copy facts.drain_id))
  if Set.of(keys).size != keys.size { fail calls.invalid("A reading is listed twice.") }
  seen.check_unchanged(current_facts(db, keys))

  for key in keys {
    invariant repeats.are_none_added(old db, db) and rules.add_no_orphans(old db, db)

    (round, reading) = readings.find(db, key)
    if verdict is not :faulty and repeats.is_time_taken(db, key, minute_of(round.taken_at)) {
      name = drains.find(db, key.1).details.name
      fail calls.invalid(
        "{name} has another reading from that time. Set that one aside as faulty first."
      )
    }

    review = Review { verdict, note, engineer_id: tx.user_id, given_at: tx.now }
    db.readings.put(key, state.Reading { ..reading, reviews: reading.reviews + [review] })
    if not round.is_locked {
      db.rounds.put(key.0, state.Round { ..round, is_locked: true })
    }
  }
}

fn current_facts(db: State, keys: [ReadingKey]) -> List<Facts> {
  claim if succeeds {
    every facts in result { history.are_current(facts, db) }
  }

  for key in keys { _ = readings.find(db, key) }
  histories = history.of_drains(db, Set.of(keys.map(key => copy key.1)).into_list())
  keys.map(key => histories.assess(key).facts)
}

// These readings now have this verdict and this note, and no measurement or other reading has
// changed.
spec fn has_judged(
  before: State,
  after: State,
  keys: [ReadingKey],
  verdict: Verdict,
  note: Str,
) -> Bool {
  every key: ReadingKey {
    if keys.has(key) {
      after.readings.row(key) is some(reading)
        and reading.measurement == before.readings.row(key)?.measurement
        and reading.reviews.last() is some(review)
        and review.verdict == verdict
        and review.note == note
    } else {
      after.readings.row(key) == before.readings.row(key)
    }
  }
}
