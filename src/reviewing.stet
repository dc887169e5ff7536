// An engineer's verdicts on readings.
import calls { Seen }
import server/backend { Staff, Tx }
import ../share/terms { Verdict }
import ./readings
import ./readings { Facts }
import ./state { Review, State }

pub type Note = state.Note

// Gives every one of the readings this verdict, or none of them if any has changed since it was
// seen.
export mutation decide(
  _staff: Staff,
  edit db: State,
  edit tx: Tx,
  seen: Seen<List<Facts>>,
  verdict: Verdict,
  note: Note = "",
) {
  keys = seen.value.map(facts => (copy facts.round_id, copy facts.drain_id))
  if Set.of(keys).size != keys.size { fail calls.invalid("A reading is listed twice.") }
  seen.check_unchanged(keys.map(key => {
    (round, reading) = readings.find(db, key)
    Facts(key, round, reading)
  }))

  for key in keys {
    (round, reading) = readings.find(db, key)
    review = Review { verdict, note, engineer_id: tx.user_id, given_at: tx.now }
    db.readings.put(key, state.Reading { ..reading, reviews: reading.reviews + [review] })
    if not round.is_locked {
      db.rounds.put(key.0, state.Round { ..round, is_locked: true })
    }
  }
}
