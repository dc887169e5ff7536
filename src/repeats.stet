// A drain has one reading for each minute, or one measurement could make a band by itself. A faulty
// reading doesn't count, so that it can be reported again correctly.
import ./state { Minute, ReadingKey, State, minute_of }

// Whether the reading exists, was taken in this minute, and hasn't been set aside as faulty.
pub spec fn stands_at(db: State, key: ReadingKey, minute: Minute) -> Bool {
  db.rounds.row(key.0) is some(round)
    and minute_of(round.taken_at) == minute
    and db.readings.row(key) is some(reading)
    and not (reading.reviews.last() is some(review) and review.verdict is :faulty)
}

// Whether another round has a reading of the same drain that stands at this minute.
pub spec fn has_rival(db: State, key: ReadingKey, minute: Minute) -> Bool {
  any other_id: Text {
    other_id != key.0 and stands_at(db, (other_id, key.1), minute)
  }
}

// Whether a change has made this reading stand at the same time as another of its drain's.
pub spec fn is_added(before: State, after: State, key: ReadingKey) -> Bool {
  after.rounds.row(key.0) is some(round)
    and stands_at(after, key, minute_of(round.taken_at))
    and not stands_at(before, key, minute_of(round.taken_at))
    and has_rival(after, key, minute_of(round.taken_at))
}

pub spec fn are_none_added(before: State, after: State) -> Bool {
  every key: ReadingKey { not is_added(before, after, key) }
}

pub fn is_time_taken(db: State, key: ReadingKey, minute: Minute) -> Bool {
  claim result == has_rival(db, key, minute)

  (round_id, drain_id) = key
  db.rounds.all_with_key(it => it.minute, Int(minute)).keys().any(other_id => {
    other_id != round_id
      and db.readings.get((other_id, drain_id)) is some(other)
      and other.verdict() != :faulty
  })
}
