// A drain has one reading for each time, or one measurement could make a band by itself. A faulty
// reading doesn't count, so that it can be reported again correctly.
import ./state { ReadingKey, State }

// Whether the reading exists, was taken at this time, and hasn't been set aside as faulty.
pub spec fn stands_at(db: State, key: ReadingKey, taken_at: Moment) -> Bool {
  db.rounds.row(key.0) is some(round)
    and round.taken_at == taken_at
    and db.readings.row(key) is some(reading)
    and not (reading.reviews.last() is some(review) and review.verdict is :faulty)
}

// Whether another round has a reading of the same drain that stands at this time.
pub spec fn has_rival(db: State, key: ReadingKey, taken_at: Moment) -> Bool {
  any other_id: Text {
    other_id != key.0 and stands_at(db, (other_id, key.1), taken_at)
  }
}

// Whether a change has made this reading stand at the same time as another of its drain's.
pub spec fn is_added(before: State, after: State, key: ReadingKey) -> Bool {
  after.rounds.row(key.0) is some(round)
    and stands_at(after, key, round.taken_at)
    and not stands_at(before, key, round.taken_at)
    and has_rival(after, key, round.taken_at)
}

pub spec fn are_none_added(before: State, after: State) -> Bool {
  every key: ReadingKey { not is_added(before, after, key) }
}

pub fn is_time_taken(db: State, key: ReadingKey, taken_at: Moment) -> Bool {
  claim result == has_rival(db, key, taken_at)

  (round_id, drain_id) = key
  db.rounds.all_with_key(it => it.taken_at, taken_at).keys().any(other_id => {
    other_id != round_id
      and db.readings.get((other_id, drain_id)) is some(other)
      and other.verdict() != :faulty
  })
}
