// A drain's readings, and how each compares. A comparison is worked out whenever it's asked for,
// since a verdict on an earlier reading can change it.
import fields
import ../share/comparing
import ../share/comparing { Comparison, Sample, Tolerance }
import ../share/terms { Verdict }
import ../share/units { Level }
import ./account
import ./readings { Facts }
import ./state { Reading, ReadingKey, Round, State }

// A reading, with what the engineer and the comparison make of it. If its flow is outside its band
// but was normal at another lake level, `ordinary_at` is that level.
pub data Assessed {
  facts: Facts,
  drain_name: Text,
  author: Text,
  verdict: Verdict?,
  comparison: Comparison,
  ordinary_at: Level?,
}

pub Assessed is fields.Fields

// One drain's readings. Only this module can make one, so every comparison is with the right
// drain's readings, under the dam's own tolerance.
pub type History {
  pub readonly keys: List<ReadingKey>,  // oldest first
  pub readonly accepted: List<Sample>,
  tolerance: Tolerance,
}

pub fn of(db: State, drain_id: Str) -> History {
  var dated = List<(Moment, ReadingKey)>(), accepted = List<Sample>()
  for row in db.readings.all_with_key(it => it.drain, drain_id) {
    (key, reading) = (row.key(), row.value())
    sample = sample_of(round_of(db, key), reading)
    dated.push((sample.taken_at, key))
    if sample.is_accepted { accepted.push(sample) }
  }

  History { keys: dated.sorted().map(it => copy it.1), accepted, tolerance: db.tolerance }
}

// Every drain's history, for comparing readings of several.
pub type Histories { by_drain: Map<Text, History> }

pub fn of_each_drain(db: State) -> Histories {
  Histories { by_drain: Map.of(db.drains.all().keys(), id => (copy id, of(db, id))) }
}

pub fn Histories.assess(self, db: State, key: ReadingKey) -> Assessed {
  (@by_drain.get(key.1) else panic("a reading's drain exists")).assess(db, key)
}

// `key` has to be one of this history's keys.
pub fn History.assess(self, db: State, key: ReadingKey) -> Assessed {
  (round, reading) = (round_of(db, key), reading_at(db, key))
  sample = sample_of(round, reading)
  comparison = comparing.compare(sample, @accepted, @tolerance)
  Assessed {
    facts: Facts(key, round, reading),
    drain_name: db.drains.get(key.1)?.name else panic("a reading's drain exists"),
    author: account.name_of(db, round.author_id),
    verdict: reading.verdict(),
    comparison,
    ordinary_at: comparing.level_where_ordinary(sample, comparison.standing, @accepted),
  }
}

// The newest reading that hasn't been set aside as faulty.
pub fn History.latest(self, db: State) -> Assessed? {
  @assess(db, try @keys.last_where(key => reading_at(db, key).verdict() != :faulty))
}

// If the newest reading that has been judged normal or not normal is the latter, returns the
// engineer's note on it, which may be empty.
pub fn History.concern(self, db: State) -> Text? {
  for key in reverse @keys {
    review = reading_at(db, key).reviews.last() else continue
    match review.verdict {
      :concern => return review.note
      :normal => return none
      :faulty => continue
    }
  }

  none
}

fn sample_of(round: Round, reading: Reading) -> Sample {
  claim result.is_accepted == (reading.reviews.last() is some(review) and review.verdict is :normal)

  Sample {
    taken_at: round.taken_at,
    level: round.level,
    flow: reading.measurement.flow,
    is_accepted: reading.verdict() == :normal,
  }
}

pub fn round_of(db: State, key: ReadingKey) -> Round {
  db.rounds.get(key.0) else panic("a reading's round exists")
}

fn reading_at(db: State, key: ReadingKey) -> Reading {
  db.readings.get(key) else panic("a history is used with the State that it was made from")
}
