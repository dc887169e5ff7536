// A drain's readings, and how each compares. A comparison is worked out whenever it's asked for,
// since a verdict on an earlier reading can change it.
import fields
import ../share/baseline
import ../share/baseline { Baseline, Stretch }
import ../share/comparing
import ../share/comparing { Band, Comparison, Finding, Sample, Standing }
import ../share/terms { Verdict }
import ../share/units { Flow, Level }
import ./account
import ./readings { Facts }
import ./state { Reading, ReadingKey, Round, State }

part proofs/history

// A reading as it stands now. `facts` has its standing and its mark, and the fields from `band` on
// explain those.
pub data Assessed {
  facts: Facts,
  drain_name: Text,
  author: Text,
  verdict: Verdict?,
  band: Band?,
  peer_count: Int,
  ordinary_at: Level?,  // If it only looks ordinary, flows like it were normal at this level.
  hangs_on: Support?,
  under: Baseline?,
} where facts.is_hanging == (hangs_on is not none)

pub Assessed is fields.Fields

// The one reading that keeps another, of the same drain, in its band.
pub data Support { round_id: Text, taken_at: Moment, flow: Flow }

// Whether this is the stored reading, and has been compared by the brief's rule with all of its own
// drain's readings and no others, under the dam's own tolerance and the drain's own baselines.
pub spec fn Assessed.is_right(self, db: State) -> Bool {
  key = @key()
  (reading, history) = (sample_at(db, key), samples_of(db, key.1))
  comparison = Comparison { standing: @facts.standing, band: @band, peer_count: @peer_count }
  are_current(@facts, db)
    and @verdict == db.readings.row(key)?.verdict()
    and comparison.follows_from(reading.flow, peers_of(db, key), db.tolerance.margin)
    and comparing.is_where_ordinary(
      @ordinary_at,
      reading,
      @facts.standing,
      days_at(db, key),
      history,
    )
    and @facts.is_hanging == (@hangs_on is not none)
    and is_support_of(@hangs_on, db, key, @facts.standing)
    and @under == baseline_at(db, key.1, reading.taken_at)
}

// It's the reading that this one hangs on, or none if there isn't one.
spec fn is_support_of(found: Support?, db: State, key: ReadingKey, standing: Standing) -> Bool {
  Support { round_id, taken_at, flow } = found else return not hangs_on_any(db, key, standing)
  other = (round_id, key.1)
  keys_of(db, key.1).has(other)
    and does_hang_on(db, key, standing, other)
    and (taken_at, flow) == (sample_at(db, other).taken_at, sample_at(db, other).flow)
}

pub spec fn is_outside(db: State, key: ReadingKey) -> Bool {
  stands(db, key, :above) or stands(db, key, :below)
}

pub spec fn is_marked(db: State, key: ReadingKey) -> Bool {
  stands(db, key, :within) and hangs_on_any(db, key, :within)
}

spec fn stands(db: State, key: ReadingKey, standing: Standing) -> Bool {
  standing.follows_from(sample_at(db, key).flow, peers_of(db, key), db.tolerance.margin)
}

spec fn hangs_on_any(db: State, key: ReadingKey, standing: Standing) -> Bool {
  any other in keys_of(db, key.1) { does_hang_on(db, key, standing, other) }
}

// It's in its band, but would be beyond the margin of all its other peers if this one were left
// out.
spec fn does_hang_on(db: State, key: ReadingKey, standing: Standing, left_out: ReadingKey) -> Bool {
  (flow, margin) = (sample_at(db, key).flow, db.tolerance.margin)
  is_over_rest = every other in keys_of(db, key.1) {
    if other != left_out and is_peer(db, other, key) {
      comparing.is_over(flow, sample_at(db, other), margin)
    }
  }

  is_under_rest = every other in keys_of(db, key.1) {
    if other != left_out and is_peer(db, other, key) {
      comparing.is_under(flow, sample_at(db, other), margin)
    }
  }

  standing is :within and is_peer(db, left_out, key) and (is_over_rest or is_under_rest)
}

spec fn is_peer(db: State, other: ReadingKey, key: ReadingKey) -> Bool {
  comparing.is_comparable(
    sample_at(db, other),
    sample_at(db, key),
    days_at(db, key),
    db.tolerance.reach,
  )
}

// Whether these facts are all that a verdict would lock, apart from who reported the round, and
// the reading still stands, and is marked and covered, as they say. It builds the whole rows, and
// not a Facts, so that a field which is left out of Facts is noticed.
pub spec fn are_current(facts: Facts, db: State) -> Bool {
  key = (facts.round_id, facts.drain_id)
  db.rounds.row(key.0) is some(round)
    and db.readings.row(key) is some(reading)
    and round == Round {
      author_id: round.author_id,
      taken_at: facts.taken_at,
      level: facts.level,
      weather: facts.weather,
      note: facts.round_note,
      is_locked: round.is_locked,
    }
    and reading.measurement
      == state.Measurement { flow: facts.flow, is_cloudy: facts.is_cloudy, note: facts.note }
    and reading.reviews.size == facts.review_count
    and facts.standing.follows_from(facts.flow, peers_of(db, key), db.tolerance.margin)
    and facts.is_hanging == hangs_on_any(db, key, facts.standing)
    and facts.coverage == comparing.right_coverage(
      sample_at(db, key),
      baseline_at(db, key.1, facts.taken_at),
      samples_of(db, key.1),
      db.tolerance.reach,
    )
}

spec fn peers_of(db: State, key: ReadingKey) -> List<Sample> {
  reading = sample_at(db, key)
  samples_of(db, key.1)
    .filter(other => comparing.is_comparable(other, reading, days_at(db, key), db.tolerance.reach))
}

// The days that a reading's band draws on.
spec fn days_at(db: State, key: ReadingKey) -> Stretch {
  reading = sample_at(db, key)
  under = baseline_at(db, key.1, reading.taken_at)
  comparing.right_days(reading, under, samples_of(db, key.1), db.tolerance.reach)
}

pub spec fn baseline_at(db: State, drain_id: Str, taken_at: Moment) -> Baseline? {
  baseline.governing(db.baselines_in_force(drain_id), taken_at)
}

pub spec fn Assessed.key(self) -> ReadingKey { (@facts.round_id, @facts.drain_id) }

// This goes through the whole table, and not through its index.
pub spec fn keys_of(db: State, drain_id: Str) -> List<ReadingKey> {
  db.readings.entries().map(row => row.0).filter(key => key.1 == drain_id)
}

pub spec fn samples_of(db: State, drain_id: Str) -> List<Sample> {
  keys_of(db, drain_id).map(key => sample_at(db, key))
}

// A reading whose round is missing can't be saved, and would count as not accepted.
pub spec fn sample_at(db: State, key: ReadingKey) -> Sample {
  (some(round), some(reading)) = (db.rounds.row(key.0), db.readings.row(key))
    else return Sample { taken_at: Moment.epoch(), level: 0, flow: 0, is_accepted: false }
  Sample {
    taken_at: round.taken_at,
    level: round.level,
    flow: reading.measurement.flow,
    is_accepted: reading.reviews.last() is some(review) and review.verdict is :normal,
  }
}

// One drain's readings. It borrows the State that it was made from, so it can't be out of date.
pub type History {
  pub readonly db: read State,
  pub readonly drain_id: Text,
  pub readonly keys: List<ReadingKey>,  // oldest first
  pub readonly samples: List<Sample>,   // one for each key
  pub readonly accepted: List<Sample>,
  pub readonly baselines: List<Baseline>,  // those in force
}
  claim is_permutation(@keys, keys_of(@db, @drain_id))
  claim every i in 0..@keys.size {
    every j in 0..i {
      sample_at(@db, @keys[j]).taken_at <= sample_at(@db, @keys[i]).taken_at
    }
  }
  claim @samples == @keys.map(key => sample_at(@db, key))
  claim is_permutation(@accepted, samples_of(@db, @drain_id).filter(it => it.is_accepted))
  claim @baselines == @db.baselines_in_force(@drain_id)

pub fn of(db: State, drain_id: Str) -> History {
  claim identical(result.db, db) and result.drain_id == drain_id

  keys = db.readings.all_with_key(it => it.drain, drain_id).keys()
  proof lists_the_drain(db, drain_id, keys)
  samples = keys.map(key => (sample_of(round_of(db, key), reading_at(db, key)), copy key))
  by_time = samples.sorted_by(it => it.0.taken_at)
  prove samples.map(it => it.1) == keys
  proof permutation_map(by_time, samples, it => it.1)
  proof permutation_transitive(by_time.map(it => it.1), keys, keys_of(db, drain_id))
  prove samples.map(it => it.0) == keys.map(key => sample_at(db, key))
  proof permutation_map(keys, keys_of(db, drain_id), key => sample_at(db, key))
  proof permutation_filter(samples.map(it => it.0), samples_of(db, drain_id), it => it.is_accepted)
  History {
    db,
    drain_id,
    keys: by_time.map(it => copy it.1),
    samples: by_time.map(it => it.0),
    accepted: samples.map(it => it.0).filter(it => it.is_accepted),
    baselines: db.baselines_in_force(drain_id),
  }
}

// Several drains' histories.
pub type Histories { pub readonly db: read State, by_drain: Map<Text, History> }
  claim every id, past in @by_drain { past.drain_id == id and identical(past.db, @db) }

pub fn of_each_drain(db: State) -> Histories { of_drains(db, db.drains.all().keys()) }

pub fn of_drains(db: State, drain_ids: [Text]) -> Histories {
  claim identical(result.db, db)

  Histories { db, by_drain: Map.of(drain_ids, id => (copy id, of(db, id))) }
}

pub fn Histories.assess(self, key: ReadingKey) -> Assessed {
  claim result.key() == key and result.is_right(@db)

  (@by_drain.get(key.1) else panic("its drain is one of these")).assess(key)
}

pub fn History.assess(self, key: ReadingKey) -> Assessed {
  proved require key.1 == @drain_id
  claim result.key() == key and result.is_right(@db)

  (round, reading) = (round_of(@db, key), reading_at(@db, key))
  sample = sample_of(round, reading)
  Finding { under, coverage, days, comparison } = @compare_under(sample, @baselines)
  ordinary_at = comparing.level_where_ordinary(sample, comparison.standing, days, @accepted)
  prove sample == sample_at(@db, key) and days == days_at(@db, key)
  spec history = samples_of(@db, @drain_id)
  proof comparing.same_remark(@accepted, history, sample, days, comparison.standing, ordinary_at)
  hangs_on = @support(key, sample, comparison.standing, days)
  Assessed {
    facts: Facts(key, round, reading, comparison.standing, hangs_on is not none, coverage),
    drain_name: @db.drains.get(key.1)?.name else panic("a reading's drain exists"),
    author: account.name_of(@db, round.author_id),
    verdict: reading.verdict(),
    band: comparison.band,
    peer_count: comparison.peer_count,
    ordinary_at,
    hangs_on,
    under,
  }
}

// How a reading compares with all of the drain's, if these baselines are the ones in force.
pub fn History.compare_under(self, reading: Sample, in_force: [Baseline]) -> Finding {
  spec history = samples_of(@db, @drain_id)

  claim result.follows_from(reading, in_force, history, @db.tolerance)

  found = comparing.compare_under(reading, in_force, @accepted, @db.tolerance)
  proof comparing.same_coverage(@accepted, history, reading, found.under, @db.tolerance.reach)
  proof comparing.same_comparison(
    @accepted, history, reading, found.days, @db.tolerance, found.comparison,
  )
  found
}

fn History.support(
  self,
  key: ReadingKey,
  sample: Sample,
  standing: Standing,
  days: Stretch,
) -> Support? {
  proved require key.1 == @drain_id and sample == sample_at(@db, key) and days == days_at(@db, key)
  proved require standing.follows_from(sample.flow, peers_of(@db, key), @db.tolerance.margin)
  claim is_support_of(result, @db, key, standing)

  proof same_standing(@db, key, @keys, standing)
  proof same_rule(@db, key, @keys)
  position = try comparing.sole_support(sample, standing, days, @samples, @db.tolerance)
  Sample { taken_at, flow, .. } = @samples[position]
  Support { round_id: @keys[position].0, taken_at, flow }
}

// The newest reading that hasn't been set aside as faulty.
pub fn History.latest(self) -> Assessed? {
  claim is_latest(result, @db, @drain_id)

  @assess(try @keys.last_where(key => reading_at(@db, key).verdict() != :faulty))
}

pub spec fn is_latest(found: Assessed?, db: State, drain_id: Str) -> Bool {
  reading = found else return every key in keys_of(db, drain_id) { is_faulty(db, key) }
  keys_of(db, drain_id).has(reading.key())
    and not is_faulty(db, reading.key())
    and reading.is_right(db)
    and every key in keys_of(db, drain_id) {
      is_faulty(db, key) or sample_at(db, key).taken_at <= reading.facts.taken_at
    }
}

pub spec fn is_faulty(db: State, key: ReadingKey) -> Bool {
  db.readings.row(key)?.verdict() == :faulty
}

pub fn sample_of(round: Round, reading: Reading) -> Sample {
  claim result.is_accepted == (reading.reviews.last() is some(review) and review.verdict is :normal)

  Sample {
    taken_at: round.taken_at,
    level: round.level,
    flow: reading.measurement.flow,
    is_accepted: reading.verdict() == :normal,
  }
}

pub fn round_of(db: State, key: ReadingKey) -> Round {
  db.rounds.get(key.0) else panic("a reading's round exists")
}

pub fn reading_at(db: State, key: ReadingKey) -> Reading {
  db.readings.get(key) else panic("a history lists readings that exist")
}
