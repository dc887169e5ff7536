// A drain's readings, and how each compares. A comparison is worked out whenever it's asked for,
// since a verdict on an earlier reading can change it.
import fields
import ../share/baseline
import ../share/baseline { Baseline, Stretch }
import ../share/comparing
import ../share/comparing { Band, Comparison, Finding, Sample, Standing }
import ../share/terms { Verdict }
import ../share/units { Flow, Level }
import ./account
import ./readings { Facts }
import ./state { Reading, ReadingKey, Round, State }

part specs/history, proofs/history

// A reading as it stands now. `facts` has its standing and its mark, and the fields from `band` on
// explain those.
pub data Assessed {
  facts: Facts,
  drain_name: Text,
  author: Text,
  verdict: Verdict?,
  band: Band?,
  peer_count: Int,
  ordinary_at: Level?,  // If it only looks ordinary, flows like it were normal at this level.
  hangs_on: Support?,
  under: Baseline?,
} where facts.is_hanging == (hangs_on is not none)

pub Assessed is fields.Fields

// The one reading that keeps another, of the same drain, in its band.
pub data Support { round_id: Text, taken_at: Moment, flow: Flow }

// One drain's readings. It borrows the State that it was made from, so it can't be out of date.
pub type History {
  pub readonly db: read State,
  pub readonly drain_id: Text,
  pub readonly keys: List<ReadingKey>,  // oldest first
  pub readonly samples: List<Sample>,   // one for each key
  pub readonly accepted: List<Sample>,
  pub readonly baselines: List<Baseline>,  // those in force
}
  claim is_permutation(@keys, keys_of(@db, @drain_id))
  claim every i in 0..@keys.size {
    every j in 0..i {
      sample_at(@db, @keys[j]).taken_at <= sample_at(@db, @keys[i]).taken_at
    }
  }
  claim @samples == @keys.map(key => sample_at(@db, key))
  claim is_permutation(@accepted, samples_of(@db, @drain_id).filter(it => it.is_accepted))
  claim @baselines == @db.baselines_in_force(@drain_id)

pub fn of(db: State, drain_id: Str) -> History {
  claim identical(result.db, db) and result.drain_id == drain_id

  keys = db.readings.all_with_key(it => it.drain, drain_id).keys()
  proof lists_the_drain(db, drain_id, keys)
  samples = keys.map(key => (sample_of(round_of(db, key), reading_at(db, key)), copy key))
  by_time = samples.sorted_by(it => it.0.taken_at)
  prove samples.map(it => it.1) == keys
  proof permutation_map(by_time, samples, it => it.1)
  proof permutation_transitive(by_time.map(it => it.1), keys, keys_of(db, drain_id))
  prove samples.map(it => it.0) == keys.map(key => sample_at(db, key))
  proof permutation_map(keys, keys_of(db, drain_id), key => sample_at(db, key))
  proof permutation_filter(samples.map(it => it.0), samples_of(db, drain_id), it => it.is_accepted)
  History {
    db,
    drain_id,
    keys: by_time.map(it => copy it.1),
    samples: by_time.map(it => it.0),
    accepted: samples.map(it => it.0).filter(it => it.is_accepted),
    baselines: db.baselines_in_force(drain_id),
  }
}

// The newest reading that hasn't been set aside as faulty.
pub fn History.latest(self) -> Assessed? {
  claim is_latest(result, @db, @drain_id)

  @assess(try @keys.last_where(key => reading_at(@db, key).verdict() != :faulty))
}

pub fn History.assess(self, key: ReadingKey) -> Assessed {
  proved require key.1 == @drain_id
  claim result.key() == key and result.is_right(@db)

  (round, reading) = (round_of(@db, key), reading_at(@db, key))
  sample = sample_of(round, reading)
  Finding { under, coverage, days, comparison } = @compare_under(sample, @baselines)
  ordinary_at = comparing.level_where_ordinary(sample, comparison.standing, days, @accepted)
  prove sample == sample_at(@db, key) and days == days_at(@db, key)
  spec history = samples_of(@db, @drain_id)
  proof comparing.same_remark(@accepted, history, sample, days, comparison.standing, ordinary_at)
  hangs_on = @support(key, sample, comparison.standing, days)
  Assessed {
    facts: Facts(key, round, reading, comparison.standing, hangs_on is not none, coverage),
    drain_name: @db.drains.get(key.1)?.name else panic("a reading's drain exists"),
    author: account.name_of(@db, round.author_id),
    verdict: reading.verdict(),
    band: comparison.band,
    peer_count: comparison.peer_count,
    ordinary_at,
    hangs_on,
    under,
  }
}

// How a reading compares with all of the drain's, if these baselines are the ones in force.
pub fn History.compare_under(self, reading: Sample, in_force: [Baseline]) -> Finding {
  spec history = samples_of(@db, @drain_id)

  claim result.follows_from(reading, in_force, history, @db.tolerance)

  found = comparing.compare_under(reading, in_force, @accepted, @db.tolerance)
  proof comparing.same_coverage(@accepted, history, reading, found.under, @db.tolerance.reach)
  proof comparing.same_comparison(
    @accepted, history, reading, found.days, @db.tolerance, found.comparison,
  )
  found
}

fn History.support(
  self,
  key: ReadingKey,
  sample: Sample,
  standing: Standing,
  days: Stretch,
) -> Support? {
  proved require key.1 == @drain_id and sample == sample_at(@db, key) and days == days_at(@db, key)
  proved require standing.follows_from(sample.flow, peers_of(@db, key), @db.tolerance.margin)
  claim is_support_of(result, @db, key, standing)

  proof same_standing(@db, key, @keys, standing)
  proof same_rule(@db, key, @keys)
  position = try comparing.sole_support(sample, standing, days, @samples, @db.tolerance)
  Sample { taken_at, flow, .. } = @samples[position]
  Support { round_id: @keys[position].0, taken_at, flow }
}

// Several drains' histories.
pub type Histories { pub readonly db: read State, by_drain: Map<Text, History> }
  claim every id, past in @by_drain { past.drain_id == id and identical(past.db, @db) }

pub fn of_each_drain(db: State) -> Histories { of_drains(db, db.drains.all().keys()) }

pub fn of_drains(db: State, drain_ids: [Text]) -> Histories {
  claim identical(result.db, db)

  Histories { db, by_drain: Map.of(drain_ids, id => (copy id, of(db, id))) }
}

pub fn Histories.assess(self, key: ReadingKey) -> Assessed {
  claim result.key() == key and result.is_right(@db)

  (@by_drain.get(key.1) else panic("its drain is one of these")).assess(key)
}

pub fn sample_of(round: Round, reading: Reading) -> Sample {
  claim result.is_accepted == (reading.reviews.last() is some(review) and review.verdict is :normal)

  Sample {
    taken_at: round.taken_at,
    level: round.level,
    flow: reading.measurement.flow,
    is_accepted: reading.verdict() == :normal,
  }
}

pub fn round_of(db: State, key: ReadingKey) -> Round {
  db.rounds.get(key.0) else panic("a reading's round exists")
}

pub fn reading_at(db: State, key: ReadingKey) -> Reading {
  db.readings.get(key) else panic("a history lists readings that exist")
}
