// What the server saves, and the rules that it follows. Rows are held in memory, and each change is
// synced to a log on disk before the reply is sent.
import time { Date }
import server/members
import server/saved_state
import server/store
import ../share/baseline { Baseline }
import ../share/comparing { Tolerance }
import ../share/terms { Verdict, Weather }
import ../share/units { Flow, Level }
import ./roles { Role }
import ./rules

// A form shows the message that follows each `where`.
pub type UserName = Text
  where not it.is_blank() and it.char_count() <= 100, "Enter a name of up to 100 characters."

pub type Name = Text
  where not it.is_blank() and it.char_count() <= 60, "Enter a name of up to 60 characters."

pub type Note = Text where it.char_count() <= 500, "Keep this to 500 characters."

// A retired drain is left off new rounds, and keeps its readings.
pub data Drain { name: Name, location: Note, is_retired: Bool = false }

// One person's walk past the drains. Its readings share its time and its lake level, so it locks
// when the first of them gets a verdict.
pub data Round {
  author_id: Text,
  taken_at: Moment,
  level: Level,
  weather: Weather?,
  note: Note,
  is_locked: Bool = false,
}

// Times are shown to the minute, so two that are in the same minute count as the same time.
pub type Minute = distinct Int

pub fn minute_of(moment: Moment) -> Minute {
  claim 0 <= moment.ms() - Int(result) * 60_000 < 60_000

  Minute(moment.ms().floor_div(60_000))
}

pub data RoundIndexes { taken_at: store.Index<Moment>, minute: store.Index<Int> }

pub RoundIndexes is store.Indexes<Text, Round> {
  fn add_keys(edit self, _id: Text, round: Round) {
    @taken_at.add(round.taken_at)
    @minute.add(Int(minute_of(round.taken_at)))
  }
}

// Cloudy water may be carrying soil out of the dam, whatever its flow.
pub data Measurement { flow: Flow, is_cloudy: Bool = false, note: Note = "" }

pub data Review { verdict: Verdict, note: Note, engineer_id: Text, given_at: Moment }

// The reviews are in the order that they were given.
pub data Reading { measurement: Measurement, reviews: List<Review> = [] }

// The latest verdict is the one that counts. It's none while the reading waits for an engineer.
pub fn Reading.verdict(self) -> Verdict? {
  // The claims and the code both call this, so only this claim would notice a mistake in it.
  claim if @reviews.is_empty() {
    result is none
  } else {
    result == @reviews[@reviews.size - 1].verdict
  }

  @reviews.last()?.verdict
}

// The ids of a reading's round and its drain.
pub type ReadingKey = (Text, Text)

pub data ReadingIndexes { drain: store.Index<Text>, review_count: store.Index<Int> }

pub ReadingIndexes is store.Indexes<ReadingKey, Reading> {
  fn add_keys(edit self, key: ReadingKey, reading: Reading) {
    @drain.add(key.1)
    @review_count.add(reading.reviews.size)
  }
}

// A drain's baselines are told apart by their first days.
pub type BaselineAction = set(baseline: Baseline, reason: Text) | withdraw(first_day: Date)

pub data BaselineChange { action: BaselineAction, engineer_id: Text, made_at: Moment }

pub fn BaselineChange.first_day(self) -> Date {
  match @action {
    :set(baseline, _) => baseline.first_day
    :withdraw(first_day) => first_day
  }
}

// The baselines that these changes leave in force.
pub fn in_force_after(changes: [BaselineChange]) -> List<Baseline> {
  // The claims and the code both call this, so only this claim would notice a mistake in it.
  claim every baseline: Baseline {
    result.has(baseline) == any i, change in changes {
      change.action is :set(chosen, _)
        and chosen == baseline
        and every j in i + 1..changes.size { changes[j].first_day() != baseline.first_day }
    }
  }

  var in_force = List<Baseline>()
  for change in changes {
    in_force.retain(it => it.first_day != change.first_day())
    if change.action is :set(baseline, _) { in_force.push(baseline) }
  }

  in_force
}

// The rounds that one file added. It still lists those that have been deleted, since no id is used
// twice.
pub data Logbook { engineer_id: Text, copied_at: Moment, round_ids: List<Text> }

// Everyone who is signed in may see all of these rows.
pub type State {
  pub dam_name: Name = "Our dam",
  pub tolerance: Tolerance = Tolerance {},

  // By user id. Show these to others, and not email addresses.
  pub names: store.Table<Text, UserName> = store.Table(),
  pub drains: store.Table<Text, Drain> = store.Table(),  // by id, in the order that they were added
  pub rounds: store.Table<Text, Round, store.InMemory, RoundIndexes> = store.Table(),  // by id
  pub readings: store.Table<ReadingKey, Reading, store.InMemory, ReadingIndexes> = store.Table(),

  // By drain id, in the order that the changes were made.
  pub baselines: store.Table<Text, List<BaselineChange>> = store.Table(),

  // By id, in the order that they were copied in.
  pub logbooks: store.Table<Text, Logbook> = store.Table(),
}

pub State is store.Tables

pub fn State.baseline_changes(self, drain_id: Str) -> List<BaselineChange> {
  @baselines.get(drain_id) else []
}

pub fn State.baselines_in_force(self, drain_id: Str) -> List<Baseline> {
  in_force_after(@baseline_changes(drain_id))
}

pub const database = saved_state.Database<State>.new()

// Users sign in with an email address that they've shown is theirs. Their session is in a cookie.
pub const store_options: saved_state.Options = saved_state.Options {
  members: members.Options {
    token_transport: :cookie,
    names: :confirmed_emails,
    top_role: Role.engineer.rank(),  // So that an engineer who leaves can be removed by another.
  },
}

pub State is saved_state.Stored {
  keeps_members = true
  keeps_jobs = true
  staff_role = Role.engineer.rank()  // The lowest rank for an export that takes `Staff`.

  // This runs after every change, whichever mutation made it. If a rule is broken, nothing is
  // saved. Each `proved require` has the prover show that no mutation can break its rule.
  fn rules(before: State, after: State, edit tx: saved_state.Tx) {
    // A new table won't compile until it's listed here.
    State { dam_name, tolerance, names, drains, rounds, readings, baselines, logbooks } = after
    is_engineer = tx.role >= Role.engineer.rank()

    only_own_name = names.all_changes(before.names, (member_id, _, _) => member_id == tx.user_id)
    kept_names =
      tx.keeps_rule("only an engineer can set someone else's name", only_own_name or is_engineer)
    proved require kept_names

    no_namesakes = rules.add_no_namesakes(before, after)
    kept_distinct = tx.keeps_rule("nobody takes a name that someone else has", no_namesakes)
    proved require kept_distinct

    same_setup = dam_name == before.dam_name
      and tolerance == before.tolerance
      and drains.all_changes(before.drains, (_, _, _) => false)
    kept_setup = tx.keeps_rule("only an engineer sets up the dam", same_setup or is_engineer)
    proved require kept_setup

    drains_stay = drains.all_changes(before.drains, (_, _, drain) => drain is not none)
    kept_drains = tx.keeps_rule("a drain is never deleted", drains_stay)
    proved require kept_drains

    by_author = rules.are_changed_by_author(before, after, tx.user_id)
    kept_authors = tx.keeps_rule("only its author reports, corrects or deletes a round", by_author)
    proved require kept_authors

    // A phone's clock may be a little fast.
    not_ahead = rounds.all_new_values(
      before.rounds,
      round => round.taken_at,
      taken_at => taken_at <= tx.now + 10m,
    )
    kept_times = tx.keeps_rule("no round is dated in the future", not_ahead)
    proved require kept_times

    same_verdicts = readings.all_changes(before.readings, (_, old_reading, new_reading) => {
      rules.reviews_of(old_reading) == rules.reviews_of(new_reading)
    })

    kept_verdicts = tx.keeps_rule("only an engineer gives a verdict", same_verdicts or is_engineer)
    proved require kept_verdicts

    none_locked = rounds.all_new_values(before.rounds, round => round.is_locked, it => not it)
    kept_unlocked = tx.keeps_rule("only an engineer locks a round", none_locked or is_engineer)
    proved require kept_unlocked

    on_record = rules.are_verdicts_on_record(before, after, tx.user_id, tx.now)
    kept_record = tx.keeps_rule("a verdict is signed and dated, and is never erased", on_record)
    proved require kept_record

    stay_locked = rules.do_reviewed_readings_stay(before, after)
    kept_locks = tx.keeps_rule("a reading that has a verdict is never edited", stay_locked)
    proved require kept_locks

    no_repeats = rules.add_no_repeats(before, after)
    kept_single = tx.keeps_rule("a drain has one reading for each time", no_repeats)
    proved require kept_single

    same_baselines = baselines.all_changes(before.baselines, (_, _, _) => false)
    kept_baselines =
      tx.keeps_rule("only an engineer changes baselines", same_baselines or is_engineer)
    proved require kept_baselines

    all_recorded = rules.are_baselines_on_record(before, after, tx.user_id, tx.now)
    kept_changes =
      tx.keeps_rule("a change of baselines is signed and dated, and is never erased", all_recorded)
    proved require kept_changes

    logbooks_stay = logbooks.all_old_rows(before.logbooks, _ => false)
    kept_logbooks = tx.keeps_rule("a logbook's record never changes", logbooks_stay)
    proved require kept_logbooks

    own_rounds = rules.do_logbooks_list_own_rounds(before, after, tx.user_id, tx.now)
    kept_lists = tx.keeps_rule(
      "a logbook is signed and dated, and lists only rounds that it added",
      own_rounds,
    )
    proved require kept_lists
  }

  // These run after every change too, and on all of the rows when a new release starts.
  fn invariants(before: State, after: State, edit checks: saved_state.Checks) {
    no_orphans = rules.have_no_orphans(before, after)
    kept_references = checks.keeps_rule("a reading's round and drain exist", no_orphans)
    proved require kept_references
  }
}
