// The readings that are waiting for an engineer's verdict.
import server/backend { Staff, User }
import ./history
import ./history { Assessed }
import ./state { State }

// After a long logbook is copied in, `readings` may be only some of the `total`.
pub data Queue { readings: List<Assessed>, total: Int }

const most_at_once = 1_000

export query count(_user: User, db: State) -> Int { db.readings.count_by(it => it.review_count, 0) }

export query get(_staff: Staff, db: State) -> Queue { oldest(db, most_at_once) }

// The oldest come first, since the verdicts on them decide how the later ones compare.
fn oldest(db: State, limit: Size) -> Queue {
  claim if succeeds {
    every reading in result.readings { reading.verdict is none and reading.is_right(db) }
  }

  waiting = db.readings.all_with_key(it => it.review_count, 0).keys()
  prove every key in waiting { db.readings.row(key)?.verdict() is none }
  dated = waiting.map(key => (history.round_of(db, key).taken_at, copy key))
  prove every (_, key) in dated { db.readings.row(key)?.verdict() is none }
  by_time = dated.sorted()
  histories = history.of_each_drain(db)
  readings = by_time[..min(limit, waiting.size)].map(((_, key)) => histories.assess(key))
  Queue { readings, total: waiting.size }
}
