// The readings that are waiting for an engineer's verdict.
import server/backend { Staff, User }
import ./history
import ./history { Assessed }
import ./state { ReadingKey, State }

// After a long logbook is copied in, `readings` may be only some of the `total`.
pub data Queue { readings: List<Assessed>, total: Int }

const most_at_once = 1_000

export query count(_user: User, db: State) -> Int { db.readings.count_by(it => it.review_count, 0) }

export query get(_staff: Staff, db: State) -> Queue {
  claim if succeeds { is_right(result, db, 1_000) }

  oldest(db, most_at_once)
}

// A reading that's waiting is left out only if the queue is full, and has none that's newer.
spec fn is_right(queue: Queue, db: State, limit: Int) -> Bool {
  (every reading in queue.readings { reading.verdict is none and reading.is_right(db) })
    and every key: ReadingKey {
      if db.readings.row(key) is some(waiting)
          and waiting.reviews.is_empty()
          and db.rounds.row(key.0) is some(round) {
        (any reading in queue.readings { reading.key() == key })
          or (queue.readings.size == limit
            and every reading in queue.readings { reading.facts.taken_at <= round.taken_at })
      }
    }
}

// The oldest come first, since the verdicts on them decide how the later ones compare.
fn oldest(db: State, limit: Size) -> Queue {
  claim if succeeds { is_right(result, db, limit) }

  waiting = waiting_by_time(db)
  histories = history.of_each_drain(db)
  readings = waiting[..min(limit, waiting.size)].map(((_, key)) => histories.assess(key))
  prove every i, reading in readings {
    reading.key() == waiting[i].1 and reading.facts.taken_at == waiting[i].0
  }

  Queue { readings, total: waiting.size }
}

fn waiting_by_time(db: State) -> List<(Moment, ReadingKey)> {
  claim every (taken_at, key) in result {
    db.readings.row(key)?.verdict() is none and db.rounds.row(key.0)?.taken_at == taken_at
  }

  claim every i in 0..result.size {
    every j in 0..i { result[j].0 <= result[i].0 }
  }

  claim every key: ReadingKey {
    if db.readings.row(key) is some(reading) and reading.reviews.is_empty() {
      any (_, listed) in result { listed == key }
    }
  }

  keys = db.readings.all_with_key(it => it.review_count, 0).keys()
  prove every key in keys { db.readings.row(key)?.verdict() is none }
  prove every key: ReadingKey {
    if db.readings.row(key) is some(reading) and reading.reviews.is_empty() { keys.has(key) }
  }

  dated = keys.map(key => (history.round_of(db, key).taken_at, copy key))
  prove every key in keys {
    any (_, listed) in dated { listed == key }
  }

  prove every (_, key) in dated { db.readings.row(key)?.verdict() is none }
  dated.sorted()
}
