// What the form for a round tells someone as they fill it in. It all comes with the screen, since
// there may be no signal inside the dam.
import server/backend { User }
import ../share/outline { Step }
import ../share/units { Level }
import ./drains
import ./drains { Drain }
import ./history
import ./state { State }
import ./watching { Watch }

// `steps` is the drain's band for any reading that's taken after `last_accepted_at`, and not before
// `last_baseline_at`.
pub data Stop {
  drain: Drain,
  steps: List<Step>,
  last_accepted_at: Moment?,
  last_baseline_at: Moment?,
  watch: Watch?,
}

pub data Route { stops: List<Stop>, last_level: Level? }

export query route(_user: User, db: State) -> Route {
  claim if succeeds {
    every stop in result.stops {
      every taken_at: Moment {
        if history.is_next(taken_at, stop.last_accepted_at, stop.last_baseline_at) {
          history.outlines_drain(stop.steps, db, stop.drain.id, taken_at)
        }
      }
    }
  }

  claim if succeeds {
    every stop in result.stops { watching.is_watch_on(stop.watch, db, stop.drain.id) }
  }

  Route { stops: drains.all(db).map(drain => stop_at(db, drain)), last_level: last_level(db) }
}

// If all of a round's readings are faulty, its lake level may be why.
fn last_level(db: State) -> Level? {
  for round in db.rounds.all_by(it => it.taken_at).reversed() {
    readings = db.readings.all().under(round.key()).values()
    if readings.any(it => it.verdict() != :faulty) { return round.value().level }
  }

  none
}

fn stop_at(db: State, drain: Drain) -> Stop {
  past = history.of(db, drain.id)
  (steps, last_accepted_at, last_baseline_at) = past.next_steps()
  Stop { drain, steps, last_accepted_at, last_baseline_at, watch: watching.watch_on(past) }
}
