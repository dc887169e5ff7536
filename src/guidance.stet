// What the form for a round tells someone as they fill it in. It all comes with the screen, since
// there may be no signal inside the dam.
import server/backend { User }
import ../share/units { Level }
import ./bands { NextBand }
import ./drains
import ./drains { Drain }
import ./history
import ./state { State }
import ./watching { Watch }

pub data Stop { drain: Drain, band: NextBand, watch: Watch? }

pub data Route { stops: List<Stop>, last_level: Level? }

export query route(_user: User, db: State) -> Route {
  claim if succeeds {
    every stop in result.stops {
      every taken_at: Moment {
        if stop.band.is_for(taken_at) {
          bands.outlines_drain(stop.band.steps, db, stop.drain.id, taken_at)
        }
      }
    }
  }

  claim if succeeds {
    every stop in result.stops { watching.is_watch_on(stop.watch, db, stop.drain.id) }
  }

  Route { stops: drains.all(db).map(drain => stop_at(db, drain)), last_level: last_level(db) }
}

// If all of a round's readings are faulty, its lake level may be why.
fn last_level(db: State) -> Level? {
  for round in db.rounds.all_by(it => it.taken_at).reversed() {
    readings = db.readings.all().under(round.key()).values()
    if readings.any(it => it.verdict() != :faulty) { return round.value().level }
  }

  none
}

fn stop_at(db: State, drain: Drain) -> Stop {
  past = history.of(db, drain.id)
  Stop { drain, band: bands.next(past), watch: watching.watch_on(past) }
}
