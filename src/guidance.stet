// What the form for a round tells someone as they fill it in.
import server/backend { User }
import ../share/comparing { Band }
import ../share/units { Level }
import ./drains
import ./history
import ./state { State }

// A drain, and what an engineer wrote about it if their last word was that it isn't normal.
pub data Stop { drain: drains.Drain, concern: Text? }

pub data Route { stops: List<Stop>, last_level: Level? }

pub data DrainBand { drain_id: Text, band: Band? }

export query route(_user: User, db: State) -> Route {
  Route {
    stops: drains.all(db)
      .map(drain => Stop { drain, concern: history.of(db, drain.id).concern(db) }),
    last_level: db.rounds.all_by(it => it.taken_at).reversed().limit(1).values().first()?.level,
  }
}

// The band that each drain's reading would have, at this time and lake level.
export query bands(_user: User, db: State, taken_at: Moment?, level: Level?) -> List<DrainBand> {
  (some(time), some(height)) = (taken_at, level) else return []
  db.drains.all()
    .keys()
    .map(id => DrainBand { drain_id: id, band: history.of(db, id).band_at(time, height) })
}
