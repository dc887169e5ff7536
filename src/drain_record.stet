// One drain's readings in full.
import server/backend { User }
import ../share/comparing { Percent, Reach }
import ./drains
import ./history
import ./history { Assessed }
import ./state { State }

// The readings are oldest first. The page draws the band from them, with the same reach and margin.
pub data Record { drain: drains.Drain, readings: List<Assessed>, reach: Reach, margin: Percent }

export query one(_user: User, db: State, id: Text) -> Record {
  (drain, past) = (drains.find(db, id), history.of(db, id))
  readings = past.keys.map(key => past.assess(db, key))
  Record { drain, readings, reach: db.tolerance.reach, margin: db.tolerance.margin }
}
