// One drain's readings in full, and the verdicts on each.
import server/backend { User }
import ../share/baseline { Baseline }
import ../share/comparing { Percent, Reach }
import ../share/terms { Verdict }
import ./account
import ./drains
import ./history
import ./history { Assessed }
import ./state { State }

// The readings are oldest first. The page draws the band from them, with the same reach and margin.
// `baselines` is those in force.
pub data Record {
  drain: drains.Drain,
  readings: List<Assessed>,
  reach: Reach,
  margin: Percent,
  baselines: List<Baseline>,
}

export query one(_user: User, db: State, id: Text) -> Record {
  claim if succeeds {
    is_permutation(result.readings.map(it => it.key()), history.keys_of(db, id))
      and (every reading in result.readings { reading.is_right(db) })
      and (result.reach, result.margin) == (db.tolerance.reach, db.tolerance.margin)
      and result.baselines == db.baselines_in_force(id)
  }

  (drain, past) = (drains.find(db, id), history.of(db, id))
  readings = past.keys.map(key => past.assess(key))
  prove readings.map(it => it.key()) == past.keys
  Record {
    drain,
    readings,
    reach: db.tolerance.reach,
    margin: db.tolerance.margin,
    baselines: past.baselines,
  }
}

pub data Review { verdict: Verdict, note: Text, engineer: Text, given_at: Moment }

// The newest comes first.
export query reviews(_user: User, db: State, round_id: Text, drain_id: Text) -> List<Review> {
  reading = db.readings.get((round_id, drain_id)) else return []
  reading.reviews.reversed().map(review => Review {
    verdict: review.verdict,
    note: review.note,
    engineer: account.name_of(db, review.engineer_id),
    given_at: review.given_at,
  })
}
