// How each drain stands now, by its latest reading.
import server/backend { User }
import ../share/comparing { Sample }
import ../share/outline
import ../share/outline { Step }
import ./drains
import ./drains { Drain }
import ./history
import ./history { Assessed }
import ./state { State }

// `steps` is the band that the latest reading is compared with, and `recent` has the last few
// accepted readings. `concern` is an engineer's note, if their last word was "not normal".
pub data Card {
  drain: Drain,
  latest: Assessed?,
  steps: List<Step>,
  recent: List<Sample>,
  concern: Text?,
}

// There's a card for each drain that's in use, and those that most need attention come first.
pub data Overview { dam_name: Text, cards: List<Card>, retired: List<Drain> }

const recent_count = 40

export query get(_user: User, db: State) -> Overview {
  every_drain = drains.all(db)
  cards = every_drain.filter(it => not it.details.is_retired).map(drain => card_for(db, drain))
  Overview {
    dam_name: db.dam_name,
    cards: cards.sorted_by(urgency),
    retired: every_drain.filter(it => it.details.is_retired),
  }
}

fn card_for(db: State, drain: Drain) -> Card {
  past = history.of(db, drain.id)
  latest = past.latest()
  steps = latest.map(it => outline.steps(past.accepted, it.facts.taken_at, db.tolerance)) else []
  by_time = past.accepted.sorted_by(it => it.taken_at)
  recent = by_time[max(by_time.size - recent_count, 0)..]
  Card { drain, latest, steps, recent, concern: past.concern() }
}

// Lower is more urgent.
fn urgency(card: Card) -> Int {
  latest = card.latest else return 5
  match latest.comparison.standing {
    :above => 0
    :below => 1
    _ if latest.facts.is_cloudy or card.concern is not none => 2
    :no_comparison => 3
    :within => 4
  }
}
