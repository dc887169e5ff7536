// How each drain stands now, by its latest reading.
import server/backend { User }
import ../share/comparing { Sample }
import ../share/outline { Step }
import ./bands
import ./drains
import ./drains { Drain }
import ./history
import ./history { Assessed }
import ./state { State }
import ./watching { Watch }

// `steps` is the band that the latest reading is compared with, and `recent` has the last few
// accepted readings.
pub data Card {
  drain: Drain,
  latest: Assessed?,
  steps: List<Step>,
  recent: List<Sample>,
  watch: Watch?,
}

// There's a card for each drain that's in use, and those that most need attention come first.
pub data Overview { dam_name: Text, cards: List<Card>, retired: List<Drain> }

const recent_count = 40

export query get(_user: User, db: State) -> Overview {
  claim if succeeds {
    every card in result.cards { history.is_latest(card.latest, db, card.drain.id) }
  }

  claim if succeeds {
    every card in result.cards {
      if card.latest is some(latest) {
        bands.outlines_drain(card.steps, db, card.drain.id, latest.facts.taken_at)
      }
    }
  }

  claim if succeeds {
    every card in result.cards { watching.is_watch_on(card.watch, db, card.drain.id) }
  }

  // No drain that's in use is left off, and those outside their band come before all the rest.
  claim if succeeds {
    every (id, drain) in db.drains.entries() {
      drain.is_retired or any card in result.cards { card.drain.id == id }
    }
  }

  claim if succeeds {
    every i in 1..result.cards.size {
      if is_outside(result.cards[i]) { is_outside(result.cards[i - 1]) }
    }
  }

  // Those that are marked, cloudy or being watched come next.
  claim if succeeds {
    every i in 1..result.cards.size {
      if needs_a_look(result.cards[i]) { needs_a_look(result.cards[i - 1]) }
    }
  }

  every_drain = drains.all(db)
  cards = every_drain.filter(it => not it.details.is_retired).map(drain => card_for(db, drain))

  Overview {
    dam_name: db.dam_name,
    cards: cards.sorted_by(urgency),
    retired: every_drain.filter(it => it.details.is_retired),
  }
}

fn card_for(db: State, drain: Drain) -> Card {
  claim result.drain == drain and history.is_latest(result.latest, db, drain.id)

  past = history.of(db, drain.id)
  latest = past.latest()
  steps = latest.map(it => bands.at(past, it.facts.taken_at)) else []
  by_time = past.accepted.sorted_by(it => it.taken_at)
  recent = by_time[max(by_time.size - recent_count, 0)..]
  Card { drain, latest, steps, recent, watch: watching.watch_on(past) }
}

// Lower is more urgent.
fn urgency(card: Card) -> Int {
  claim (result <= 1) == is_outside(card)
  claim (result <= 2) == needs_a_look(card)

  latest = card.latest else return 5
  match latest.facts.standing {
    :above => 0
    :below => 1
    _ if latest.facts.is_hanging or latest.facts.is_cloudy or card.watch is not none => 2
    :no_comparison => 3
    :within => 4
  }
}

spec fn is_outside(card: Card) -> Bool { card.latest?.facts.standing is some(:above | :below) }

spec fn needs_a_look(card: Card) -> Bool {
  latest = card.latest else return false
  is_outside(card) or latest.facts.is_hanging or latest.facts.is_cloudy or card.watch is not none
}
