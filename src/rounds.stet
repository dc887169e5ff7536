// The rounds that have been reported, as everyone sees them.
import fields
import extra/data_table { Query, ServerPage }
import server/backend { User }
import ../share/terms { Weather }
import ../share/units { Level }
import ./access
import ./account
import ./history
import ./history { Assessed, Histories }
import ./reporting
import ./reporting { Sheet }
import ./state { State }

pub data Summary {
  key id: Text,
  taken_at: Moment,
  level: Level,
  weather: Weather?,
  author: Text,
  reading_count: Int,
  outside_count: Int,  // of readings that are above or below their band, and aren't faulty
  waiting_count: Int,
}

pub Summary is fields.Fields

pub data Round {
  id: Text,
  author: Text,
  sheet: Sheet,
  readings: List<Assessed>,
  is_locked: Bool,
  may_correct: Bool,
  may_delete: Bool,
}

// The newest come first.
export query list(_user: User, db: State, query: Query) -> ServerPage<Summary> {
  ids = query.page_of(db.rounds.all_by(it => it.taken_at).reversed().keys())
  histories = history.of_each_drain(db)
  rows = ids.rows.map(id => summary_of(db, id, histories))
  ServerPage { rows, total: ids.total, query: ids.query }
}

export query one(user: User, db: State, id: Text) -> Round {
  claim if succeeds {
    every reading in result.readings { reading.facts.round_id == id and reading.is_right(db) }
  }

  round = access.round_to_read(db, user, id)
  Round {
    id,
    author: account.name_of(db, round.author_id),
    sheet: reporting.sheet_of(db, id, round),
    readings: readings_in(db, id, history.of_each_drain(db)),
    is_locked: round.is_locked,
    may_correct: access.round_refusal(user, round, :correct) is none,
    may_delete: access.round_refusal(user, round, :delete) is none,
  }
}

fn summary_of(db: State, id: Str, histories: Histories) -> Summary {
  round = db.rounds.get(id) else panic("it has just been listed")
  readings = readings_in(db, id, histories)
  Summary {
    id,
    taken_at: round.taken_at,
    level: round.level,
    weather: round.weather,
    author: account.name_of(db, round.author_id),
    reading_count: readings.size,
    outside_count: readings.count(it => it.facts.standing.is_outside() and it.verdict != :faulty),
    waiting_count: readings.count(it => it.verdict is none),
  }
}

fn readings_in(db: State, id: Str, histories: Histories) -> List<Assessed> {
  claim every reading in result {
    reading.facts.round_id == id and reading.is_right(histories.db)
  }

  db.readings.all().under(id).keys().map(key => histories.assess(key))
}
