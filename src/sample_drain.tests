// One drain for scenes about baselines. It's read at noon on days in January 2026.
import calls { Seen }
import time { Date }
import server/scenarios { TestClient }
import ../share/terms { Verdict }
import ../share/units { Flow, Level }
import ./account { engineer }
import ./baselines { Choice, Request }
import ./drain_record
import ./drains { add_drain }
import ./history { Assessed }
import ./people { attendant }
import ./reporting { Entry, Sheet }
import ./reviewing { give }

pub fn january(day: Int) -> Date { Date.of(2026, 1, day) else panic("that's a day") }

pub fn setting(
  first_day: Date,
  last_day: Date? = none,
  reason: Str = "Sound",
  zone: Str = "UTC",
) -> Request {
  :set(Choice { first_day, last_day, reason }, zone)
}

// A new drain. Eve is an engineer, and Ann an attendant.
pub data Toe { eve: TestClient, ann: TestClient, id: Text }

pub fn new_toe() -> Toe {
  eve = engineer()
  id = add_drain(eve, "Toe")
  Toe { eve, ann: attendant("ann"), id }
}

// Changes a drain's baselines, as they are now, and agrees to clear any alarms.
pub fn request_as(user: TestClient, drain_id: Str, request: Request) {
  seen = Seen.of(user.send(Server.baselines.record(drain_id)).revision)
  told = user.send(Server.baselines.alarms_cleared(drain_id, request))
  user.send(Server.baselines.change(seen, request, told))
}

pub fn Toe.set(self, first: Int, last: Int? = none) {
  request_as(@eve, @id, setting(january(first), last_day: last.map(january)))
}

// Returns the round's id.
pub fn Toe.report_at(self, taken_at: Moment, flow: Flow, level: Level = 200.00) -> Text {
  entries: List<Entry> = [Entry { drain_id: @id, flow }]
  @ann.send(Server.reporting.report(Sheet { taken_at, level, entries }))
}

pub fn noon(day: Int) -> Moment { january(day).start_of_day() + 12h }

pub fn Toe.add(self, day: Int, flow: Flow, level: Level = 200.00) {
  _ = @report_at(noon(day), flow, level: level)
}

pub fn Toe.accept(self, days: [Int], flow: Flow, level: Level = 200.00) {
  for day in days {
    @add(day, flow, level: level)
    @judge(day, :normal)
  }
}

pub fn Toe.judge(self, day: Int, verdict: Verdict) { give(@eve, verdict, [@on(day).facts]) }

pub fn Toe.on(self, day: Int) -> Assessed {
  @ann.send(Server.drain_record.one(@id)).readings.first_where(it => it.facts.taken_at == noon(day))
    else panic("it was read that day")
}

pub fn Toe.standing(self, day: Int) -> Text {
  comparison = @on(day).comparison
  band = comparison.band else return "no comparison"
  "{comparison.standing.name} {band.low} to {band.high}"
}

// The baseline is from the 1st to the 3rd, and the flow has crept up since.
pub fn creeping_toe() -> Toe {
  toe = new_toe()
  toe.accept([1, 2, 3], 5.00)
  toe.set(1, last: 3)
  toe.accept([4], 5.20)
  toe.accept([5], 5.40)
  toe.add(6, 5.60)
  toe
}

// The baseline is from the 1st to the 5th, and has only two readings with the lake high.
pub fn half_covered_toe() -> Toe {
  toe = new_toe()
  toe.set(1, last: 5)
  toe.accept([1, 2, 3], 4.00)
  toe.accept([4, 5], 10.00, level: 205.00)
  toe.accept([6, 7], 12.00, level: 205.00)
  toe.add(8, 12.50, level: 205.00)
  toe
}
