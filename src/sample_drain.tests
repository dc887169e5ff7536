// A new dam's drain, for any scene that chooses its own readings. They're taken at noon on days in
// January 2026, with the lake at 200 m unless the scene says otherwise.
import calls { Seen }
import time { Date }
import server/scenarios { TestClient }
import ../share/terms { Verdict }
import ../share/units { Flow, Level }
import ./account { engineer }
import ./baselines { Choice, Request }
import ./drain_record
import ./drains { add_drain }
import ./history { Assessed }
import ./people { attendant }
import ./reporting { sheet_for }
import ./reviewing { give }

pub fn january(day: Int) -> Date { Date.of(2026, 1, day) else panic("that's a day") }

pub fn noon(day: Int) -> Moment { january(day).start_of_day() + 12h }

// Eve is an engineer, and Ann an attendant, who reports its readings.
pub data SampleDrain { eve: TestClient, ann: TestClient, id: Text }

pub fn new_toe() -> SampleDrain {
  eve = engineer()
  id = add_drain(eve, "Toe")
  SampleDrain { eve, ann: attendant("ann"), id }
}

// Two drains of one dam.
pub fn toe_and_weir() -> (SampleDrain, SampleDrain) {
  toe = new_toe()
  (copy toe, SampleDrain { ..toe, id: add_drain(toe.eve, "Weir") })
}

// It has one flow a day from the 1st, with the accepted ones first.
pub fn toe_with(accepted: [Flow], waiting: [Flow] = []) -> SampleDrain {
  toe = new_toe()
  for i, flow in accepted { toe.accept([1 + i], flow) }
  for i, flow in waiting { toe.add(1 + accepted.size + i, flow) }
  toe
}

// Returns the round's id.
pub fn SampleDrain.report_at(self, taken_at: Moment, flow: Flow, level: Level = 200.00) -> Text {
  @ann.send(Server.reporting.report(sheet_for(taken_at, level, [(@id, flow)])))
}

pub fn SampleDrain.add(self, day: Int, flow: Flow, level: Level = 200.00) {
  _ = @report_at(noon(day), flow, level: level)
}

pub fn SampleDrain.accept(self, days: [Int], flow: Flow, level: Level = 200.00) {
  for day in days {
    @add(day, flow, level: level)
    @judge(day, :normal)
  }
}

pub fn SampleDrain.judge(self, day: Int, verdict: Verdict) { give(@eve, verdict, [@on(day).facts]) }

pub fn SampleDrain.readings(self) -> List<Assessed> {
  @ann.send(Server.drain_record.one(@id)).readings
}

pub fn SampleDrain.on(self, day: Int) -> Assessed {
  @readings().first_where(it => it.facts.taken_at == noon(day)) else panic("it was read that day")
}

// Returns the round's id.
pub fn SampleDrain.round_on(self, day: Int) -> Text { @on(day).facts.round_id }

pub fn SampleDrain.days_read(self) -> List<Int> {
  @readings().map(it => time.date(it.facts.taken_at).day)
}

pub fn SampleDrain.standing(self, day: Int) -> Text {
  reading = @on(day)
  band = reading.band else return "no comparison"
  "{reading.facts.standing.name} {band.low} to {band.high}"
}

pub fn setting(
  first_day: Date,
  last_day: Date? = none,
  reason: Str = "Sound",
  zone: Str = "UTC",
) -> Request {
  :set(Choice { first_day, last_day, reason }, zone)
}

// Changes a drain's baselines, as they are now, and agrees to clear any alarms.
pub fn request_as(user: TestClient, drain_id: Str, request: Request) {
  seen = Seen.of(user.send(Server.baselines.record(drain_id)).revision)
  told = user.send(Server.baselines.alarms_cleared(drain_id, request))
  user.send(Server.baselines.change(seen, request, told))
}

pub fn SampleDrain.set(self, first: Int, last: Int? = none) {
  request_as(@eve, @id, setting(january(first), last_day: last.map(january)))
}

// The baseline is from the 1st to the 3rd, and the flow has crept up since.
pub fn creeping_toe() -> SampleDrain {
  toe = new_toe()
  toe.accept([1, 2, 3], 5.00)
  toe.set(1, last: 3)
  toe.accept([4], 5.20)
  toe.accept([5], 5.40)
  toe.add(6, 5.60)
  toe
}

// The baseline is from the 1st to the 5th, and has only two readings with the lake high.
pub fn half_covered_toe() -> SampleDrain {
  toe = new_toe()
  toe.set(1, last: 5)
  toe.accept([1, 2, 3], 4.00)
  toe.accept([4, 5], 10.00, level: 205.00)
  toe.accept([6, 7], 12.00, level: 205.00)
  toe.add(8, 12.50, level: 205.00)
  toe
}

// The 4th and the 9th are waiting. The 4th would be the third reading before the 7th that's near
// enough to the 9th's level.
pub fn nearly_covered_toe(flow_on_first: Flow = 4.00) -> SampleDrain {
  toe = new_toe()
  toe.accept([1], flow_on_first)
  toe.accept([2], 4.00)
  toe.accept([3], 4.00, level: 200.80)
  toe.add(4, 4.00, level: 200.40)
  toe.accept([7, 8], 6.00)
  toe.add(9, 6.00)
  toe
}
