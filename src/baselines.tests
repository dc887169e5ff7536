import tasks
import server/scenarios { TestClient, kill, start, wait }
import ./drains { add_drain }
import ./main { play }
import ./people { invited }
import ./sample_drain { SampleDrain, creeping_toe, january, new_toe, request_as, setting }
import ../share/terms

with scenarios

fn day(text: Str) -> Date { Date.parse(text) else panic("that's a day") }

fn moment(text: Str) -> Moment { time.parse(text) else panic("that's a time") }

fn SampleDrain.record(self) -> Record { @ann.send(Server.baselines.record(@id)) }

fn SampleDrain.newest(self) -> Baseline { @record().entries[0].baseline }

fn SampleDrain.fates(self) -> List<Text> {
  @record().entries.map(entry => {
    fate = match entry.fate {
      :in_force => "in force"
      :replaced(it) => "replaced by {it.engineer} on {time.date(it.at)}"
      :withdrawn(it) => "withdrawn by {it.engineer} on {time.date(it.at)}"
    }

    "{entry.baseline.first_day}, set by {entry.set_by.engineer} on {time.date(entry.set_by.at)}, {fate}"
  })
}

test "the record has who set, replaced and withdrew each baseline, and outlasts a restart" {
  play(() => {
    (toe, bo) = (new_toe(), invited("bo", :engineer).0)
    toe.set(1, last: 31)
    toe.set(10)
    wait(24h)
    request_as(bo, toe.id, :withdraw(january(10)))
    request_as(bo, toe.id, setting(january(1), last_day: january(3)))
    toe.set(10)
    kill()
    start([])
    expect toe.fates() == [
      "2026-01-10, set by Engineer on 2027-03-02, in force",
      "2026-01-01, set by bo on 2027-03-02, in force",
      "2026-01-10, set by Engineer on 2027-03-01, withdrawn by bo on 2027-03-02",
      "2026-01-01, set by Engineer on 2027-03-01, replaced by bo on 2027-03-02",
    ]
    expect toe.ann.send(Server.baselines.record(add_drain(toe.eve, "Weir"))).entries.is_empty()
  })
}

test "a baseline that has been withdrawn doesn't bring back the one that it replaced" {
  play(() => {
    toe = new_toe()
    toe.set(1)
    toe.set(1, last: 3)
    request_as(toe.eve, toe.id, :withdraw(january(1)))
    expect toe.record().entries.all(it => it.fate is not :in_force)
    expect request_as(toe.eve, toe.id, :withdraw(january(1))) fails e and e.kind is :not_found
  })
}

test "an attendant can't set a baseline or withdraw one" {
  play(() => {
    toe = new_toe()
    toe.set(1)
    before = toe.record()
    request = each(setting(january(2)), :withdraw(january(1)))
    expect toe.ann.send(Server.baselines.change(Seen.of(before.revision), request, 0)) fails e
      and e.kind is :forbidden
    expect toe.record() == before
  })
}

// A scene starts on the 1st of March at 09:00 UTC, when it's still February in Hawaii.
test "a blank reason, a first day of tomorrow and a last day before the first are refused" {
  play(() => {
    toe = new_toe()
    for (request, message) in [
      (setting(january(1), reason: ""), "Give a reason."),
      (setting(january(1), reason: " \n\u{a0}\u{200b}"), "Give a reason."),
      (setting(day("2027-03-02")), "The first day can't be in the future."),
      (
        setting(day("2027-03-01"), zone: "Pacific/Honolulu"),
        "The first day can't be in the future.",
      ),
      (setting(january(2), last_day: january(1)), "The last day can't be before the first."),
      (
        setting(january(1), zone: "Nowhere"),
        "Your device's time zone isn't one that this server knows.",
      ),
    ] {
      expect toe.eve.send(
        Server.baselines.change(Seen.of(toe.record().revision), request, 0)
      ) fails e and e.message == message
    }

    expect toe.record().entries.is_empty()
  })
}

test "a baseline may be one day long, run from today to next year, or span the whole calendar" {
  play(() => {
    toe = new_toe()
    for (first, last) in [
      ("2026-01-01", "2026-01-01"), ("2027-03-01", "2028-03-01"), ("0000-01-01", "9999-12-31"),
      ("0001-01-01", "9999-12-30"),
    ] {
      for zone in ["Asia/Tokyo", "America/Denver"] {
        request_as(toe.eve, toe.id, setting(day(first), last_day: day(last), zone: zone))
        expect (toe.newest().first_day, toe.newest().last_day) == (day(first), day(last))
      }
    }
  })
}

test "its days run from midnight to midnight, even if the clocks change between them" {
  play(() => {
    toe = new_toe()
    request_as(
      toe.eve,
      toe.id,
      setting(day("2026-03-08"), last_day: day("2026-03-08"), zone: "America/Denver"),
    )
    expect toe.newest().starts_at == moment("2026-03-08T07:00:00Z")
    expect toe.newest().ends_at == moment("2026-03-09T06:00:00Z")
  })
}

test "a baseline that's given a last day from another time zone still starts when it did" {
  play(() => {
    toe = new_toe()
    toe.set(2)
    from_tokyo = setting(january(2), last_day: january(3), zone: "Asia/Tokyo")
    request_as(toe.eve, toe.id, from_tokyo)
    expect toe.newest().starts_at == moment("2026-01-02T00:00:00Z")
    expect toe.newest().ends_at == moment("2026-01-03T15:00:00Z")
    request_as(toe.eve, toe.id, from_tokyo)
    expect toe.newest().starts_at == moment("2026-01-01T15:00:00Z")
  })
}

test "a change is refused if the baselines have changed since, even if they've changed back" {
  play(() => {
    toe = new_toe()
    toe.set(1)
    seen = Seen.of(toe.record().revision)
    toe.set(5)
    if each(true, false) { request_as(toe.eve, toe.id, :withdraw(january(5))) }
    before = toe.record()
    expect toe.eve.send(
      Server.baselines.change(seen, each(setting(january(2)), :withdraw(january(1))), 0)
    ) fails e and e.code == "changed_elsewhere"
    expect toe.record() == before
  })
}

test "of two engineers who change the baselines at the same time, one is refused" {
  play(() => {
    toe = new_toe()
    engineers: List<TestClient> = [copy toe.eve, invited("bo", :engineer).0]
    seen = Seen.of(toe.record().revision)
    statuses = simulate(only: [], () => tasks.map_index(2, i => {
      engineers[i].post_call(Server.baselines.change(seen, setting(january(i + 1)), 0)).status()
    }))

    expect statuses.count(status => status == 200) == 1
    expect toe.record().entries.map(it => it.baseline.first_day)
      == [january(if statuses[0] == 200 { 1 } else { 2 })]
  })
}

fn SampleDrain.cleared_by(self, request: Request) -> Int {
  @eve.send(Server.baselines.alarms_cleared(@id, request))
}

test "alarms that a change would clear are counted whatever their verdict, unless it's faulty" {
  play(() => {
    toe = creeping_toe()
    for (day, verdict) in [(7, terms.Verdict.concern), (8, :faulty), (9, :normal)] {
      toe.add(day, 5.60)
      toe.judge(day, verdict)
    }

    toe.add(10, 9.00)
    expect toe.cleared_by(
      each(:withdraw(january(1)), setting(january(1)), setting(january(1), last_day: january(4)))
    ) == 3
    expect toe.cleared_by(setting(january(10))) == 1
    expect toe.cleared_by(setting(january(11))) == 0
  })
}

test "a change is refused unless the engineer was told of just the alarms that it clears" {
  play(() => {
    toe = creeping_toe()
    (before, request) = (toe.record(), Request.withdraw(january(1)))
    expect toe.eve.send(
      Server.baselines.change(Seen.of(before.revision), request, each(0, 2))
    ) fails e and e.code == "changed_elsewhere"
    expect toe.record() == before
    toe.eve.send(Server.baselines.change(Seen.of(before.revision), request, 1))
    expect toe.standing(6) == "within 4.50 to 5.94"
  })
}
