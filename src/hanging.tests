// Scenes in which a reading is in its band only because of one other.
import test_tabs { BrowserTab, css }
import server/scenarios { TestClient }
import ../share/comparing { Band }
import ../share/units { Flow, Level }
import ./account { engineer }
import ./dam { set_tolerance }
import ./drain_record
import ./drains { add_drain }
import ./history { Assessed }
import ./main { play }
import ./people { attendant }
import ./reporting { february, report_on }
import ./review_queue
import ./reviewing { give }
import ./sample_dam { facts_in }

with scenarios, test_tabs

// A new drain, which Ann reads each day from the 1st of February. `rounds` has their ids.
data Toe { eve: TestClient, ann: TestClient, id: Text, rounds: List<Text> = [] }

fn toe_with(accepted: [Flow], waiting: [Flow] = []) -> Toe {
  (eve, ann) = (engineer(), attendant("ann"))
  var toe = Toe { eve, ann, id: add_drain(eve, "Toe") }
  for flow in accepted { toe.add_accepted(flow) }
  for flow in waiting { toe.add(flow) }
  toe
}

fn Toe.add(edit self, flow: Flow, level: Level = 200.00) {
  @rounds.push(report_on(@ann, @rounds.size + 1, level, [(@id, flow)]))
}

fn Toe.add_accepted(edit self, flow: Flow, level: Level = 200.00) {
  @add(flow, level: level)
  give(@eve, :normal, facts_in(@eve, @rounds[@rounds.size - 1]))
}

fn Toe.waiting_count(self) -> Int { @eve.send(Server.review_queue.count()) }

// For each reading that's waiting, the day and the flow of the one that it hangs on.
fn Toe.supports(self) -> List<Text> {
  @eve.send(Server.review_queue.get()).readings.map(reading => {
    support = reading.hangs_on else return "none"
    day = (@rounds.find(support.round_id) else panic("it's one of the drain's")) + 1
    expect support.taken_at == february(day)
    "day {day}: {support.flow}"
  })
}

fn Toe.latest(self) -> Assessed {
  @eve.send(Server.drain_record.one(@id)).readings.last() else panic("it has been read")
}

fn accept_all(tab: BrowserTab) {
  tab.click("Select all rows shown")
  tab.click("Accept selected")
}

test "a flow that has tripled isn't routine because of one slip, and accepting it asks first" {
  play(() => {
    toe = toe_with([4.00, 40.00, 4.00, 4.00], waiting: [12.00])
    tab = toe.eve.open_tab("/review")
    expect not tab.is_visible("Accept 1 routine reading")
    accept_all(tab)
    expect toe.waiting_count() == 1
    tab.click("Accept anyway")
    expect toe.waiting_count() == 0
  })
}

test "a flow hangs on the highest reading from just past the rest's margin, as that's set now" {
  play(() => {
    toe = toe_with([4.00, 40.00, 4.00], waiting: [4.40, 4.41, 44.00, 44.01])
    expect toe.supports() == ["none", "day 2: 40.00", "day 2: 40.00", "none"]
    expect toe.latest().comparison.standing is :above
    set_tolerance(toe.eve, 0.50, 20)
    expect toe.supports() == ["none", "none", "day 2: 40.00", "day 2: 40.00"]
  })
}

test "a flow hangs on the lowest reading in the same way" {
  play(() => {
    toe = toe_with([4.00, 0.40, 4.00], waiting: [3.60, 3.59])
    expect toe.latest().comparison.band == Band { low: 0.36, high: 4.40 }
    expect toe.supports() == ["none", "day 2: 0.40"]
  })
}

test "a reading keeps its mark whatever its own verdict" {
  play(() => {
    toe = toe_with([4.00, 40.00, 4.00], waiting: [12.00])
    give(toe.eve, each(:normal, :concern, :faulty), [toe.latest().facts])
    expect toe.latest().hangs_on?.flow == 40.00
  })
}

test "any verdict is refused if the mark has come or gone, though the standing is the same" {
  play(() => {
    toe = toe_with([4.00, 40.00, 4.00], waiting: [4.41])
    (margin_seen, margin_now) = each((10, 20), (20, 10))
    set_tolerance(toe.eve, 0.50, margin_seen)
    seen = copy toe.latest().facts
    set_tolerance(toe.eve, 0.50, margin_now)
    expect toe.latest().facts.standing == seen.standing
    expect give(toe.eve, each(:normal, :concern, :faulty), [seen]) fails e
      and e.code == "changed_elsewhere"
  })
}

// Written from NOTES.md, with none of the app's code. The flows are in hundredths.
fn is_beyond(flow: Int, others: [Int]) -> Bool {
  others.all(other => flow * 100 > other * 110) or others.all(other => flow * 100 < other * 90)
}

// Whether it's outside its band, or would be beyond the rest with any one of its peers left out.
fn is_doubtful(flow: Int, peers: [Int]) -> Bool {
  peers.size >= 3
    and List.filled_by(peers.size, i => i).any(i => is_beyond(flow, peers[..i] + peers[i + 1..]))
}

table Trickle | flow: Flow {
  usual       | 4.00
  edge        | 4.40
  over        | 4.41
  slight      | 0.40
  heavy       | 40.00
}

type Fate = accepted_already | in_the_batch | left_waiting
data Day { trickle: Trickle, fate: Fate }
type Days = List<Day> where 2 <= it.size <= 5

// The batch is ticked, or else it's whatever Review offers as routine.
test "an engineer is asked just if a reading isn't held in its band by two, now or afterward" (
  first_fate: Fate,
  drawn: Days,
  is_ticked: Bool,
) {
  set_time_limit(5m)
  play(() => {
    days = List.filled(2, Day { trickle: :usual, fate: first_fate }) + drawn
    var toe = toe_with([])
    for day in days {
      flow = day.trickle.flow
      if day.fate is :accepted_already { toe.add_accepted(flow) } else { toe.add(flow) }
    }

    (positions, flows) = (List.filled_by(days.size, i => i), days.map(it => it.trickle.flow.units))
    before = positions.filter(i => days[i].fate is :accepted_already)
    batch = positions.filter(i => if is_ticked {
      days[i].fate is :in_the_batch
    } else {
      peers = before.filter(j => j < i).map(j => flows[j])
      not before.has(i) and peers.size >= 3 and not is_doubtful(flows[i], peers)
    })

    tab = toe.eve.open_tab("/review")
    if batch.is_empty() {
      expect is_ticked or tab.count(css("header button.primary")) == 0
      return
    }

    if is_ticked {
      for i in batch {
        tab.click(test_tabs.in_row("Feb {i + 1}, 2027, 8:00 AM", css("input")))
      }

      tab.click("Accept selected")
    } else {
      tab.click("Accept {batch.size.with_noun("routine reading", "routine readings")}")
    }

    should_ask = [before, before + batch].any(accepted => {
      batch.any(i => is_doubtful(flows[i], accepted.filter(j => j < i).map(j => flows[j])))
    })

    expect tab.is_visible("Accept anyway") == should_ask
    expect toe.waiting_count()
      == days.size - before.size - (if should_ask { 0 } else { batch.size })
  })
}
