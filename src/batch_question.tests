// What an engineer is asked before a batch is accepted. batch_changes.tests has what happens if
// something changes meanwhile.
import test_tabs { css }
import server/scenarios
import ../share/units { Flow, Level }
import ./drain_record
import ./logbook { choose_file }
import ./main { play }
import ./on_screen { question, tick, tick_and_accept }
import ./reporting { report_on }
import ./review_queue { waiting_count, waiting_drains }
import ./sample_dam { sample_dam }
import ./sample_drain { SampleDrain, nearly_covered_toe, new_toe, toe_with }

with scenarios, test_tabs

test "an engineer accepts the readings that they tick, and is asked if one is outside its band" {
  play(() => {
    tab = sample_dam().eve.open_tab("/review")
    expect tab.is_disabled("Accept selected")
    tick_and_accept(tab, :showing("Pipe"))
    expect waiting_drains(tab) == ["Toe", "Weir"]
    tick(tab, :showing("Toe"))
    tick_and_accept(tab, :showing("Weir"))
    expect tab.has_text(css("dialog"), "Outside their band or cloudy: 1.")
    tab.click("Accept anyway")
    expect tab.is_visible("Nothing is waiting for review.") and tab.count(css("nav .count")) == 0
  })
}

test "an engineer is asked about a reading that's outside the band which the rest of a batch make" {
  play(() => {
    dam = sample_dam()
    dam.judge(dam.latest, dam.toe, :faulty)
    for day in 11..14 { _ = report_on(dam.ann, day, 220.00, [(dam.toe, 4.00)]) }
    _ = report_on(dam.ann, 14, 220.00, [(dam.toe, 40.00)])
    tab = dam.eve.open_tab("/review")
    tick_and_accept(tab, :all)
    expect waiting_count(dam.eve) == 6
    expect tab.has_text(css("dialog"), "Toe, Feb 14, 2027: 40.00 L/min at 220.00 m")
    tab.click("Accept anyway")
    expect tab.is_visible("Nothing is waiting for review.")
  })
}

test "the question names the reading that's furthest out first, and counts those past five" {
  play(() => {
    dam = sample_dam()
    flows: List<Flow> = [1.00, 1.00, 1.20, 1.40, 1.60, 1.80, 2.00, 20.00]
    for i, flow in flows { _ = report_on(dam.ann, 11 + i, 210.00, [(dam.pipe, flow)]) }
    tab = dam.eve.open_tab("/review")
    tick_and_accept(tab, :all)
    expect tab.has_text(
      css("dialog"),
      "cloudy: 1. Outside the band that the others would make: Pipe, Feb 18, 2027: 20.00 L/min",
    )
    expect tab.has_text(css("dialog"), "; and 1 more.")
  })
}

test "the question about a logbook names a reading that would hang on another, and that other" {
  play(() => {
    toe = new_toe()
    tab = toe.eve.open_tab("/setup")
    rows = List.filled_by(5, i => "2026-01-0{i + 1},200,{[4, 40, 4, 4, 12][i]}")
    choose_file(tab, "Date,Level,Toe\n{rows.join("\n")}")
    tab.click("Copy them in")
    tick_and_accept(tab, :all)
    expect question(tab)
      == "Hanging on one reading afterward: 1. Toe, Jan 5, 2026: 12.00 L/min at 200.00 m, would hang on 40.00 L/min on Jan 2, 2026. Later flows like those may then count as normal."
    tab.click("Cancel")
    expect waiting_count(toe.eve) == 5
  })
}

test "every reading that would hang on another is named, after those that would be outside" {
  play(() => {
    creeping: List<Flow> = [5.00, 5.00, 5.00, 5.45, 5.94, 6.47, 7.05, 7.68, 8.37, 9.12]
    tab = toe_with([], waiting: creeping + [20.00]).eve.open_tab("/review")
    tick_and_accept(tab, :all)
    expect question(tab).starts_with(
      "Outside the band that the others would make: Toe, Jan 11, 2026: 20.00 L/min at 200.00 m. Hanging on one reading afterward: 6. Toe, Jan 5, 2026: 5.94 L/min at 200.00 m, would hang on 5.45 L/min on Jan 4, 2026."
    )
    expect question(tab).split_text("would hang on").list().size == 7
  })
}

test "a batch's question covers a reading that's marked now, and one that's outside its band now" {
  play(() => {
    tab = toe_with([4.00, 40.00, 4.00], waiting: [12.00, 13.00, 50.00, 51.00]).eve
      .open_tab("/review")
    tick_and_accept(tab, :all)
    expect question(tab)
      == [
        "Outside their band or cloudy: 2. Hanging on one reading now: 2.",
        "Hanging on one reading afterward: 2.",
        "Toe, Jan 4, 2026: 12.00 L/min at 200.00 m, would hang on 40.00 L/min on Jan 2, 2026.",
        "Toe, Jan 7, 2026: 51.00 L/min at 200.00 m, would hang on 50.00 L/min on Jan 6, 2026.",
        "Later flows like those may then count as normal.",
      ].join(" ")
  })
}

test "two routine readings are asked about if one would put the other outside its band" {
  play(() => {
    toe = nearly_covered_toe()
    toe.set(1, last: 6)
    expect toe.standing(9) == "within 3.60 to 6.60"
    tab = toe.eve.open_tab("/review")
    button = each("Accept 2 routine readings", "Accept selected")
    tick(tab, :all)
    tab.click(button)
    expect question(tab).starts_with(
      "Outside the band that the others would make: Toe, Jan 9, 2026: 6.00 L/min at 200.00 m."
    )
    tab.click("Cancel")
    expect waiting_count(toe.eve) == 2
    tab.click(button)
    tab.click("Accept anyway")
    expect waiting_count(toe.eve) == 0 and toe.standing(9) == "above 3.60 to 4.40"
  })
}

test "two routine readings are asked about if one would make the other marked" {
  play(() => {
    toe = nearly_covered_toe(flow_on_first: 6.00)
    toe.set(1, last: 6)
    tab = toe.eve.open_tab("/review")
    tab.click("Accept 2 routine readings")
    expect question(tab).contains(
      "Toe, Jan 9, 2026: 6.00 L/min at 200.00 m, would hang on 6.00 L/min on Jan 1, 2026."
    )
  })
}

test "a batch's question leaves out a later reading that's already accepted" {
  play(() => {
    toe = new_toe()
    for day in [11, 12, 13] { toe.add(day, 4.00) }
    toe.accept([14], 40.00)
    tab = toe.eve.open_tab("/review")
    tick_and_accept(tab, :on_days([11, 12, 13]))
    expect question(tab) == "" and toe.readings().all(it => it.verdict == :normal)
    expect toe.standing(14) == "above 3.60 to 4.40"
  })
}

data PipeDay { is_high_lake: Bool, is_heavy: Bool, is_left_waiting: Bool }
type PipeDays = List<PipeDay> where it.size <= 6

// The pipe has one accepted reading already, of 1.00 with the lake at 210 m.
test "an engineer is asked just if something that they accept ends up outside its band or marked" (
  picks: PipeDays,
) {
  set_time_limit(3m)
  play(() => {
    dam = sample_dam()
    all_picks =
      [PipeDay { is_high_lake: true, is_heavy: false, is_left_waiting: false }].repeat(2) + picks
    for i, pick in all_picks {
      level: Level = if pick.is_high_lake { 210.00 } else { 205.00 }
      _ = report_on(dam.ann, 11 + i, level, [(dam.pipe, if pick.is_heavy { 9.00 } else { 1.00 })])
    }

    tab = dam.eve.open_tab("/review")
    for i, pick in all_picks {
      if not pick.is_left_waiting { tick(tab, :showing("Feb {11 + i}, 2027, 8:00 AM")) }
    }

    tab.click("Accept selected")
    was_asked = tab.is_visible("Accept anyway")
    if was_asked { tab.click("Accept anyway") }
    accepted =
      dam.ann.send(Server.drain_record.one(dam.pipe)).readings.filter(it => it.verdict == :normal)
    expect accepted.size == 1 + all_picks.count(it => not it.is_left_waiting)
    expect was_asked == accepted.any(it => it.facts.standing.is_outside() or it.facts.is_hanging)
  })
}

// Written from NOTES.md, with none of the app's code. The flows are in hundredths.
fn is_beyond(flow: Int, others: [Int]) -> Bool {
  others.all(other => flow * 100 > other * 110) or others.all(other => flow * 100 < other * 90)
}

// Whether it's outside its band, or would be beyond the rest with any one of its peers left out.
fn is_doubtful(flow: Int, peers: [Int]) -> Bool {
  peers.size >= 3
    and List.filled_by(peers.size, i => i).any(i => is_beyond(flow, peers[..i] + peers[i + 1..]))
}

table Trickle | flow: Flow {
  usual       | 4.00
  edge        | 4.40
  over        | 4.41
  slight      | 0.40
  heavy       | 40.00
}

type Fate = accepted_already | in_the_batch | left_waiting
data Day { trickle: Trickle, fate: Fate }
type Days = List<Day> where 2 <= it.size <= 5

// The batch is ticked, or else it's whatever Review offers as routine.
test "an engineer is asked just if a reading isn't held in its band by two, now or afterward" (
  first_fate: Fate,
  drawn: Days,
  is_ticked: Bool,
) {
  set_time_limit(5m)
  play(() => {
    days = List.filled(2, Day { trickle: :usual, fate: first_fate }) + drawn
    toe = new_toe()
    for i, day in days {
      toe.add(1 + i, day.trickle.flow)
      if day.fate is :accepted_already { toe.judge(1 + i, :normal) }
    }

    (positions, flows) = (List.filled_by(days.size, i => i), days.map(it => it.trickle.flow.units))
    before = positions.filter(i => days[i].fate is :accepted_already)
    batch = positions.filter(i => if is_ticked {
      days[i].fate is :in_the_batch
    } else {
      peers = before.filter(j => j < i).map(j => flows[j])
      not before.has(i) and peers.size >= 3 and not is_doubtful(flows[i], peers)
    })

    tab = toe.eve.open_tab("/review")
    if batch.is_empty() {
      expect is_ticked or tab.count(css("header button.primary")) == 0
      return
    }

    if is_ticked {
      tick_and_accept(tab, :on_days(batch.map(i => 1 + i)))
    } else {
      tab.click("Accept {batch.size.with_noun("routine reading", "routine readings")}")
    }

    should_ask = [before, before + batch].any(accepted => {
      batch.any(i => is_doubtful(flows[i], accepted.filter(j => j < i).map(j => flows[j])))
    })

    expect tab.is_visible("Accept anyway") == should_ask
    expect waiting_count(toe.eve)
      == days.size - before.size - (if should_ask { 0 } else { batch.size })
  })
}

data ToeDay { is_heavy: Bool, is_accepted: Bool }
type ToeDays = List<ToeDay> where it.size <= 3

fn is_outside_or_marked(toe: SampleDrain, day: Int) -> Bool {
  reading = toe.on(day)
  reading.facts.standing.is_outside() or reading.facts.is_hanging
}

// The baseline is from the 1st to the 9th. It starts with two accepted readings, and two follow it.
test "an engineer is asked just if a reading is outside its band or marked, before or afterward" (
  during: ToeDays,
  after: ToeDays,
) {
  set_time_limit(5m)
  play(() => {
    toe = new_toe()
    toe.set(1, last: 9)
    toe.accept([1, 2], 4.00)
    toe.accept([10, 11], 6.00)
    var batch: List<Int> = [9, 20]
    toe.add(9, 4.00)
    toe.add(20, 4.00)
    for (first_day, picks) in [(3, during), (12, after)] {
      for i, pick in picks {
        toe.add(first_day + i, if pick.is_heavy { 6.00 } else { 4.00 })
        if pick.is_accepted { toe.judge(first_day + i, :normal) } else { batch.push(first_day + i) }
      }
    }

    was_doubtful = batch.any(day => is_outside_or_marked(toe, day))
    tab = toe.eve.open_tab("/review")
    tick_and_accept(tab, :all)
    was_asked = tab.is_visible("Accept anyway")
    if was_asked { tab.click("Accept anyway") }
    expect waiting_count(toe.eve) == 0
    expect was_asked == (was_doubtful or batch.any(day => is_outside_or_marked(toe, day)))
  })
}
