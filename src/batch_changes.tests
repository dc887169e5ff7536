// Scenes in which something changes between an engineer's choosing a batch and its being saved.
import calls { Seen }
import tasks
import test_tabs { css }
import server/scenarios { wait }
import ../share/terms { Verdict }
import ../share/units { Flow }
import ./dam { set_tolerance }
import ./drain_record
import ./drains { add_drain }
import ./main { play }
import ./on_screen { question, tick, tick_and_accept }
import ./people { invited }
import ./reporting { amend, report_on }
import ./review_queue { waiting_count, waiting_drains }
import ./reviewing { give }
import ./rounds
import ./sample_dam { SampleDam, facts_in, sample_dam }
import ./sample_drain { SampleDrain, nearly_covered_toe, new_toe, noon }

with scenarios, test_tabs

// The 11th to the 14th are waiting, and the 12th is cloudy if `is_cloudy`.
fn four_waiting(first_flow: Flow, is_cloudy: Bool = true) -> SampleDrain {
  toe = new_toe()
  toe.add(11, first_flow)
  _ = amend(toe.ann, toe.report_at(noon(12), 4.00), it => it.entries[0].is_cloudy = is_cloudy)
  toe.add(13, 4.00)
  toe.add(14, 40.00)
  toe
}

const last_three: List<Int> = [12, 13, 14]

const only_cloudy =
  "Outside their band or cloudy: 1. Later flows like those may then count as normal."

test "a batch is refused if a verdict during its question would leave one outside or marked" {
  play(() => {
    (first_flow, warning) = each(
      (Flow(4.00), "the others would make: Toe, Jan 14, 2026: 40.00 L/min at 200.00 m."),
      (Flow(40.00), "40.00 L/min at 200.00 m, would hang on 40.00 L/min on Jan 11, 2026."),
    )

    toe = four_waiting(first_flow)
    tab = toe.eve.open_tab("/review")
    tick_and_accept(tab, :on_days(last_three))
    expect question(tab) == only_cloudy
    give(invited("bo", :engineer).0, :normal, [toe.on(11).facts])
    wait(each(0s, 15s))
    tab.click("Accept anyway")
    expect last_three.all(day => toe.on(day).verdict is none)
    expect tab.has_text(css("body"), "changed since")

    tick_and_accept(tab, :on_days(last_three))
    expect question(tab).contains(warning)
    tab.click("Accept anyway")
    expect last_three.all(day => toe.on(day).verdict == :normal)
  })
}

test "a batch that there was nothing to ask about is refused if that changes on its way" {
  play(() => {
    toe = four_waiting(each(4.00, 40.00), is_cloudy: false)
    tab = toe.eve.open_tab("/review")
    tab.set_network(:late_request(20s))
    tick_and_accept(tab, :on_days(last_three))
    toe.judge(11, :normal)
    wait(1m)
    expect last_three.all(day => toe.on(day).verdict is none)
    expect tab.has_text(css("body"), "changed since")
  })
}

test "a verdict at another drain doesn't stop a batch" {
  play(() => {
    toe = four_waiting(40.00)
    elsewhere = report_on(toe.ann, 1, 200.00, [(add_drain(toe.eve, "Weir"), 4.00)])
    tab = toe.eve.open_tab("/review")
    tick_and_accept(tab, :on_days(last_three))
    bo = invited("bo", :engineer).0
    give(bo, :normal, facts_in(bo, elsewhere))
    wait(15s)
    tab.click("Accept anyway")
    expect last_three.all(day => toe.on(day).verdict == :normal)
  })
}

test "when a batch races the verdict that would put one of it outside, it's saved first or not at all" {
  play(() => simulate(only: [], () => {
    toe = four_waiting(4.00)
    bo = invited("bo", :engineer).0
    batches = [last_three, [11]].map(days => Seen.of(days.map(day => toe.on(day).facts)))
    statuses = tasks.map_index(2, i => {
      [toe.eve, bo][i].post_call(Server.reviewing.decide(batches[i], :normal, "")).status()
    })

    expect statuses[1] == 200
    if statuses[0] == 200 {
      expect last_three.all(day => accepted_at(toe, day) <= accepted_at(toe, 11))
    } else {
      expect last_three.all(day => toe.on(day).verdict is none)
    }
  }))
}

fn accepted_at(toe: SampleDrain, day: Int) -> Moment {
  toe.eve.send(Server.drain_record.reviews(toe.round_on(day), toe.id))[0].given_at
}

test "a reading that's corrected after it was ticked isn't accepted until it's ticked again" {
  play(() => {
    dam = sample_dam()
    tab = dam.eve.open_tab("/review")
    tick(tab, :showing("Pipe"))
    _ = amend(dam.ann, dam.latest, it => it.entries[2].flow = 80.00)
    wait(15s)
    tab.click("Accept selected")
    expect tab.has_text(css("body"), "changed since") and waiting_drains(tab).size == 3
    tick_and_accept(tab, :showing("Pipe"))
    expect waiting_drains(tab) == ["Toe", "Weir"]
  })
}

test "a reading that has left its band isn't accepted on the strength of how it stood before" {
  play(() => {
    dam = sample_dam()
    tab = dam.eve.open_tab("/review")
    if each(true, false) {
      tick(tab, :showing("Weir"))
      narrow_weirs_band(dam)
      wait(15s)
      tab.click("Accept selected")
    } else {
      tab.set_network(:late_request(20s))
      tab.click("Accept 1 routine reading")
      narrow_weirs_band(dam)
      wait(1m)
    }

    weir = copy dam.ann.send(Server.rounds.one(dam.latest)).readings[1]
    expect weir.facts.standing is :above and weir.verdict is none
    expect tab.has_text(css("body"), "changed since")
  })
}

// Its two highest flows are replaced by 2.00, which leaves the latest reading above the band.
fn narrow_weirs_band(dam: SampleDam) {
  for i in [1, 2] {
    dam.judge(report_on(dam.ann, 5 + i, 200.00, [(dam.weir, 2.00)]), dam.weir, :normal)
    dam.judge(dam.rounds[i], dam.weir, :faulty)
  }
}

test "a batch isn't accepted unasked because it was chosen before the baseline was set" {
  play(() => {
    toe = nearly_covered_toe()
    tab = toe.eve.open_tab("/review")
    if each(true, false) {
      tick(tab, :all)
      toe.set(1, last: 6)
      wait(15s)
      tab.click("Accept selected")
    } else {
      tab.set_network(:late_request(20s))
      tab.click("Accept 2 routine readings")
      toe.set(1, last: 6)
      wait(1m)
    }

    expect tab.has_text(css("body"), "changed since") and waiting_count(toe.eve) == 2
  })
}

test "a reading that becomes routine while the question is open isn't accepted with the rest" {
  play(() => {
    toe = nearly_covered_toe()
    toe.set(1, last: 6)
    tab = toe.eve.open_tab("/review")
    tab.click("Accept 2 routine readings")
    toe.add(10, 6.00)
    wait(15s)
    tab.click("Accept anyway")
    expect toe.on(10).verdict is none
    expect tab.has_text(css("body"), "changed since") and waiting_count(toe.eve) == 3
  })
}

table Trickle | flow: Flow {
  usual       | 4.00
  near        | 4.30
  heavy       | 40.00
}

// Two readings from before the batch, on the 8th and the 9th.
data Earlier { trickle: Trickle, is_accepted: Bool }
type EarlierDay = Int where 8 <= it <= 9
type Batch = List<Trickle> where 2 <= it.size <= 4

type Change =
  | judge(EarlierDay, Verdict)
  | accept_waiting
  | add_accepted(Trickle)
  | drop_margin
  | set_baseline(EarlierDay, has_last_day: Bool)

type Changes = List<Change> where it.size <= 2

fn make(toe: SampleDrain, change: Change, spare_day: Int) {
  match change {
    :judge(day, verdict) => toe.judge(day, verdict)
    :accept_waiting => for day in [8, 9] {
      if toe.on(day).verdict is none { toe.judge(day, :normal) }
    }
    :add_accepted(trickle) => toe.accept([spare_day], trickle.flow)
    :drop_margin => set_tolerance(toe.eve, 0.50, 0)
    :set_baseline(first, has_last_day) => toe.set(first, last: if has_last_day { 12 } else { none })
  }
}

// The batch begins on the 11th, and the changes are made while its verdict is on the way.
test "whatever changes meanwhile, a batch leaves none outside or marked that wasn't asked about" (
  earlier: (Earlier, Earlier),
  batch: Batch,
  changes: Changes,
) {
  set_time_limit(5m)
  play(() => {
    toe = new_toe()
    for (day, it) in [(8, earlier.0), (9, earlier.1)] {
      toe.add(day, it.trickle.flow)
      if it.is_accepted { toe.judge(day, :normal) }
    }

    days = List.filled_by(batch.size, i => 11 + i)
    for i, trickle in batch { toe.add(days[i], trickle.flow) }
    tab = toe.eve.open_tab("/review")
    tab.set_network(:late_request(3s))
    tick_and_accept(tab, :on_days(days))
    asked = question(tab)
    if not asked.is_empty() { tab.click("Accept anyway") }
    for i, change in changes { make(toe, change, 1 + i) }
    wait(5s)

    if days.all(day => toe.on(day).verdict is none) {
      expect not changes.is_empty() and tab.has_text(css("body"), "changed since")
      return
    }

    (outliers, hanging) = asked.cut_text("Hanging on one reading afterward")
    for day in days {
      (reading, name) = (toe.on(day), "Toe, Jan {day}, 2026:")
      expect reading.verdict == :normal
      if reading.facts.standing.is_outside() { expect outliers.contains(name) }
      if reading.facts.is_hanging { expect (hanging else "").contains(name) }
    }
  })
}
