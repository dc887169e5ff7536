// Scenes in which readings are accepted under a baseline.
import test_tabs { BrowserTab, css }
import server/scenarios { wait }
import ../share/units { Flow }
import ./main { play }
import ./on_screen { question, tick, tick_and_accept }
import ./review_queue { waiting_count }
import ./sample_drain { SampleDrain, creeping_toe, half_covered_toe, january, new_toe, request_as }

with scenarios, test_tabs

// The 4th and the 9th are waiting. The 4th would be the third reading before the 7th that's near
// enough to the 9th's level.
fn nearly_covered_toe(flow_on_first: Flow = 4.00) -> SampleDrain {
  toe = new_toe()
  toe.accept([1], flow_on_first)
  toe.accept([2], 4.00)
  toe.accept([3], 4.00, level: 200.80)
  toe.add(4, 4.00, level: 200.40)
  toe.accept([7, 8], 6.00)
  toe.add(9, 6.00)
  toe
}

test "two routine readings are asked about if one would put the other outside its band" {
  play(() => {
    toe = nearly_covered_toe()
    toe.set(1, last: 6)
    expect toe.standing(9) == "within 3.60 to 6.60"
    tab = toe.eve.open_tab("/review")
    button = each("Accept 2 routine readings", "Accept selected")
    tick(tab, :all)
    tab.click(button)
    expect question(tab).starts_with(
      "Outside the band that the others would make: Toe, Jan 9, 2026: 6.00 L/min at 200.00 m."
    )
    tab.click("Cancel")
    expect waiting_count(toe.eve) == 2
    tab.click(button)
    tab.click("Accept anyway")
    expect waiting_count(toe.eve) == 0 and toe.standing(9) == "above 3.60 to 4.40"
  })
}

test "two routine readings are asked about if one would make the other marked" {
  play(() => {
    toe = nearly_covered_toe(flow_on_first: 6.00)
    toe.set(1, last: 6)
    tab = toe.eve.open_tab("/review")
    tab.click("Accept 2 routine readings")
    expect question(tab).contains(
      "Toe, Jan 9, 2026: 6.00 L/min at 200.00 m, would hang on 6.00 L/min on Jan 1, 2026."
    )
  })
}

test "a batch isn't accepted unasked because it was chosen before the baseline was set" {
  play(() => {
    toe = nearly_covered_toe()
    tab = toe.eve.open_tab("/review")
    if each(true, false) {
      tick(tab, :all)
      toe.set(1, last: 6)
      wait(15s)
      tab.click("Accept selected")
    } else {
      tab.set_network(:late_request(20s))
      tab.click("Accept 2 routine readings")
      toe.set(1, last: 6)
      wait(1m)
    }

    expect tab.has_text(css("body"), "changed since") and waiting_count(toe.eve) == 2
  })
}

test "a reading that becomes routine while the question is open isn't accepted with the rest" {
  play(() => {
    toe = nearly_covered_toe()
    toe.set(1, last: 6)
    tab = toe.eve.open_tab("/review")
    tab.click("Accept 2 routine readings")
    toe.add(10, 6.00)
    wait(15s)
    tab.click("Accept anyway")
    expect toe.on(10).verdict is none
    expect tab.has_text(css("body"), "changed since") and waiting_count(toe.eve) == 3
  })
}

test "the question about one reading says that the band won't widen just if it's covered" {
  play(() => {
    toe = half_covered_toe()
    toe.add(9, 20.00, level: 205.00)
    toe.add(10, 20.00)
    tab = toe.eve.open_tab("/drains/{toe.id}")
    tab.click("Accept as normal")
    expect question(tab)
      == "It's outside its band, or its water was cloudy. Its baseline covers it, so accepting it won't widen the band at its level."
    tab.click("Cancel")
    tab.click("Earlier reading")
    tab.click("Accept as normal")
    expect question(tab).ends_with("Later flows like it may then count as normal.")
  })
}

test "that answer doesn't stand if the baseline is withdrawn while the question is open" {
  play(() => {
    toe = creeping_toe()
    toe.add(7, 9.00)
    tab = toe.eve.open_tab("/drains/{toe.id}")
    tab.click("Accept as normal")
    request_as(toe.eve, toe.id, :withdraw(january(1)))
    tab.click("Accept anyway")
    expect toe.standing(7) == "above 4.50 to 5.94" and toe.on(7).verdict is none
  })
}

data Pick { is_heavy: Bool, is_accepted: Bool }
type Picks = List<Pick> where it.size <= 3

fn is_doubtful(toe: SampleDrain, day: Int) -> Bool {
  reading = toe.on(day)
  reading.comparison.standing.is_outside() or reading.facts.is_hanging
}

// The baseline is from the 1st to the 9th. It starts with two accepted readings, and two follow it.
test "an engineer is asked just if a reading is outside its band or marked, before or afterward" (
  during: Picks,
  after: Picks,
) {
  set_time_limit(5m)
  play(() => {
    toe = new_toe()
    toe.set(1, last: 9)
    toe.accept([1, 2], 4.00)
    toe.accept([10, 11], 6.00)
    var batch: List<Int> = [9, 20]
    toe.add(9, 4.00)
    toe.add(20, 4.00)
    for (first_day, picks) in [(3, during), (12, after)] {
      for i, pick in picks {
        toe.add(first_day + i, if pick.is_heavy { 6.00 } else { 4.00 })
        if pick.is_accepted { toe.judge(first_day + i, :normal) } else { batch.push(first_day + i) }
      }
    }

    was_doubtful = batch.any(day => is_doubtful(toe, day))
    tab = toe.eve.open_tab("/review")
    tick_and_accept(tab, :all)
    was_asked = tab.is_visible("Accept anyway")
    if was_asked { tab.click("Accept anyway") }
    expect waiting_count(toe.eve) == 0
    expect was_asked == (was_doubtful or batch.any(day => is_doubtful(toe, day)))
  })
}
