// Scenes in which a reading is in its band only because of one other.
import test_tabs { css }
import time
import server/scenarios { wait }
import ../share/comparing { Band }
import ./dam { set_tolerance }
import ./drain_record { place_of }
import ./drains { add_drain }
import ./main { play }
import ./on_screen { question, table_rows, tick, tick_and_accept }
import ./people { invited }
import ./reporting { amend, report_on }
import ./review_queue { waiting_count }
import ./reviewing { give }
import ./sample_dam { facts_in }
import ./sample_drain { SampleDrain, noon, toe_with }

with scenarios, test_tabs

// For each reading that's waiting, the day and the flow of the one that it hangs on.
fn SampleDrain.supports(self) -> List<Text> {
  @eve.send(Server.review_queue.get()).readings.map(reading => {
    support = reading.hangs_on else return "none"
    day = time.date(support.taken_at).day
    expect (support.round_id, support.taken_at) == (@round_on(day), noon(day))
    "day {day}: {support.flow}"
  })
}

test "a flow that has tripled isn't routine because of one slip, and accepting it asks first" {
  play(() => {
    toe = toe_with([4.00, 40.00, 4.00, 4.00], waiting: [12.00])
    tab = toe.eve.open_tab("/review")
    expect not tab.is_visible("Accept 1 routine reading")
    tick_and_accept(tab, :all)
    expect waiting_count(toe.eve) == 1
    expect question(tab).starts_with("It hangs on one reading, of 40.00 L/min on Jan 2, 2026.")
    tab.click("Accept anyway")
    expect waiting_count(toe.eve) == 0
  })
}

test "a flow hangs on the highest reading from just past the rest's margin, as that's set now" {
  play(() => {
    toe = toe_with([4.00, 40.00, 4.00], waiting: [4.40, 4.41, 44.00, 44.01])
    expect toe.supports() == ["none", "day 2: 40.00", "day 2: 40.00", "none"]
    expect toe.on(7).facts.standing is :above
    tab = toe.eve.open_tab("/review")
    expect tab.is_visible("Accept 1 routine reading")
    set_tolerance(toe.eve, 0.50, 20)
    expect toe.supports() == ["none", "none", "day 2: 40.00", "day 2: 40.00"]
  })
}

test "a flow hangs on the lowest reading in the same way" {
  play(() => {
    toe = toe_with([4.00, 0.40, 4.00], waiting: [3.60, 3.59])
    expect toe.on(5).band == Band { low: 0.36, high: 4.40 }
    expect toe.supports() == ["none", "day 2: 0.40"]
  })
}

test "a reading keeps its mark whatever its own verdict" {
  play(() => {
    toe = toe_with([4.00, 40.00, 4.00], waiting: [12.00])
    give(toe.eve, each(:normal, :concern, :faulty), [toe.on(4).facts])
    expect toe.on(4).hangs_on?.flow == 40.00
  })
}

test "any verdict is refused if the mark has come or gone, though the standing is the same" {
  play(() => {
    toe = toe_with([4.00, 40.00, 4.00], waiting: [4.41])
    (margin_seen, margin_now) = each((10, 20), (20, 10))
    set_tolerance(toe.eve, 0.50, margin_seen)
    seen = copy toe.on(4).facts
    set_tolerance(toe.eve, 0.50, margin_now)
    expect toe.on(4).facts.standing == seen.standing
    expect give(toe.eve, each(:normal, :concern, :faulty), [seen]) fails e
      and e.code == "changed_elsewhere"
  })
}

test "a flow that rises 9% a round is routine once, and then hangs on the one before" {
  play(() => {
    toe = toe_with([5.00, 5.00, 5.00], waiting: [5.45])
    tab = toe.eve.open_tab("/review")
    tab.click("Accept 1 routine reading")
    toe.add(5, 5.94)
    wait(15s)
    expect toe.on(5).band == Band { low: 4.50, high: 5.99 }
    expect toe.supports() == ["day 4: 5.45"]
    expect tab.is_visible("5.94") and not tab.is_visible("Accept 1 routine reading")
  })
}

test "only an earlier reading at a nearby level takes the mark away" {
  play(() => {
    toe = toe_with([4.00, 40.00, 4.00])
    toe.accept([4], 12.00, level: 200.51)
    toe.add(5, 12.00)
    toe.add(6, 12.00)
    tab = toe.eve.open_tab("/drains/{toe.id}")
    tab.click("Accept as normal")
    tab.click("Cancel")
    expect waiting_count(toe.eve) == 2
    tab.click("Accept as normal")
    tab.click("Accept anyway")
    toe.add(7, 12.00)
    expect toe.supports() == ["day 2: 40.00", "none"]
  })
}

test "a reading that another engineer's verdict has marked isn't accepted as it was seen" {
  play(() => {
    toe = toe_with([4.00, 4.00, 12.00, 12.00], waiting: [12.50])
    bo = invited("bo", :engineer).0
    (address, button) = each(
      ("/review", "Accept selected"),
      ("/review", "Accept 1 routine reading"),
      ("/drains/{toe.id}", "Accept as normal"),
    )

    tab = toe.eve.open_tab(address)
    if button == "Accept selected" {
      expect tab.is_visible("Accept 1 routine reading")
      tick(tab, :all)
      give(bo, :faulty, facts_in(bo, toe.round_on(3)))
      wait(15s)
      tab.click(button)
    } else {
      tab.set_network(:late_request(20s))
      tab.click(button)
      give(bo, :faulty, facts_in(bo, toe.round_on(3)))
      wait(1m)
    }

    expect tab.has_text(css("body"), "changed since")
    expect toe.on(5).band == Band { low: 3.60, high: 13.20 }
    expect toe.supports() == ["day 4: 12.00"]
  })
}

test "a question about cloudy water doesn't answer for a mark that comes while it's open" {
  play(() => {
    toe = toe_with([4.00, 4.00, 12.00, 12.00], waiting: [12.50])
    _ = amend(toe.ann, toe.round_on(5), it => it.entries[0].is_cloudy = true)
    tab = toe.eve.open_tab("/drains/{toe.id}")
    tab.click("Accept as normal")
    give(toe.eve, :faulty, facts_in(toe.eve, toe.round_on(3)))
    wait(15s)
    tab.click("Accept anyway")
    expect waiting_count(toe.eve) == 1
    tab.click("Accept as normal")
    expect question(tab).starts_with(
      "It hangs on one reading, of 12.00 L/min on Jan 4, 2026. Its water was cloudy too."
    )
  })
}

test "a marked drain comes forward, and its card leads to the reading that it hangs on" {
  play(() => {
    toe = toe_with([4.00, 40.00, 4.00, 4.00], waiting: [12.00])
    _ = report_on(toe.ann, 9, 200.00, [(add_drain(toe.eve, "Pipe"), 1.00)])
    tab = toe.eve.open_tab("/")
    expect tab.texts(css(".drain-card .badge"))
      == ["In its band", "Hangs on one reading", "No comparison"]
    expect tab.is_visible("Normal at this level is 3.60 to 44.00.")
    expect tab.texts(css(".tally dd")) == ["0 drains", "0 drains", "1 drain", "1 drain"]
    if each(true, false) { tab.click("Toe") }
    expect tab.texts(css(".remark"))
      == ["It's in its band only because of 40.00 L/min on Jan 2, 2026."]

    // The card's own link covers it, so this uses a real pointer.
    tab.point_at("40.00 L/min on Jan 2, 2026", 10.0, 10.0)
    tab.pointer_down()
    tab.pointer_up()
    expect tab.is_visible("40.00 L/min, with the lake at 200.00 m")
    tab.click("Faulty")
    tab.click("Drains")
    expect tab.texts(css(".drain-card .badge")) == ["Above its band", "No comparison"]
    expect tab.is_visible("Normal at this level is 3.60 to 4.40.")
    expect tab.count(css(".support")) == 0
  })
}

test "the mark is beside the standing in each table, in the panel and on the plots" {
  play(() => {
    toe = toe_with([4.00, 40.00, 4.00, 4.00], waiting: [12.00])
    tab = toe.eve.open_tab("/")
    for address in ["/review", "/rounds/{toe.round_on(5)}", "/drains/{toe.id}"] {
      tab.visit(address)
      marked = table_rows(tab).filter(row => row.contains("Hangs on one reading"))
      expect marked.size == 1 and not tab.overflows_horizontally(css("td:has(.badge.warning)"))
      expect marked[0].contains("12.00 | 3.60 to 44.00 | In its band Hangs on one reading |")
    }

    expect tab.texts(css(".reading .badge")) == ["In its band", "Hangs on one reading"]
    expect tab.count(css(".marker.hanging")) == 3
    expect place_of(tab, ".flow-plot .ring") == place_of(tab, ".flow-plot .core")
    expect tab.attribute(css(".flow-plot .ring + .dot"), "data-tip")
      == "Jan 5, 2026: 12.00 L/min at 200.00 m · Hangs on one reading"
    tab.click("Earlier reading")
    expect tab.texts(css(".reading .badge")) == ["In its band"]
    expect tab.count(css(".marker.hanging")) == 0
  })
}
