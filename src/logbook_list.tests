// What Setup shows of the logbooks that have been copied in, and what it asks before taking one
// back.
import test_tabs { BrowserTab, css }
import server/scenarios { becomes_true, wait }
import ../share/units { Flow }
import ./account { engineer }
import ./drains { add_drain }
import ./logbook { Row, choose_file }
import ./main { play }
import ./on_screen { question }
import ./people { invited }
import ./reporting { amend, delete_round, sheet_for }
import ./review_queue { waiting_count }
import ./reviewing { give }
import ./sample_dam { facts_in }
import ./sample_drain { new_toe, noon, toe_and_weir }
import ./sample_logbook { copy_in_days, example, example_drains, logbooks_of }

with scenarios, test_tabs

fn listed(tab: BrowserTab) -> List<Text> { tab.texts(css(".logbooks strong")) }

test "an engineer's own logbooks are listed, newest first, each with when it was copied in" {
  play(() => {
    (toe, weir) = toe_and_weir()
    (bo, _) = invited("bo", :engineer)
    tab = toe.eve.open_tab("/setup")
    expect listed(tab).is_empty() and tab.is_visible("You have no logbook to take back.")
    copy_in_days(toe.eve, [9, 12, 5], [toe.id])
    wait(5m)
    copy_in_days(toe.eve, [1], [toe.id, weir.id])
    copy_in_days(bo, [20, 21], [weir.id])

    tab.reload()
    expect listed(tab)
      == ["1 round, from Jan 1, 2026 to Jan 1, 2026", "3 rounds, from Jan 5, 2026 to Jan 12, 2026"]
    expect tab.texts(css(".logbooks small"))
      == ["Copied in on Mar 1, 2027, 9:05 AM", "Copied in on Mar 1, 2027, 9:00 AM"]
    expect listed(bo.open_tab("/setup")) == ["2 rounds, from Jan 20, 2026 to Jan 21, 2026"]
    expect toe.ann.open_tab("/setup").is_visible("Only an engineer can set up the dam.")
  })
}

test "a logbook is listed by the rounds that it has left, and leaves the list with the last" {
  play(() => {
    (toe, weir) = toe_and_weir()
    copy_in_days(toe.eve, [1, 2, 3], [toe.id, weir.id])
    delete_round(toe.eve, toe.round_on(1))
    _ = amend(toe.eve, toe.round_on(3), it => (it.taken_at, it.note) = (noon(20), "Late"))
    tab = toe.eve.open_tab("/setup")
    expect listed(tab) == ["2 rounds, from Jan 2, 2026 to Jan 20, 2026"]

    if each(false, true) {
      tab.click("Take back")
      expect question(tab) == "2 rounds and 4 readings will be gone for good."
      tab.click("Take it back")
    } else {
      for day in [2, 20] { delete_round(toe.eve, toe.round_on(day)) }
      wait(15s)
    }

    expect listed(tab).is_empty()
    tab.click("Rounds")
    expect tab.count(css("tbody a")) == 0
  })
}

test "a logbook that's refused, or has no rows, isn't listed" {
  play(() => {
    (toe, _) = toe_and_weir()
    expect copy_in_days(toe.eve, [1, 2, 1], [toe.id]) fails e and e.kind is :invalid
    copy_in_days(toe.eve, [], [toe.id])
    expect logbooks_of(toe.eve).is_empty()
  })
}

test "the example logbook is taken back in one go, and can then be copied in again" {
  set_time_limit(2m)
  play(() => {
    eve = engineer()
    tab = eve.open_tab("/setup")
    names = example_drains()
    choose_file(tab, example)
    for name in names { tab.click("Add {name} as a drain") }
    tab.click("Copy them in")
    tab.click("Setup")
    expect listed(tab) == ["104 rounds, from Nov 4, 2024 to Oct 26, 2026"]

    download = copy eve.get("/readings.csv").body
    tab.click("Take back")
    expect question(tab) == "104 rounds and 520 readings will be gone for good."
    tab.click("Cancel")
    expect listed(tab).size == 1 and eve.get("/readings.csv").body == download

    tab.click("Take back")
    tab.click("Take it back")
    expect tab.is_visible("Deleted 104 rounds.") and listed(tab).is_empty()
    expect waiting_count(eve) == 0 and tab.count(css("nav .count")) == 0
    expect eve.get("/readings.csv").body.lines() == download.lines()[..1]
    expect tab.texts(css(".drain-list li > div")) == names and names.size == 5

    choose_file(tab, example)
    tab.click("Copy them in")
    expect eve.get("/readings.csv").body == download
  })
}

test "a card goes back to the reading from before the logbook's" {
  play(() => {
    toe = new_toe()
    toe.accept([1, 2, 3], 4.00)
    toe.add(4, 6.00)
    copy_in_days(toe.eve, [10], [toe.id], flow: 4.10)
    card = css(".drain-card :is(.badge, .flow-figure, .basis)")
    (watcher, tab) = (toe.ann.open_tab("/"), toe.eve.open_tab("/setup"))
    band = "Normal at this level is 3.60 to 4.40."
    expect watcher.texts(card) == ["In its band", "4.10 L/min at 200.00 m", band]

    tab.click("Take back")
    expect question(tab) == "1 round and 1 reading will be gone for good."
    tab.click("Take it back")
    wait(15s)
    expect watcher.texts(card) == ["Above its band", "6.00 L/min at 200.00 m", band]
  })
}

test "a verdict that's given during the question stops it, and the next one says what stays" {
  play(() => {
    (toe, weir) = toe_and_weir()
    (bo, _) = invited("bo", :engineer)
    copy_in_days(toe.eve, [1, 2, 3], [toe.id, weir.id])
    tab = toe.eve.open_tab("/setup")
    tab.click("Take back")
    give(bo, :normal, [facts_in(bo, toe.round_on(2))[0]])
    wait(each(0s, 15s))
    tab.click("Take it back")
    expect toe.days_read() == [1, 2, 3] and tab.has_text(css("body"), "changed")

    stays = "1 round has a reviewed reading, and can't be deleted."
    tab.click("Take back")
    expect question(tab).starts_with("2 rounds and 4 readings will be gone for good. {stays}")
    tab.click("Take it back")
    expect tab.is_visible("Deleted 2 rounds.")
    expect listed(tab) == ["1 round, from Jan 2, 2026 to Jan 2, 2026"]
    expect tab.is_visible(stays) and tab.is_disabled("Take back")
  })
}

test "a button takes back its own logbook, and the count is right even if the reply was lost" {
  play(() => {
    (toe, weir) = toe_and_weir()
    copy_in_days(toe.eve, [1, 2, 3], [toe.id])
    copy_in_days(toe.eve, [1, 2], [weir.id])
    tab = toe.eve.open_tab("/setup")
    tab.click(css(".logbooks li:last-child button"))
    tab.set_network(:lost_reply(1))
    tab.click("Take it back")
    expect becomes_true(30s, () => tab.is_visible("Deleted 3 rounds."))
    expect listed(tab) == ["2 rounds, from Jan 1, 2026 to Jan 2, 2026"]
  })
}

test "5,000 readings in 1,000 rounds are taken back with one question" {
  set_time_limit(5m)
  play(() => {
    eve = engineer()
    drain_ids = List.filled_by(5, i => "Drain {i}").map(name => add_drain(eve, name))
    flows = drain_ids.map(id => (copy id, Flow(4.00)))
    sheets = List.filled_by(1_000, i => sheet_for(noon(1) - 24h * i, 200.00, flows))
    eve.send(Server.logbook.copy_in(sheets.map(sheet => Row { number: 2, sheet })))
    tab = eve.open_tab("/setup")
    tab.click("Take back")
    expect question(tab) == "1,000 rounds and 5,000 readings will be gone for good."
    tab.click("Take it back")
    expect tab.is_visible("Deleted 1,000 rounds.") and listed(tab).is_empty()
    expect waiting_count(eve) == 0
  })
}
