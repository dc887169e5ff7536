// What Setup shows of the logbooks that have been copied in.
import test_tabs { BrowserTab, css }
import server/scenarios { wait }
import ./logbook { choose_file }
import ./main { play }
import ./people { invited }
import ./reporting { amend }
import ./sample_drain { noon }
import ./sample_logbook { copy_in_days, logbooks_of, two_drains }

with scenarios, test_tabs

fn listed(tab: BrowserTab) -> List<Text> { tab.texts(css(".logbooks strong")) }

test "an engineer's own logbooks are listed, newest first, each with when it was copied in" {
  play(() => {
    dam = two_drains()
    (bo, _) = invited("bo", :engineer)
    tab = dam.eve.open_tab("/setup")
    expect listed(tab).is_empty() and tab.is_visible("You have no logbook to take back.")
    choose_file(tab, "Date,Level,Toe\n2026-01-09,200,4\n2026-01-12,200,4\n2026-01-05,200,4")
    tab.click("Copy them in")
    wait(5m)
    copy_in_days(dam.eve, [1], [dam.toe, dam.weir])
    copy_in_days(bo, [20, 21], [dam.weir])

    tab.click("Setup")
    expect listed(tab)
      == ["1 round, from Jan 1, 2026 to Jan 1, 2026", "3 rounds, from Jan 5, 2026 to Jan 12, 2026"]
    expect tab.texts(css(".logbooks small"))
      == ["Copied in on Mar 1, 2027, 9:05 AM", "Copied in on Mar 1, 2027, 9:00 AM"]
    expect listed(bo.open_tab("/setup")) == ["2 rounds, from Jan 20, 2026 to Jan 21, 2026"]
    expect dam.ann.open_tab("/setup").is_visible("Only an engineer can set up the dam.")
  })
}

test "a logbook is listed by the rounds that it has left, and leaves the list with the last" {
  play(() => {
    dam = two_drains()
    copy_in_days(dam.eve, [1, 2, 3], [dam.toe, dam.weir])
    dam.delete(dam.round_on(1, dam.toe))
    _ = amend(dam.eve, dam.round_on(3, dam.toe), it => (it.taken_at, it.note) = (noon(20), "Late"))
    tab = dam.eve.open_tab("/setup")
    expect listed(tab) == ["2 rounds, from Jan 2, 2026 to Jan 20, 2026"]

    for day in [2, 20] { dam.delete(dam.round_on(day, dam.toe)) }
    wait(15s)
    expect listed(tab).is_empty()
  })
}

test "a logbook that's refused, or has no rows, isn't listed" {
  play(() => {
    dam = two_drains()
    expect copy_in_days(dam.eve, [1, 2, 1], [dam.toe]) fails e and e.kind is :invalid
    copy_in_days(dam.eve, [], [dam.toe])
    expect logbooks_of(dam.eve).is_empty()
  })
}
