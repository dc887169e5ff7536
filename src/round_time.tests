// Scenes about the time that the form gives a round. `move_clock` imitates a device's sleep, since
// it moves the date on while the page's timers stand still.
import test_tabs { BrowserTab }
import server/scenarios { move_clock, wait }
import ./main { play }
import ./sample_drain { new_toe }

with scenarios, test_tabs

// Report is opened at 08:29 on March 2, and the device wakes at 10:15 the next day.
fn woken_tab() -> BrowserTab {
  toe = new_toe()
  move_clock(23h + 29m)
  tab = toe.ann.open_tab("/report")
  expect tab.value("Time") == "2027-03-02T08:29"
  move_clock(25h + 46m)
  tab
}

test "a round that's begun just after the device wakes is dated then" {
  play(() => {
    tab = woken_tab()
    wait(each(0s, 5s))
    tab.type("Lake level (m)", "200")
    wait(45m)
    tab.type("Flow of Toe", "4")
    tab.click("Report round")
    expect tab.is_visible("Round of Mar 3, 2027, 10:15 AM")
  })
}

test "a time that's typed just after the device wakes is kept, and its field has that day's date" {
  play(() => {
    tab = woken_tab()
    tab.focus("Time")
    tab.type("Time", "{tab.value("Time").cut('T').0}T07:00")
    wait(45m)
    tab.type("Lake level (m)", "200")
    tab.type("Flow of Toe", "4")
    tab.click("Report round")
    expect tab.is_visible("Round of Mar 3, 2027, 7:00 AM")
  })
}
