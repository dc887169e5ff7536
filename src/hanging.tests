// Scenes in which a reading is in its band only because of one other.
import test_tabs { BrowserTab }
import server/scenarios { TestClient }
import ../share/units { Flow, Level }
import ./account { engineer }
import ./drains { add_drain }
import ./main { play }
import ./people { attendant }
import ./reporting { report_on }
import ./review_queue
import ./reviewing { give }
import ./sample_dam { facts_in }

with scenarios, test_tabs

// A new drain, which Ann reads each day from the 1st of February. `rounds` has their ids.
data Toe { eve: TestClient, ann: TestClient, id: Text, rounds: List<Text> = [] }

fn toe_with(accepted: [Flow], waiting: [Flow] = []) -> Toe {
  (eve, ann) = (engineer(), attendant("ann"))
  var toe = Toe { eve, ann, id: add_drain(eve, "Toe") }
  for flow in accepted { toe.add_accepted(flow) }
  for flow in waiting { toe.add(flow) }
  toe
}

fn Toe.add(edit self, flow: Flow, level: Level = 200.00) {
  @rounds.push(report_on(@ann, @rounds.size + 1, level, [(@id, flow)]))
}

fn Toe.add_accepted(edit self, flow: Flow, level: Level = 200.00) {
  @add(flow, level: level)
  give(@eve, :normal, facts_in(@eve, @rounds[@rounds.size - 1]))
}

fn Toe.waiting_count(self) -> Int { @eve.send(Server.review_queue.count()) }

fn accept_all(tab: BrowserTab) {
  tab.click("Select all rows shown")
  tab.click("Accept selected")
}

test "a flow that has tripled isn't routine because of one slip, and accepting it asks first" {
  play(() => {
    toe = toe_with([4.00, 40.00, 4.00, 4.00], waiting: [12.00])
    tab = toe.eve.open_tab("/review")
    expect not tab.is_visible("Accept 1 routine reading")
    accept_all(tab)
    expect toe.waiting_count() == 1
    tab.click("Accept anyway")
    expect toe.waiting_count() == 0
  })
}
