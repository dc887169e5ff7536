import test_tabs
import server/scenarios { TestClient }
import ./account { engineer }
import ./main { play }
import ./people { attendant }

with scenarios

pub fn set_tolerance(user: TestClient, reach: Reach, margin: Percent) {
  saved = user.send(Server.dam.settings())
  _ = user.send(Server.dam.update(Edit.of(saved, Settings { ..saved, reach, margin })))
}

test "an engineer names the dam and says what's nearby, within limits" with test_tabs {
  play(() => {
    tab = engineer().open_tab("/setup")
    tab.type("Dam's name", "Alder Creek Dam")
    tab.type("Nearby means within (m)", "0")
    tab.type("Margin (%)", "5")
    tab.click("Save settings")
    expect tab.is_visible("Enter a distance from 0.01 to 50 m.")
    tab.type("Nearby means within (m)", "0.75")
    tab.click("Save settings")
    expect attendant("ann").send(Server.dam.settings())
      == Settings { name: "Alder Creek Dam", reach: 0.75, margin: 5 }
  })
}

test "an attendant can't widen the bands, and isn't shown the form" with test_tabs {
  play(() => {
    ann = attendant("ann")
    expect set_tolerance(ann, 0.50, 100) fails e and e.kind is :forbidden
    tab = ann.open_tab("/setup")
    expect tab.is_visible("Only an engineer can set up the dam.")
    expect not tab.is_visible("Save settings")
  })
}
