import test_tabs { css }
import server/scenarios { TestClient }
import ./account { engineer }
import ./main { play }
import ./people { attendant }

with scenarios

// Returns the new drain's id.
pub fn add_drain(eve: TestClient, name: Name, location: Note = "") -> Text {
  eve.send(Server.drains.add(Details { name, location }))
}

pub fn retire(eve: TestClient, id: Str, name: Name) {
  change = Edit.of(Details { name }, Details { name, is_retired: true })
  _ = eve.send(Server.drains.update(id, change))
}

test "an engineer adds drains, renames one and retires it" with test_tabs {
  play(() => {
    tab = engineer().open_tab("/setup")
    for name in ["Toe", "Gallery"] {
      tab.type("New drain", name)
      tab.click("Add drain")
    }

    tab.click("Edit Toe")
    tab.type("Name", "Left toe")
    tab.click("Retired")
    tab.click("Save drain")
    expect tab.texts(css(".drain-list li > div")) == ["Left toe", "Gallery"]
    expect tab.texts(css(".drain-list .badge")) == ["Retired"]
  })
}

test "two drains can't have the same name" with test_tabs {
  play(() => {
    eve = engineer()
    _ = add_drain(eve, "Toe")
    tab = eve.open_tab("/setup")
    tab.type("New drain", " toe ")
    tab.click("Add drain")
    expect tab.is_visible("There's already a drain called Toe.")
  })
}

test "two drains can't have names that look the same on the screen" {
  play(() => {
    eve = engineer()
    _ = add_drain(eve, "Left toe")
    expect add_drain(eve, each("Left  toe", "Left\u{a0}toe", "Left toe\u{200b}")) fails e
      and e.message == "There's already a drain called Left toe."
  })
}

table Gap     | text: Str {
  nothing     | ""
  space       | " "
  tab         | "\t"
  new_line    | "\n"
  hard_space  | "\u{a0}"
  wide_space  | "\u{3000}"
  zero_width  | "\u{200b}"
  soft_hyphen | "\u{ad}"
}

type Gaps = List<Gap> where it.size <= 4

fn spell(gaps: Gaps) -> Text { gaps.map(it => Text(it.text)).join("") }

test "a name is taken just if it reads the same" (start: Gaps, middle: Gaps, end: Gaps) {
  var db = State {}
  save(edit db, "first", Details { name: "Toe 1" })
  (word, number) = (each("Toe", "TOE", "Ｔoe", "Tow"), each("1", "2"))
  name = "{spell(start)}{word} {spell(middle)}{number}{spell(end)}"
  if word != "Tow" and number == "1" {
    expect save(edit db, "second", Details { name }) fails _
  } else {
    save(edit db, "second", Details { name })
  }
}

test "a drain that an earlier release saved with another's name can still be retired" {
  var db = State {}
  db.drains.put("first", state.Drain { name: "Left toe", location: "" })
  db.drains.put("second", state.Drain { name: "Left  toe", location: "" })
  save(edit db, "second", Details { name: "Left  toe", is_retired: true })
}

test "an attendant can't add or change a drain" {
  play(() => {
    (toe, ann) = (add_drain(engineer(), "Toe"), attendant("ann"))
    expect add_drain(ann, "Gallery") fails e and e.kind is :forbidden
    expect retire(ann, toe, "Toe") fails e and e.kind is :forbidden
  })
}
