import tasks
import server/scenarios { TestClient, kill, start }
import ./account { engineer }
import ./drains { add_drain, retire }
import ./main { play }
import ./people { attendant }

with scenarios

// 08:00 UTC on this day of February 2027. A scene starts on the 1st of March, just after 09:00.
pub fn february(day: Int) -> Moment {
  (time.parse("2027-01-31T08:00:00Z") else panic("that's a time")) + 24h * day
}

// `flows` has a drain's id and its flow.
pub fn sheet_for(taken_at: Moment, level: Level, flows: [(Text, Flow)], note: Str = "") -> Sheet {
  entries = flows.map(((drain_id, flow)) => Entry { drain_id, flow })
  Sheet { taken_at, level, note, entries }
}

// Returns the round's id.
pub fn report_on(author: TestClient, day: Int, level: Level, flows: [(Text, Flow)]) -> Text {
  author.send(Server.reporting.report(sheet_for(february(day), level, flows)))
}

// Changes a round as its form would.
pub fn amend(author: TestClient, id: Str, make_edit: fn(edit Sheet)) -> Sheet {
  saved = author.send(Server.reporting.sheet(id))
  var changed = copy saved
  make_edit(edit changed)
  author.send(Server.reporting.correct(id, Edit.of(saved, changed)))
}

// Deletes a round as its screen would.
pub fn delete_round(author: TestClient, id: Str) {
  seen = Seen.of(author.send(Server.reporting.sheet(id)))
  author.send(Server.reporting.delete(id, seen))
}

test "a round's sheet has what was reported, and a blank line for each other drain in use" {
  play(() => {
    (eve, ann) = (engineer(), attendant("ann"))
    (toe, weir, old_pipe) = (add_drain(eve, "Toe"), add_drain(eve, "Weir"), add_drain(eve, "Pipe"))
    retire(eve, old_pipe, "Pipe")
    id = report_on(ann, 3, 201.25, [(weir, 4.50)])
    entries: List<Entry> = [Entry { drain_id: toe }, Entry { drain_id: weir, flow: 4.50 }]
    expect ann.send(Server.reporting.sheet(id))
      == Sheet { taken_at: february(3), level: 201.25, entries }
  })
}

test "its author corrects a round, and can then delete it, but not from a screen that's behind" {
  play(() => {
    (eve, ann) = (engineer(), attendant("ann"))
    (toe, weir) = (add_drain(eve, "Toe"), add_drain(eve, "Weir"))
    id = report_on(ann, 3, 201.25, [(toe, 45.00)])
    first = ann.send(Server.reporting.sheet(id))
    corrected = amend(ann, id, it => {
      it.level = 202.00
      it.entries = [Entry { drain_id: toe }, Entry { drain_id: weir, flow: 4.50 }]
    })

    expect corrected.level == 202.00 and corrected.entries.map(it => it.flow) == [none, 4.50]
    expect ann.send(Server.reporting.correct(id, Edit.of(first, Sheet {
      ..first,
      note: "Hi",
    }))) fails e and e.code == "changed_elsewhere"

    expect ann.send(Server.reporting.delete(id, Seen.of(first))) fails e
      and e.code == "changed_elsewhere"
    ann.send(Server.reporting.delete(id, Seen.of(corrected)))
    expect ann.send(Server.reporting.sheet(id)) fails e and e.kind is :not_found
  })
}

test "nobody else can correct or delete it, not even an engineer" {
  play(() => {
    (eve, ann) = (engineer(), attendant("ann"))
    id = report_on(ann, 3, 201.25, [(add_drain(eve, "Toe"), 4.50)])
    saved = ann.send(Server.reporting.sheet(id))
    for other in [eve, attendant("bo")] {
      expect other.send(Server.reporting.correct(id, Edit.of(saved, saved))) fails e
        and e.message == "Only the person who reported a round can correct it."
      expect other.send(Server.reporting.delete(id, Seen.of(saved))) fails e
        and e.message == "Only the person who reported a round can delete it."
    }
  })
}

fn refusal_of(author: TestClient, filled: Sheet) -> Text {
  _ = author.send(Server.reporting.report(filled)) catch e { return e.message }
  "accepted"
}

test "a sheet that makes no sense is refused, with the reason" {
  play(() => {
    (eve, ann) = (engineer(), attendant("ann"))
    (toe, weir) = (add_drain(eve, "Toe"), add_drain(eve, "Weir"))
    expect refusal_of(ann, sheet_for(february(30), 200, [(toe, 1)])) == "That time hasn't come yet."
    expect refusal_of(ann, sheet_for(february(-50_000), 200, [(toe, 1)])) == "Check the year."
    expect refusal_of(ann, sheet_for(february(1), 200, []))
      == "Enter the flow of at least one drain."
    expect refusal_of(ann, sheet_for(february(1), 200, [(toe, 1), (toe, 2)]))
      == "Toe is listed twice."
    expect refusal_of(ann, sheet_for(february(1), 200, [("made up", 1)]))
      == "There's no such drain."

    var cloudy = sheet_for(february(1), 200, [(toe, 1)])
    cloudy.entries.push(Entry { drain_id: weir, is_cloudy: true })
    expect refusal_of(ann, cloudy) == "Enter a flow for Weir, or use the round's note instead."
  })
}

test "a correction can't move a reading to a time that's taken, even if it leaves out that line" {
  play(() => {
    (eve, ann) = (engineer(), attendant("ann"))
    (toe, weir) = (add_drain(eve, "Toe"), add_drain(eve, "Weir"))
    _ = report_on(ann, 1, 200.00, [(toe, 4.00)])
    id = report_on(ann, 2, 200.00, [(toe, 4.00), (weir, 2.00)])
    expect amend(ann, id, it => {
      it.taken_at = february(1)
      if each(false, true) { it.entries.remove(0) }
    }) fails e and e.message == "Toe already has a reading from that time."

    moved = amend(ann, id, it => {
      it.taken_at = february(1)
      it.entries[0].flow = none
    })

    expect moved.taken_at == february(1) and moved.entries.map(it => it.flow) == [none, 2.00]
  })
}

test "a reading that's only seconds after another is a repeat, since no screen shows seconds" {
  play(() => {
    (eve, ann) = (engineer(), attendant("ann"))
    first = sheet_for(february(1), 200, [(add_drain(eve, "Toe"), 4)])
    expect refusal_of(ann, first) == "accepted"
    expect refusal_of(ann, Sheet { ..first, taken_at: february(1) + each(1ms, 59s) })
      == "Toe already has a reading from that time."
    expect refusal_of(ann, Sheet { ..first, taken_at: february(1) + 1m }) == "accepted"
  })
}

test "of three people who report one drain for the same time at once, only one succeeds" {
  play(() => simulate(only: [], () => {
    eve = engineer()
    (toe, weir) = (add_drain(eve, "Toe"), add_drain(eve, "Weir"))
    authors = ["ann", "bo", "cy"].map(name => attendant(name))
    outcomes =
      tasks.map_index(3, i => refusal_of(authors[i], sheet_for(february(1), 200, [(toe, 1)])))
    expect outcomes.count(it => it == "accepted") == 1
    expect outcomes.count(it => it == "Toe already has a reading from that time.") == 2
    expect refusal_of(authors[0], sheet_for(february(1), 200, [(weir, 1)])) == "accepted"
  }))
}

test "a round that's sent again after the server is killed is the same round" {
  play(() => {
    toe = add_drain(engineer(), "Toe")
    same_call = attendant("ann").with_header("idempotency-key", "k1")
    id = report_on(same_call, 1, 200, [(toe, 1)])
    kill()
    start([])
    expect report_on(same_call, 1, 200, [(toe, 1)]) == id
  })
}
