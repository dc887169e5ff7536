// What the server does when it's asked to take back a logbook.
import tasks
import server/scenarios { TestClient, anonymous, kill, start }
import ../share/terms { Verdict }
import ./drains { retire }
import ./logbook { Summary }
import ./main { play }
import ./people { invited }
import ./reporting { amend, delete_round, sheet_for }
import ./reviewing { give }
import ./rounds
import ./sample_dam { facts_in }
import ./sample_drain { noon, toe_and_weir }
import ./sample_logbook { copy_in_days, logbook_note, logbooks_of, take_back }

with scenarios

fn restart() {
  kill()
  start([])
}

fn only_logbook(user: TestClient) -> Summary {
  [summary] = logbooks_of(user) else panic("there's just one")
  summary
}

test "another logbook keeps its readings from the same times, and both outlast a restart" {
  play(() => {
    (toe, weir) = toe_and_weir()
    copy_in_days(toe.eve, [1, 2, 3], [toe.id])
    first = only_logbook(toe.eve)
    copy_in_days(toe.eve, [1, 2, 3], [weir.id])
    second = logbooks_of(toe.eve)[0]
    expect logbooks_of(toe.eve) == [second, first]

    restart()
    expect take_back(toe.eve, first) == 3
    if each(false, true) { restart() }
    expect toe.days_read() == [] and weir.days_read() == [1, 2, 3]
    expect logbooks_of(toe.eve) == [second]
  })
}

test "rounds that were reported stay as they were, even the engineer's with a logbook's note" {
  play(() => {
    (toe, _) = toe_and_weir()
    copy_in_days(toe.eve, [1, 4], [toe.id])
    ids = [
      toe.ann.send(Server.reporting.report(sheet_for(noon(2), 200.00, [(toe.id, 4.00)]))),
      toe.eve.send(
        Server.reporting.report(sheet_for(noon(3), 200.00, [(toe.id, 4.00)], note: logbook_note))
      ),
    ]

    before = ids.map(id => toe.ann.send(Server.rounds.one(id)))
    expect take_back(toe.eve, only_logbook(toe.eve)) == 2
    expect ids.map(id => toe.ann.send(Server.rounds.one(id))) == before
    expect toe.days_read() == [2, 3]
  })
}

test "a reading that a correction added goes with its round, and so does a retired drain's" {
  play(() => {
    (toe, weir) = toe_and_weir()
    copy_in_days(toe.eve, [1, 2], [toe.id])
    _ = amend(toe.eve, toe.round_on(2), it => it.entries[1].flow = 2.00)
    retire(toe.eve, toe.id, "Toe")
    summary = only_logbook(toe.eve)
    expect (summary.rounds_to_go, summary.readings_to_go) == (2, 3)
    expect take_back(toe.eve, summary) == 2
    expect toe.days_read() == [] and weir.days_read() == []
  })
}

test "a round that has any verdict stays whole, and keeps its logbook in the list" {
  play(() => {
    (toe, weir) = toe_and_weir()
    copy_in_days(toe.eve, [1, 2, 3], [toe.id, weir.id])
    reviewed = toe.round_on(2)
    give(toe.eve, each(Verdict.normal, :concern, :faulty), [facts_in(toe.eve, reviewed)[0]])
    before = toe.ann.send(Server.rounds.one(reviewed))
    summary = only_logbook(toe.eve)
    expect (summary.round_count, summary.rounds_to_go, summary.readings_to_go) == (3, 2, 4)

    expect take_back(toe.eve, summary) == 2
    left = only_logbook(toe.eve)
    expect (left.round_count, left.first_at, left.last_at) == (1, noon(2), noon(2))
    expect take_back(toe.eve, left) == 0
    expect toe.ann.send(Server.rounds.one(reviewed)) == before
    expect toe.days_read() == [2] and weir.days_read() == [2]
  })
}

test "a corrected logbook goes in once the readings that stayed are set aside as faulty" {
  play(() => {
    (toe, weir) = toe_and_weir()
    copy_in_days(toe.eve, [1, 2], [toe.id, weir.id], flow: 240.00)
    reviewed = toe.round_on(2)
    give(toe.eve, :normal, [facts_in(toe.eve, reviewed)[0]])
    expect take_back(toe.eve, only_logbook(toe.eve)) == 1
    expect copy_in_days(toe.eve, [1, 2], [toe.id, weir.id]) fails e and e.kind is :invalid

    give(toe.eve, :faulty, facts_in(toe.eve, reviewed))
    copy_in_days(toe.eve, [1, 2], [toe.id, weir.id])
    expect logbooks_of(toe.eve).map(it => it.round_count) == [2, 1]
  })
}

test "nobody else can take it back, and nor can its engineer once they've been demoted" {
  play(() => {
    (toe, _) = toe_and_weir()
    (bo, bo_id) = invited("bo", :engineer)
    copy_in_days(bo, [1, 2], [toe.id])
    summary = logbooks_of(bo)[0]
    expect logbooks_of(toe.eve).is_empty()
    expect take_back(toe.eve, summary) fails e
      and e.message == "Only the engineer who copied a logbook in can take it back."
    expect take_back(toe.ann, summary) fails e and e.kind is :forbidden
    expect take_back(anonymous(), summary) fails e and e.kind is :signed_out
    expect logbooks_of(bo) == [summary]

    toe.eve.send(Server.people.set_role(bo_id, :attendant))
    expect take_back(bo, summary) fails e and e.kind is :forbidden
    expect toe.days_read() == [1, 2]
  })
}

test "it's refused if what would go has changed since the engineer was asked" {
  play(() => {
    (toe, _) = toe_and_weir()
    copy_in_days(toe.eve, [1, 2, 3], [toe.id])
    (asked, id) = (only_logbook(toe.eve), toe.round_on(2))
    match each(1, 2, 3) {
      1 => give(toe.eve, :normal, facts_in(toe.eve, id))
      2 => delete_round(toe.eve, id)
      else => _ = amend(toe.eve, id, it => it.entries[1].flow = 2.00)
    }

    current = only_logbook(toe.eve)
    expect take_back(toe.eve, asked) fails e and e.code == "changed_elsewhere"
    expect only_logbook(toe.eve) == current
  })
}

test "taking it back again doesn't touch the corrected one that has gone in since" {
  play(() => {
    (toe, _) = toe_and_weir()
    copy_in_days(toe.eve, [1, 2], [toe.id])
    wrong = only_logbook(toe.eve)
    expect take_back(toe.eve, wrong) == 2
    copy_in_days(toe.eve, [1, 2], [toe.id])
    expect take_back(toe.eve, wrong) fails e and e.message == "That logbook has no rounds left."
    expect take_back(toe.eve, Summary { ..wrong, id: "made up" }) fails e and e.kind is :not_found
    expect toe.days_read() == [1, 2]
  })
}

test "if one engineer accepts a reading just as another takes it back, only one of them succeeds" {
  play(() => simulate(only: [], () => {
    (toe, _) = toe_and_weir()
    (bo, _) = invited("bo", :engineer)
    copy_in_days(toe.eve, [1, 2], [toe.id])
    (summary, facts) = (only_logbook(toe.eve), facts_in(bo, toe.round_on(1)))
    outcomes = tasks.map_index(2, i => {
      {
        if i == 0 { _ = take_back(toe.eve, summary) } else { give(bo, :normal, facts) }
      } catch e {
        return if e.code == "changed_elsewhere" { "changed" } else { copy e.message }
      }

      "done"
    })

    expect (outcomes, toe.days_read()) == (["done", "That reading has been deleted."], [])
      or (outcomes, toe.days_read()) == (["changed", "done"], [1, 2])
  }))
}
