// What the server does when it's asked to take back a logbook.
import tasks
import server/scenarios { anonymous, kill, start }
import ../share/terms { Verdict }
import ./drains { retire }
import ./logbook { Summary }
import ./main { play }
import ./people { invited }
import ./reporting { amend }
import ./reviewing { give }
import ./rounds
import ./sample_dam { facts_in }
import ./sample_drain { noon }
import ./sample_logbook {
  TwoDrains, copy_in_days, logbook_note, logbooks_of, sheet_on, take_back, two_drains,
}

with scenarios

fn restart() {
  kill()
  start([])
}

fn only_logbook(dam: TwoDrains) -> Summary {
  [summary] = logbooks_of(dam.eve) else panic("there's just one")
  summary
}

test "another logbook keeps its readings from the same times, and both outlast a restart" {
  play(() => {
    dam = two_drains()
    copy_in_days(dam.eve, [1, 2, 3], [dam.toe])
    first = only_logbook(dam)
    copy_in_days(dam.eve, [1, 2, 3], [dam.weir])
    second = logbooks_of(dam.eve)[0]
    expect logbooks_of(dam.eve) == [second, first]

    restart()
    expect take_back(dam.eve, first) == 3
    if each(false, true) { restart() }
    expect dam.days_read(dam.toe) == [] and dam.days_read(dam.weir) == [1, 2, 3]
    expect logbooks_of(dam.eve) == [second]
  })
}

test "rounds that were reported stay as they were, even the engineer's with a logbook's note" {
  play(() => {
    dam = two_drains()
    copy_in_days(dam.eve, [1, 4], [dam.toe])
    ids = [
      dam.ann.send(Server.reporting.report(sheet_on(2, [dam.toe]))),
      dam.eve.send(Server.reporting.report(sheet_on(3, [dam.toe], note: logbook_note))),
    ]

    before = ids.map(id => dam.ann.send(Server.rounds.one(id)))
    expect take_back(dam.eve, only_logbook(dam)) == 2
    expect ids.map(id => dam.ann.send(Server.rounds.one(id))) == before
    expect dam.days_read(dam.toe) == [2, 3]
  })
}

test "a reading that a correction added goes with its round, and so does a retired drain's" {
  play(() => {
    dam = two_drains()
    copy_in_days(dam.eve, [1, 2], [dam.toe])
    _ = amend(dam.eve, dam.round_on(2, dam.toe), it => it.entries[1].flow = 2.00)
    retire(dam.eve, dam.toe, "Toe")
    summary = only_logbook(dam)
    expect (summary.rounds_to_go, summary.readings_to_go) == (2, 3)
    expect take_back(dam.eve, summary) == 2
    expect dam.days_read(dam.toe) == [] and dam.days_read(dam.weir) == []
  })
}

test "a round that has any verdict stays whole, and keeps its logbook in the list" {
  play(() => {
    dam = two_drains()
    copy_in_days(dam.eve, [1, 2, 3], [dam.toe, dam.weir])
    reviewed = dam.round_on(2, dam.toe)
    give(dam.eve, each(Verdict.normal, :concern, :faulty), [facts_in(dam.eve, reviewed)[0]])
    before = dam.ann.send(Server.rounds.one(reviewed))
    summary = only_logbook(dam)
    expect (summary.round_count, summary.rounds_to_go, summary.readings_to_go) == (3, 2, 4)

    expect take_back(dam.eve, summary) == 2
    left = only_logbook(dam)
    expect (left.round_count, left.first_at, left.last_at) == (1, noon(2), noon(2))
    expect take_back(dam.eve, left) == 0
    expect dam.ann.send(Server.rounds.one(reviewed)) == before
    expect dam.days_read(dam.toe) == [2] and dam.days_read(dam.weir) == [2]
  })
}

test "a corrected logbook goes in once the readings that stayed are set aside as faulty" {
  play(() => {
    dam = two_drains()
    copy_in_days(dam.eve, [1, 2], [dam.toe, dam.weir], flow: 240.00)
    reviewed = dam.round_on(2, dam.toe)
    give(dam.eve, :normal, [facts_in(dam.eve, reviewed)[0]])
    expect take_back(dam.eve, only_logbook(dam)) == 1
    expect copy_in_days(dam.eve, [1, 2], [dam.toe, dam.weir]) fails e and e.kind is :invalid

    give(dam.eve, :faulty, facts_in(dam.eve, reviewed))
    copy_in_days(dam.eve, [1, 2], [dam.toe, dam.weir])
    expect logbooks_of(dam.eve).map(it => it.round_count) == [2, 1]
  })
}

test "nobody else can take it back, and nor can its engineer once they've been demoted" {
  play(() => {
    dam = two_drains()
    (bo, bo_id) = invited("bo", :engineer)
    copy_in_days(bo, [1, 2], [dam.toe])
    summary = logbooks_of(bo)[0]
    expect logbooks_of(dam.eve).is_empty()
    expect take_back(dam.eve, summary) fails e
      and e.message == "Only the engineer who copied a logbook in can take it back."
    expect take_back(dam.ann, summary) fails e and e.kind is :forbidden
    expect take_back(anonymous(), summary) fails e and e.kind is :signed_out
    expect logbooks_of(bo) == [summary]

    dam.eve.send(Server.people.set_role(bo_id, :attendant))
    expect take_back(bo, summary) fails e and e.kind is :forbidden
    expect dam.days_read(dam.toe) == [1, 2]
  })
}

test "it's refused if what would go has changed since the engineer was asked" {
  play(() => {
    dam = two_drains()
    copy_in_days(dam.eve, [1, 2, 3], [dam.toe])
    (asked, id) = (only_logbook(dam), dam.round_on(2, dam.toe))
    match each(1, 2, 3) {
      1 => give(dam.eve, :normal, facts_in(dam.eve, id))
      2 => dam.delete(id)
      else => _ = amend(dam.eve, id, it => it.entries[1].flow = 2.00)
    }

    current = only_logbook(dam)
    expect take_back(dam.eve, asked) fails e and e.code == "changed_elsewhere"
    expect only_logbook(dam) == current
  })
}

test "taking it back again doesn't touch the corrected one that has gone in since" {
  play(() => {
    dam = two_drains()
    copy_in_days(dam.eve, [1, 2], [dam.toe])
    wrong = only_logbook(dam)
    expect take_back(dam.eve, wrong) == 2
    copy_in_days(dam.eve, [1, 2], [dam.toe])
    expect take_back(dam.eve, wrong) fails e and e.message == "That logbook has no rounds left."
    expect take_back(dam.eve, Summary { ..wrong, id: "made up" }) fails e and e.kind is :not_found
    expect dam.days_read(dam.toe) == [1, 2]
  })
}

test "if one engineer accepts a reading just as another takes it back, only one of them succeeds" {
  play(() => simulate(only: [], () => {
    dam = two_drains()
    (bo, _) = invited("bo", :engineer)
    copy_in_days(dam.eve, [1, 2], [dam.toe])
    (summary, facts) = (only_logbook(dam), facts_in(bo, dam.round_on(1, dam.toe)))
    outcomes = tasks.map_index(2, i => {
      {
        if i == 0 { _ = take_back(dam.eve, summary) } else { give(bo, :normal, facts) }
      } catch e {
        return if e.code == "changed_elsewhere" { "changed" } else { copy e.message }
      }

      "done"
    })

    expect (outcomes, dam.days_read(dam.toe)) == (["done", "That reading has been deleted."], [])
      or (outcomes, dam.days_read(dam.toe)) == (["changed", "done"], [1, 2])
  }))
}
