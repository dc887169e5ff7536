import tasks
import server/scenarios { TestClient, kill, start }
import ../share/comparing { Comparison }
import ../share/units { Flow }
import ./account { engineer }
import ./drains { add_drain }
import ./main { play }
import ./people { attendant, invited }
import ./reporting { Entry, amend, february, report_on, sheet_for }
import ./sample_dam { facts_in }
import ./rounds { comparison_in }
import ./drain_record

with scenarios

// Ann's round on the 3rd, with the lake at 200 m, in which the toe drain gave 4 L/min and the
// weir 7.
data Scene { eve: TestClient, ann: TestClient, round_id: Text, toe: Facts, weir: Facts }

fn set_scene() -> Scene {
  (eve, ann) = (engineer(), attendant("ann"))
  (toe, weir) = (add_drain(eve, "Toe"), add_drain(eve, "Weir"))
  round_id = report_on(ann, 3, 200.00, [(toe, 4.00), (weir, 7.00)])
  Scene {
    eve,
    ann,
    round_id,
    toe: facts_of(round_id, toe, 4.00),
    weir: facts_of(round_id, weir, 7.00),
  }
}

fn facts_of(round_id: Str, drain_id: Str, flow: Flow) -> Facts {
  Facts {
    round_id,
    drain_id,
    taken_at: february(3),
    level: 200.00,
    weather: none,
    round_note: "",
    flow,
    is_cloudy: false,
    note: "",
    review_count: 0,
    standing: :no_comparison,
    is_hanging: false,
    coverage: :learning,
  }
}

pub fn give(reviewer: TestClient, verdict: Verdict, seen: List<Facts>, note: Note = "") {
  reviewer.send(Server.reviewing.decide(Seen.of(seen), verdict, note))
}

test "an attendant can't give a verdict, and nor can an engineer who has been demoted" {
  play(() => {
    Scene { eve, ann, toe, .. } = set_scene()
    (bo, bo_id) = invited("bo", :engineer)
    eve.send(Server.people.set_role(bo_id, :attendant))
    for user in [ann, bo] {
      for verdict in Verdict.all {
        expect give(user, verdict, [toe]) fails e and e.kind is :forbidden
      }
    }
  })
}

test "any verdict locks a reading, its time and its level, even after a restart" {
  play(() => {
    Scene { eve, ann, round_id, toe, .. } = set_scene()
    give(eve, each(:normal, :concern, :faulty), [toe])
    kill()
    start([])

    reviewed = "An engineer has reviewed the reading for Toe, so it can't be changed."
    expect amend(ann, round_id, it => it.entries[0].flow = 5.00) fails e and e.message == reviewed
    expect amend(ann, round_id, it => it.entries[0].flow = none) fails e and e.message == reviewed
    expect amend(ann, round_id, it => it.entries[0].note = "Hi") fails e and e.message == reviewed
    expect amend(ann, round_id, it => it.level = 210.00) fails e and e.kind is :forbidden
    expect amend(ann, round_id, it => it.taken_at = february(2)) fails e and e.kind is :forbidden
    expect ann.send(
      Server.reporting.delete(round_id, Seen.of(amend(ann, round_id, _ => {})))
    ) fails e and e.message.contains("so it can't be deleted")

    // The round's other reading is still its author's to correct.
    corrected = amend(ann, round_id, it => it.entries[1].flow = 7.50)
    expect corrected.entries.map(it => it.flow) == [4.00, 7.50]
  })
}

test "if one of several readings has changed since it was seen, none is accepted" {
  play(() => {
    Scene { eve, ann, round_id, toe, weir } = set_scene()
    _ = amend(ann, round_id, it => match each(1..=7) {
      1 => it.entries[1].flow = 70.00
      2 => it.entries[1].is_cloudy = true
      3 => it.entries[1].note = "Wet patch"
      4 => it.taken_at = february(2)
      5 => it.weather = :heavy_rain
      6 => it.note = "The spillway was running"
      else => it.level = 190.00
    })

    expect give(eve, :normal, [toe, weir]) fails e and e.code == "changed_elsewhere"
    _ = amend(ann, round_id, it => it.entries[0].flow = 4.10)
  })
}

test "a verdict is refused if the reading has gone, is listed twice, or has a newer one" {
  play(() => {
    Scene { eve, ann, round_id, toe, weir } = set_scene()
    _ = amend(ann, round_id, it => it.entries[1].flow = none)
    expect give(eve, :normal, [weir]) fails e and e.message == "That reading has been deleted."
    expect give(eve, :normal, [toe, toe]) fails e and e.message == "A reading is listed twice."
    give(invited("bo", :engineer).0, :concern, [toe])
    expect give(eve, :normal, [toe]) fails e and e.code == "changed_elsewhere"
  })
}

test "when an acceptance races a correction, exactly one of them is saved" {
  play(() => simulate(only: [], () => {
    Scene { eve, ann, round_id, toe, .. } = set_scene()
    saved = ann.send(Server.reporting.sheet(round_id))
    var changed = copy saved
    changed.entries[0].flow = 40.00
    statuses = tasks.map_index(2, i => match i {
      0 => eve.post_call(Server.reviewing.decide(Seen.of([toe]), :normal, "")).status()
      else =>
        ann.post_call(Server.reporting.correct(round_id, calls.Edit.of(saved, changed))).status()
    })

    expect statuses.count(status => status == 200) == 1
    expect ann.send(Server.reporting.sheet(round_id))
      == if statuses[0] == 200 { saved } else { changed }
  }))
}

test "a reading that's set aside as faulty can be reported again for the same time" {
  play(() => {
    Scene { eve, ann, round_id, toe, .. } = set_scene()
    give(eve, :faulty, [toe])
    _ = report_on(ann, 3, 200.00, [(toe.drain_id, 0.40)])
    _ = amend(ann, round_id, it => it.entries[1].flow = 7.50)
  })
}

const repeated = "Toe has another reading from that time. Set that one aside as faulty first."

test "a measurement that's set aside and reported again can't make a band by itself" {
  play(() => {
    Scene { eve, ann, round_id, toe, .. } = set_scene()
    give(eve, :faulty, [toe])
    var copies = facts_in(eve, round_id)[..1].map(it => copy it)
    for _ in 0..2 {
      again = report_on(ann, 3, 200.00, [(toe.drain_id, 4.00)])
      give(eve, :faulty, facts_in(eve, again))
      copies.append(facts_in(eve, again))
    }

    verdict = each(Verdict.normal, :concern)
    expect give(eve, verdict, copies) fails e and e.message == repeated
    give(eve, :normal, [copies[0]])
    expect give(eve, verdict, [copies[1]]) fails e and e.message == repeated

    next_day = report_on(ann, 4, 200.00, [(toe.drain_id, 4.00)])
    expect comparison_in(eve, next_day)
      == Comparison { standing: :no_comparison, band: none, peer_count: 1 }
  })
}

test "a faulty reading can be accepted after all, once the one that replaced it is set aside" {
  play(() => {
    Scene { eve, ann, round_id, toe, .. } = set_scene()
    give(eve, :faulty, [toe])
    first = copy facts_in(eve, round_id)[0]
    second = facts_in(eve, report_on(ann, 3, 200.00, [(toe.drain_id, 0.40)]))
    expect give(eve, :normal, [first]) fails e and e.message == repeated
    give(eve, :faulty, second)
    give(eve, :normal, [first])
  })
}

test "when accepting a faulty reading races its replacement, exactly one of them is saved" {
  play(() => {
    Scene { eve, ann, round_id, toe, .. } = set_scene()
    give(eve, :faulty, [toe])
    seen = Seen.of(List.filled(1, facts_in(eve, round_id)[0]))
    again = sheet_for(february(3), 200.00, [(toe.drain_id, 4.00)])
    statuses = simulate(only: [], () => tasks.map_index(2, i => match i {
      0 => eve.post_call(Server.reviewing.decide(seen, :normal, "")).status()
      else => ann.post_call(Server.reporting.report(again)).status()
    }))

    expect statuses.count(status => status == 200) == 1
    readings = ann.send(Server.drain_record.one(toe.drain_id)).readings
    expect readings.count(it => it.verdict != :faulty) == 1
  })
}

test "a verdict on several readings is saved once and whole, even if the server crashes" {
  set_time_limit(3m)
  play(() => {
    Scene { eve, ann, round_id, toe, weir } = set_scene()
    same_call = eve.with_header("idempotency-key", "first-verdict")
    _ = simulate(
      () => same_call.post_call(Server.reviewing.decide(Seen.of([toe, weir]), :normal, ""))
    )
    give(same_call, :normal, [toe, weir])
    expect facts_in(ann, round_id).map(it => it.review_count) == [1, 1]
  })
}
