// A small dam for scenes, whose answers are easy to work out by hand.
//
//   February   Lake     Toe     Weir   Pipe
//   1          199.80    4.00    2.00          accepted
//   2          200.00    5.00    2.40          accepted
//   3          200.40    4.50    3.00          accepted
//   4          210.00   12.00    6.00   1.00   accepted
//   10         200.10   11.00    2.50   0.80   waiting
//
// So on the 10th the toe drain is above its band of 3.60 to 5.50, though 11 is ordinary for a high
// lake. The weir is in its band of 1.80 to 3.30 and isn't marked, and the pipe has no comparison.
import server/scenarios { TestClient }
import ../share/terms { Verdict }
import ./account { engineer }
import ./drains { add_drain }
import ./people { attendant }
import ./readings { Facts }
import ./reporting { report_on }
import ./reviewing { give }
import ./rounds

// Eve is the engineer, and Ann reported the rounds. The rest are ids.
pub data SampleDam {
  eve: TestClient,
  ann: TestClient,
  toe: Text,
  weir: Text,
  pipe: Text,
  rounds: List<Text>,
  latest: Text,
}

pub fn sample_dam() -> SampleDam {
  (eve, ann) = (engineer(), attendant("ann"))
  (toe, weir, pipe) = (add_drain(eve, "Toe"), add_drain(eve, "Weir"), add_drain(eve, "Pipe"))
  ids: List<Text> = [
    report_on(ann, 1, 199.80, [(toe, 4.00), (weir, 2.00)]),
    report_on(ann, 2, 200.00, [(toe, 5.00), (weir, 2.40)]),
    report_on(ann, 3, 200.40, [(toe, 4.50), (weir, 3.00)]),
    report_on(ann, 4, 210.00, [(toe, 12.00), (weir, 6.00), (pipe, 1.00)]),
  ]

  give(eve, :normal, ids.flat_map(id => facts_in(eve, id)))
  latest = report_on(ann, 10, 200.10, [(toe, 11.00), (weir, 2.50), (pipe, 0.80)])
  SampleDam { eve, ann, toe, weir, pipe, rounds: ids, latest }
}

pub fn facts_in(user: TestClient, round_id: Str) -> List<Facts> {
  user.send(Server.rounds.one(round_id)).readings.map(reading => copy reading.facts)
}

// Has Eve give a verdict on one reading.
pub fn SampleDam.judge(self, round_id: Str, drain_id: Str, verdict: Verdict, note: Str = "") {
  give(@eve, verdict, facts_in(@eve, round_id).filter(it => it.drain_id == drain_id), note)
}
