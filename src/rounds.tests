import test_tabs { css }
import server/scenarios { TestClient }
import ../share/comparing { Band, Comparison }
import ./account { engineer }
import ./dam { set_tolerance }
import ./main { play }
import ./on_screen { table_rows }
import ./reporting { report_on }
import ./sample_dam { sample_dam }

with scenarios

// How the round's first reading compares.
pub fn comparison_in(user: TestClient, round_id: Str) -> Comparison {
  reading = user.send(Server.rounds.one(round_id)).readings[0]
  Comparison {
    standing: reading.facts.standing,
    band: reading.band,
    peer_count: reading.peer_count,
  }
}

test "a round shows each reading beside its own drain's band" with test_tabs {
  play(() => {
    dam = sample_dam()
    tab = dam.eve.open_tab("/rounds/{dam.latest}")
    expect tab.is_visible("Reported by ann")
    expect tab.texts(css(".stats dd")) == ["200.10 m", "Not noted", "3"]
    expect table_rows(tab) == [
      "Toe | 11.00 | 3.60 to 5.50 | Above its band | Waiting for review | ",
      "Weir | 2.50 | 1.80 to 3.30 | In its band | Waiting for review | ",
      "Pipe | 0.80 | None | No comparison | Waiting for review | ",
    ]
  })
}

test "a reading that's reported late is compared only with those taken before it" {
  play(() => {
    dam = sample_dam()
    late = report_on(dam.ann, 0, 200.00, [(dam.toe, 11.00)])
    dam.judge(late, dam.toe, :normal)
    expect comparison_in(dam.ann, late)
      == Comparison { standing: :no_comparison, band: none, peer_count: 0 }
    expect comparison_in(dam.ann, dam.latest)
      == Comparison { standing: :within, band: Band { low: 3.60, high: 12.10 }, peer_count: 4 }
  })
}

test "a reading leaves the band if its verdict is changed, and comes back if it's accepted again" {
  play(() => {
    dam = sample_dam()
    dam.judge(dam.rounds[0], dam.toe, each(:concern, :faulty))
    expect comparison_in(dam.ann, dam.latest)
      == Comparison { standing: :no_comparison, band: none, peer_count: 2 }
    dam.judge(dam.rounds[0], dam.toe, :normal)
    expect comparison_in(dam.ann, dam.latest).standing is :above
  })
}

test "the dam's settings say what's nearby, and how wide a band is" {
  play(() => {
    dam = sample_dam()
    set_tolerance(dam.eve, 0.29, 10)
    expect comparison_in(dam.ann, dam.latest).peer_count == 1
    set_tolerance(dam.eve, 0.30, 50)
    expect comparison_in(dam.ann, dam.latest).band == Band { low: 2.00, high: 7.50 }
  })
}

test "rounds are listed by when they were taken, newest first, with their counts" with test_tabs {
  play(() => {
    expect engineer().open_tab("/rounds").is_visible("Nobody has reported a round yet.")
    dam = sample_dam()
    mixed = report_on(dam.eve, 7, 200.00, [(dam.toe, 50.00), (dam.weir, 1.00)])
    dam.judge(mixed, dam.toe, :faulty)
    tab = dam.ann.open_tab("/rounds")
    expect table_rows(tab)[..3] == [
      "Feb 10, 2027, 8:00 AM | ann |  | 200.10 m | 3 | 1 | 3",
      "Feb 7, 2027, 8:00 AM | Engineer |  | 200.00 m | 2 | 1 | 1",
      "Feb 4, 2027, 8:00 AM | ann |  | 210.00 m | 3 | 0 | 0",
    ]

    for day in -39..=-20 { _ = report_on(dam.ann, day, 200.00, [(dam.toe, 4.00)]) }
    tab.visit("/rounds?page=2")
    expect table_rows(tab) == ["Dec 23, 2026, 8:00 AM | ann |  | 200.00 m | 1 | 0 | 1"]
  })
}

test "only its author is offered Delete, and only until a reading is reviewed" with test_tabs {
  play(() => {
    dam = sample_dam()
    expect not dam.eve.open_tab("/rounds/{dam.latest}", browser: "office")
      .is_visible("Delete round")
    tab = dam.ann.open_tab("/rounds/{dam.rounds[0]}")
    expect not tab.is_visible("Delete round")
    tab.visit("/rounds/{dam.latest}")
    tab.click("Delete round")
    tab.click("Delete")
    expect tab.address() == "/rounds" and table_rows(tab).size == 4
  })
}
