// Scenes in which an engineer searches the readings that are waiting.
import test_tabs { BrowserTab, css }
import server/scenarios { wait }
import ./main { play }
import ./reporting { amend }
import ./sample_drain { new_toe, noon }

with scenarios, test_tabs

// The days in January of the rows that are listed.
fn days_found(tab: BrowserTab, search: Str) -> List<Int> {
  tab.type(css("input[type=search]"), search)
  wait(1s)
  tab.texts(css("tbody td"))
    .filter_map(cell => (try cell.strip_prefix("Jan ")).cut(',').0.to_int())
    .sorted()
}

test "a row is found by its round's note and weather, and by being cloudy" {
  play(() => {
    toe = new_toe()
    _ = amend(toe.ann, toe.report_at(noon(12), 4.00), it => {
      (it.weather, it.note) = (:heavy_rain, "Sinkhole by the crest")
      it.entries[0].is_cloudy = true
    })

    _ = amend(toe.ann, toe.report_at(noon(13), 4.00), it => it.entries[0].note = "Sinkhole nearby")
    tab = toe.eve.open_tab("/review")
    for search in ["Sinkhole", "No comparison", "Toe", "ann", "200.00"] {
      expect days_found(tab, search) == [12, 13]
    }

    for search in ["crest", "rain", "Heavy rain", "cloudy"] {
      expect days_found(tab, search) == [12]
    }

    for search in ["nearby", "Jan 13"] { expect days_found(tab, search) == [13] }
  })
}

test "a row is found by its mark" {
  play(() => {
    toe = new_toe()
    toe.accept([1, 2], 4.00)
    toe.accept([3], 40.00)
    toe.add(4, 12.00)
    toe.add(5, 4.00)
    tab = toe.eve.open_tab("/review")
    expect days_found(tab, "In its band") == [4, 5]
    expect days_found(tab, "Hangs") == [4]
  })
}
