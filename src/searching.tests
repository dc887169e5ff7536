// Scenes in which an engineer searches the readings that are waiting.
import test_tabs { BrowserTab, css }
import server/scenarios { wait }
import ../share/terms { Weather }
import ../share/units { Flow }
import ./main { play }
import ./on_screen { table_rows }
import ./reporting { amend }
import ./sample_drain { new_toe, noon, toe_with }
import ./sample_logbook { logbook_note }

with scenarios, test_tabs

// The days in January of the rows that are listed.
fn days_found(tab: BrowserTab, search: Str) -> List<Int> {
  tab.type(css("input[type=search]"), search)
  wait(1s)
  tab.texts(css("tbody td"))
    .filter_map(cell => (try cell.strip_prefix("Jan ")).cut(',').0.to_int())
    .sorted()
}

test "a row is found by its round's note and weather, and by being cloudy" {
  play(() => {
    toe = new_toe()
    _ = amend(toe.ann, toe.report_at(noon(12), 4.00), it => {
      (it.weather, it.note) = (:heavy_rain, "Sinkhole by the crest")
      it.entries[0].is_cloudy = true
    })

    _ = amend(toe.ann, toe.report_at(noon(13), 4.00), it => it.entries[0].note = "Sinkhole nearby")
    tab = toe.eve.open_tab("/review")
    for search in ["Sinkhole", "No comparison", "Toe", "ann", "200.00"] {
      expect days_found(tab, search) == [12, 13]
    }

    for search in ["crest", "rain", "Heavy rain", "cloudy"] {
      expect days_found(tab, search) == [12]
    }

    for search in ["nearby", "Jan 13"] { expect days_found(tab, search) == [13] }
  })
}

test "a row is found by its mark" {
  play(() => {
    toe = new_toe()
    toe.accept([1, 2], 4.00)
    toe.accept([3], 40.00)
    toe.add(4, 12.00)
    toe.add(5, 4.00)
    tab = toe.eve.open_tab("/review")
    expect days_found(tab, "In its band") == [4, 5]
    expect days_found(tab, "Hangs") == [4]
  })
}

test "a row that's both marked and cloudy shows each badge, and is found by either" {
  play(() => {
    toe = toe_with([4.00, 4.00, 40.00], waiting: [12.00, 4.00])
    _ = amend(toe.ann, toe.round_on(4), it => it.entries[0].is_cloudy = true)
    tab = toe.eve.open_tab("/review")
    for search in ["Hangs", "Cloudy"] {
      expect days_found(tab, search) == [4]
      expect tab.texts(css("tbody .badge")) == ["In its band", "Hangs on one reading", "Cloudy"]
    }
  })
}

// The words are read off the screen, so whatever is added to these cells has to be found too.
test "each word under Standing and Note finds just the rows that show it, and no hidden word does" {
  set_time_limit(3m)
  play(() => {
    toe = new_toe()
    toe.accept([1, 2], 4.00)
    toe.accept([3], 40.00)
    flows: List<Flow> = [4.00, 12.00, 50.00, 1.00]
    round_notes: List<Text> = [logbook_note, "Gauge stuck", ""]
    weathers: List<Weather?> = Weather.all.map(it => some(it)) + [none]
    for i, weather in weathers {
      round = toe.report_at(noon(10 + i), flows[i % 4], level: if i < 4 { 200.00 } else { 210.00 })
      _ = amend(toe.ann, round, it => {
        (it.weather, it.note) = (weather, round_notes[i % 3])
        it.entries[0].is_cloudy = i % 2 == 1
        it.entries[0].note = if i == 2 { "Fine silt" } else { "" }
      })
    }

    tab = toe.eve.open_tab("/review")
    shown = table_rows(tab).map(row => {
      cells = row.lower_ascii().replace("on the round:", " ").split('|').list()
      day = cells[2].words().list()[1].cut(',').0.to_int() else panic("it has a date")
      (day, "{cells[7]} {cells[8]}".replace("·", " "))
    })

    expect shown.size == weathers.size
    words = Set.of(shown.flat_map(it => it.1.words().list().map(word => Text(word))))
    for word in words.into_list() + ["logbook", "thaw", "true"] {
      expect (word, days_found(tab, word))
        == (word, shown.filter(it => it.1.contains(word)).map(it => it.0).sorted())
    }
  })
}
