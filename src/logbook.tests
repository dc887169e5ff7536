import test_tabs { BrowserTab, css, open_blank_tab }
import server/scenarios
import ./account { engineer, sign_in_by_form }
import ./drains { add_drain }
import ./main { play }
import ./on_screen { table_rows }
import ./people { attendant }
import ./reporting { february, sheet_for }
import ./sample_dam { sample_dam }
import ./review_queue { waiting_count }

with scenarios

pub fn choose_file(tab: BrowserTab, text: Str) {
  tab.add_file("logbook.csv", "text/csv", text)
  tab.drop_files(css(".drop-zone"), ["logbook.csv"])
}

test "an engineer copies in a logbook, in their own time zone, and its readings wait for review"
    with test_tabs {
  play(() => {
    eve = engineer()
    _ = add_drain(eve, "Toe")
    tab = open_blank_tab()
    tab.set_time_zone("America/Denver")
    tab.visit("/setup")
    sign_in_by_form(tab, "admin", "a-password")
    choose_file(
      tab,
      "Date,Level,Rain,Weir,toe\u{200b}\n2026-03-09,200.5,12,,4\n2026-07-10 08:30,201,0,2.25,5\n",
    )
    expect tab.has_text(
      css(".summary"),
      "2 readings in 2 rounds, from Mar 9, 2026 to Jul 10, 2026.",
    )
    tab.click("Add Weir as a drain")
    expect tab.has_text(css(".summary"), "3 readings in 2 rounds")
    tab.click("Copy them in")
    expect table_rows(tab) == [
      " | Toe | Mar 9, 2026, 12:00 AM | Engineer | 200.50 | 4.00 | None | No comparison | ",
      " | Toe | Jul 10, 2026, 8:30 AM | Engineer | 201.00 | 5.00 | None | No comparison | ",
      " | Weir | Jul 10, 2026, 8:30 AM | Engineer | 201.00 | 2.25 | None | No comparison | ",
    ]
    expect "{eve.send(Server.review_queue.get()).readings[1].facts.taken_at}".starts_with(
      "2026-07-10T14:30"
    )
  })
}

test "the note that a logbook's rounds get doesn't stop their readings being routine"
    with test_tabs {
  play(() => {
    tab = sample_dam().eve.open_tab("/setup")
    choose_file(tab, "Date,Level,Toe\n2027-02-11,200,4.5")
    tab.click("Copy them in")
    expect tab.is_visible("Accept 2 routine readings")
  })
}

test "a row that's wrong is named, and nothing is copied in" with test_tabs {
  play(() => {
    eve = sample_dam().eve
    tab = eve.open_tab("/setup")
    start = "Date,Level,Toe\n2026-03-09,200,4\n"
    choose_file(tab, "{start}2026-03-10,200,lots")
    expect tab.has_text(css(".preview"), "Row 3 has “lots”") and not tab.is_visible("Copy them in")

    choose_file(tab, "{start}2027-02-10 08:00,200,4")
    tab.click("Copy them in")
    expect tab.has_text(
      css("body"),
      "Row 3: Toe already has a reading from that time. Nothing was copied in.",
    )
    choose_file(tab, "{start}2028-01-01,200,4")
    tab.click("Copy them in")
    expect tab.has_text(css("body"), "Row 3: That time hasn't come yet.")
    expect waiting_count(eve) == 3
  })
}

test "a logbook with a flow of 1,250 is refused, and goes in once that's 1250" with test_tabs {
  play(() => {
    eve = engineer()
    _ = add_drain(eve, "Toe")
    tab = eve.open_tab("/setup")
    start = "Date;Lake level;Toe\n2026-01-05;200.50;980\n2026-01-12;200.60"
    choose_file(tab, "{start};1,250\n2026-01-19;200.70;12,500")
    expect tab.has_text(css(".preview"), "Row 3 has “1,250”") and not tab.is_visible("Copy them in")
    expect waiting_count(eve) == 0

    choose_file(tab, "{start};1250\n2026-01-19;200.70;12,5")
    tab.click("Copy them in")
    expect eve.send(Server.review_queue.get()).readings.map(it => it.facts.flow)
      == [980.00, 1250.00, 12.50]
  })
}

test "a drain's flows aren't taken for the lake level, and the column that is gets named"
    with test_tabs {
  play(() => {
    tab = sample_dam().eve.open_tab("/setup")
    choose_file(
      tab,
      each("Date,Toe,Weir\n2026-03-09,4,2", "Date,Toe,Level,Weir\n2026-03-09,4,200,2"),
    )
    expect tab.has_text(
      css(".preview"),
      "The second column needs the lake level, but Toe is a drain.",
    )
    expect not tab.is_visible("Copy them in")

    choose_file(tab, "Date,Rain,Level,Toe\n2026-03-09,12,200,4\n2026-03-10,0,201,4")
    expect tab.has_text(
      css(".preview"),
      "The lake level comes from “Rain”, and runs from 0.00 m to 12.00 m.",
    )
  })
}

test "only an engineer copies in a logbook, and only one of a size that the page would send" {
  play(() => {
    eve = engineer()
    row = Row { number: 2, sheet: sheet_for(february(1), 200.00, [(add_drain(eve, "Toe"), 4.00)]) }
    expect attendant("ann").send(Server.logbook.copy_in([row])) fails e and e.kind is :forbidden
    var crowded = copy row
    crowded.sheet.entries = List.filled(5_001, row.sheet.entries[0])
    expect eve.send(Server.logbook.copy_in([crowded])) fails e
      and e.message == "Copy in up to 5000 readings at a time."
  })
}
