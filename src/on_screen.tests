// What any scene may read off a screen, or do on one.
import test_tabs { BrowserTab, css, in_row }

// What the open dialog asks, or "" if there's none.
pub fn question(tab: BrowserTab) -> Text { tab.texts(css("dialog p")).join(" ") }

// The table on the screen, with a text for each row, and " | " between its cells.
pub fn table_rows(tab: BrowserTab) -> List<Text> {
  width = tab.count(css("thead th"))
  tab.texts(css("tbody :is(td, th)")).chunks(width).map(cells => cells.join(" | "))
}

// Some of Review's rows: all of them, the one with such a cell, or a sample drain's on those days.
pub type Rows = all | showing(Text) | on_days(List<Int>)

pub fn tick(tab: BrowserTab, rows: Rows) {
  match rows {
    :all => tab.click("Select all rows shown")
    :showing(cell) => tab.click(in_row(cell, css("input")))
    :on_days(days) => for day in days {
      tab.click(in_row("Jan {day}, 2026, 12:00 PM", css("input")))
    }
  }
}

pub fn tick_and_accept(tab: BrowserTab, rows: Rows) {
  tick(tab, rows)
  tab.click("Accept selected")
}
