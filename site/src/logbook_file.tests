// What's read from the first two drains' columns, or else why it can't be.
fn outcome(text: Str) -> Text {
  rows = split(text).read([0, 1]) catch problem { return problem.reason }
  rows
    .map(row => {
      flows = row.flows.map(flow => flow?.text() else "-").join(" ")
      "{row.number}: {row.day} {row.time} {row.level} {flows}"
    })
    .join("; ")
}

const headings = "Date,Level,Toe,Weir,Remarks\n"

test "a row has a date, perhaps a time, a level and whichever flows were measured" {
  expect split("\u{feff}{headings}").drain_names == ["Toe", "Weir", "Remarks"]
  expect outcome("{headings}2026-03-09,200.5,4,,windy\r\n,,,,\n 2026-03-10 08:30 ,201, 0 ,2.25")
    == "2: 2026-03-09 00:00:00 200.50 4.00 -; 4: 2026-03-10 08:30:00 201.00 0.00 2.25"
  expect outcome("{headings}2026-03-09,200.5,4") == "2: 2026-03-09 00:00:00 200.50 4.00 -"
}

test "a file with semicolons may have decimal commas" {
  expect outcome("Date;Level;Toe;Weir\n2026-03-09;200,5;4,25;1")
    == "2: 2026-03-09 00:00:00 200.50 4.25 1.00"
}

test "in a file with semicolons, a point that may mark the thousands is refused" {
  start = "Date;Level;Toe;Weir\n2026-03-09"
  expect outcome("{start};1.200;4;1").starts_with("Row 2 has “1.200” where it needs a lake level")
  expect outcome("{start};200;1.250;1").starts_with("Row 2 has “1.250” where it needs a flow")
  expect outcome("{start};200.5;1.25;1") == "2: 2026-03-09 00:00:00 200.50 1.25 1.00"
}

test "in a file with semicolons, a comma that may mark the thousands is refused too" {
  start = "Date;Lake level;Toe;Weir\n2026-01-05"
  expect outcome("{start};200.50;980\n2026-01-12;200.60;1,250\n2026-01-19;200.70;12,500")
    .starts_with("Row 3 has “1,250” where it needs a flow for Toe")
  expect outcome("{start};1,200;4").starts_with("Row 2 has “1,200” where it needs a lake level")
  expect outcome("{start};200,500;4").starts_with("Row 2 has “200,500” where it needs a lake level")
  expect outcome("{start};1200,5;1250\n2026-01-12;200,50;1,25")
    == "2: 2026-01-05 00:00:00 1200.50 1250.00 -; 3: 2026-01-12 00:00:00 200.50 1.25 -"
}

test "in a file with commas, a point is always the decimal mark" {
  expect outcome("{headings}2026-01-19,200.50,1.250") == "2: 2026-01-19 00:00:00 200.50 1.25 -"
}

// As a spreadsheet would write it, with only the decimals that it needs.
fn written(hundredths: Int, decimal_mark: Str, thousands_mark: Str) -> Text {
  whole = (hundredths / 100).with_commas().replace(",", thousands_mark)
  if hundredths % 100 == 0 {
    whole
  } else {
    "{whole}{decimal_mark}{(hundredths % 100).zero_pad(2)}"
  }
}

// Every pair of marks is tried with each separator, whether or not they usually go together. But a
// point is always the decimal mark in a file with commas.
test "however a flow or a level is written, it's read as itself or refused" (any_flow: Flow) {
  (separator, decimal_mark, grouping) = (each(",", ";"), each(".", ","), each(",", ".", " ", "'"))
  if grouping == decimal_mark or (separator, grouping) == (",", ".") { return }

  is_level = each(true, false)
  drawn = if is_level { any_flow.units % 900_001 } else { any_flow.units }
  hundredths = each(drawn, drawn / 1_000 * 1_000)
  plain = written(hundredths, decimal_mark, "")
  cell = each(copy plain, written(hundredths, decimal_mark, grouping))
  number = LitresAMinute.units(hundredths)
  (cells, expected) = if is_level {
    ("\"{cell}\"|4", "{number} 4.00")
  } else {
    ("200|\"{cell}\"", "200.00 {number}")
  }

  found = outcome("Date|Level|Toe|Weir\n2026-03-09|{cells}|".replace("|", separator))
  may_be_refused = cell != plain or (separator, decimal_mark) == (",", ",")
  expect found == "2: 2026-03-09 00:00:00 {expected} -"
    or (may_be_refused and found.starts_with("Row 2 has “{cell}” where it needs"))
}

test "a cell that can't be read is named, and never guessed at" {
  expect outcome("{headings}03/04/2026,200,4,")
    .starts_with("Row 2 has “03/04/2026” where it needs a date")
  expect outcome("{headings}2026-03-09,{each("", "high", "9001")},4,")
    .contains("needs a lake level")
  expect outcome("{headings}2026-03-09,200,4,{each("dry", "-1", "1.234", "\"1,250\"")}")
    .contains("needs a flow for Weir")
  expect outcome("{headings}2026-03-09,200,5,4,2,windy")
    == "Row 2 has more cells than there are headings."
}

test "a file that has no headings or is too long is refused" {
  expect outcome(each("", "hello", "2026-03-09,200,4,5"))
    .starts_with("The first row needs headings")
  expect outcome(headings + "2026-03-09,200,4,5\n".repeat(2_501)).starts_with("That's over 5,000")
}

test "no text makes the reader panic" (text: Text) { _ = outcome(each(text, "{headings}{text}")) }
