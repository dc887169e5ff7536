import ../../share/comparing { Band }

fn labels(axis: Axis) -> List<Text> { axis.ticks().map(it => copy it.label) }

expect labels(from_zero([4.00, 17.20])) == ["0", "5", "10", "15", "20"]
expect labels(from_zero([0.00])) == ["0.00", "0.01"]
expect labels(covering(19_930, 20_110)) == ["199.5", "200.0", "200.5", "201.0"]
expect labels(covering(-3, 2)) == ["-0.03", "-0.02", "-0.01", "0.00", "0.01", "0.02"]

test "an axis has room for its values, and a few ticks" (low: i32, span: u16) {
  axis = covering(low, Int(low) + span)
  expect axis.across(low) >= 0.0 and axis.across(Int(low) + span) <= 100.0
  expect 2 <= axis.ticks().size <= 9
}

test "a gap in the band is left empty" {
  steps = [
    Step { from: 0, until: 1, band: Band { low: 1, high: 2 } },
    Step { from: 1, until: 2, band: Band { low: 2, high: 4 } },
    Step { from: 5, until: 6, band: Band { low: 7, high: 9 } },
  ]

  ten = Axis { low: 0, high: 1000 }
  expect band_path(steps, ten, ten).replace(".00", "")
    == "M0,80 10,80 10,60 20,60 20,80 10,80 10,90 0,90ZM50,10 60,10 60,30 50,30Z"
}
