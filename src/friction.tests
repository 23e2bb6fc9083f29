import ./helpers { round_table }

fn per_100_metres(losses: LossTable, size: Name, flow: F64) -> Text {
  (100.0 * losses.columns[size].loss_per_metre(flow)).to_fixed(3)
}

test "a loss is read from the table, between its rows and beyond them" {
  for (flow, loss) in [
    (0.0, "0.000"),
    (3.0, "2.500"),
    (6.0, "5.000"),
    (9.0, "12.500"),
    (12.0, "20.000"),
    (24.0, "60.000"),
    (48.0, "240.000"),
  ] {
    expect per_100_metres(round_table, "20mm", flow) == loss
  }

  expect per_100_metres(round_table, "25mm", 18.0) == "13.000"
}

test "more flow always loses more" (flow: u16, extra: u16) {
  column = round_table.columns["20mm"]
  less = F64(flow) / 1000.0
  expect column.loss_per_metre(less) < column.loss_per_metre(less + (F64(extra) + 1.0) / 1000.0)
}

test "the slope is how fast the loss grows, between the table's rows and beyond them" (flow: u16) {
  column = round_table.columns["20mm"]
  at = (F64(flow) + 0.5) / 1000.0
  growth = (column.loss_per_metre(at + 1e-4) - column.loss_per_metre(at - 1e-4)) / 2e-4
  expect (column.slope_per_metre(at) - growth).abs() < 1e-9
}

test "a spreadsheet's export is read, with its blank cells" {
  losses = parse("\u{feff}Size,1/2, 2IN\r\nBend,1,2\r\nValve,0,3\r\n,,\r\n5, 4 ,\r\n50,,1\r\n")
  expect losses.columns.keys() == ["1/2", "2in"]
  expect losses.columns["1/2"].last_flow() == 5
  expect losses.columns["2in"].bend == 2 and losses.columns["2in"].valve == 3
  expect per_100_metres(losses, "2in", 5.0) == "0.100"
}

fn problem_with(text: Str) -> Text {
  _ = parse(text) catch BadTable(bad) { return bad.problem }
  "none"
}

test "a bad table is refused, with what's wrong" {
  for (text, problem) in [
    ("", "it needs a row of sizes, a row for bends and one for valves"),
    ("size\nbend\nvalve", "it has no sizes"),
    ("size,a\nbend,1\nvalve,1\n5,1,2", "every row needs as many cells as the first"),
    ("size,a b\nbend,1\nvalve,1", "the size 'a b' has to be one word, with no colon"),
    ("size,a,A\nbend,1,1\nvalve,1,1\n5,1,1", "it has a twice"),
    ("size,a\nvalve,1\nbend,1", "the row 'valve' has to be the one named bend"),
    ("size,a\nbend,1\nvalve,-1", "the valve for a has to be a length in metres"),
    ("size,a\nbend,1\nvalve,1", "it has no losses for a"),
    ("size,a\nbend,1\nvalve,1\ntee,1", "'tee' isn't a flow"),
    ("size,a\nbend,1\nvalve,1\n10001,1", "the flow 10001 is over 10000"),
    ("size,a\nbend,1\nvalve,1\n5,10001", "the loss 10001 is over 10000"),
    ("size,a\nbend,1\nvalve,1\n5,x", "'x' isn't a loss"),
    ("size,a\nbend,1\nvalve,1\n5,0", "flow and loss have to rise from 0, but a at 5 doesn't"),
    ("size,a\nbend,1\nvalve,1\n5,2\n6,1", "flow and loss have to rise from 0, but a at 6 doesn't"),
    ("size,a\nbend,1\nvalve,1\n5,1\n5,2", "flow and loss have to rise from 0, but a at 5 doesn't"),
  ] {
    expect problem_with(text) == problem
  }
}
