import ./helpers { plan_of, refusal_of, round_table, rows_after, shown }
import ./units { Metres }

// These tests' answers were worked out by hand, with the round table.
fn round_rows(lines: Str) -> Rows { rows_after(lines, round_table) }

test "each part and each connection has a row" {
  lines = """
    tank roof 12.50
    tap sink -1 6 0.5
    pipe drop 20mm 15 roof sink
    branch spare 3 drop 9.25
    bend elbow drop 1
    valve main drop 0
    close main
    close sink
    open sink
    """
  expect shown(round_rows(lines), ["tank:", "tap:", "pipe:", "junction:", "bend:", "valve:", "on:"])
    == """
      tank:roof height=12.5
      tap:sink height=-1 flow=6 need=0.5 open
      pipe:drop size=20mm length=15
      junction:spare height=3
      bend:elbow fitted
      valve:main closed
      on:drop:roof at=0
      on:drop:sink at=15
      on:drop:spare at=9.25
      on:drop:elbow at=1
      on:drop:main at=0
      """
}

test "a number may be typed in several ways, and its row has the plain one" {
  (typed, height) =
    each(("1e2", "100"), ("+3", "3"), (".5", "0.5"), ("5.", "5"), ("-0", "0"), ("1.0000", "1"))
  expect shown(round_rows("junction j {typed}"), ["junction:"]) == "junction:j height={height}"
}

const drop = """
  tank roof 12
  tap sink 1 6 1
  pipe drop 20mm 15 roof sink
  branch spare 3 drop 9
  bend elbow drop 1
  """

test "a measurement can be corrected, and the end of a pipe takes its tap along" {
  lines = """
    {drop}
    close sink
    height roof 13
    height sink 2
    height spare 4
    demand sink 9 3
    size drop 25mm
    length drop 11
    """
  expect shown(round_rows(lines), ["tank:", "tap:", "pipe:", "junction:", "on:"]) == """
    tank:roof height=13
    tap:sink height=2 flow=9 need=3 closed
    pipe:drop size=25mm length=11
    junction:spare height=4
    on:drop:roof at=0
    on:drop:sink at=11
    on:drop:spare at=9
    on:drop:elbow at=1
    """
}

test "putting a wrong length right leaves a branch where it was" {
  riser = "tank a 16, junction foot 0, pipe r 25mm 15 a foot, branch b 7 r 9"
  expect refusal_of(plan_of(riser), "length r 9") == "beyond"

  corrected = "{riser}, length r 9.001, length r 15"
  expect shown(round_rows(corrected), ["on:"]) == "on:r:a at=0\non:r:foot at=15\non:r:b at=9"
  expect shown(round_rows("{corrected}, valve v r 15, length r 15, length r 12"), ["on:"])
    == "on:r:a at=0\non:r:foot at=12\non:r:b at=9\non:r:v at=12"
}

test "removing a pipe removes its fittings, and leaves its points" {
  expect shown(round_rows("{drop}, remove drop"), ["tank:", "pipe:", "junction:", "bend:", "on:"])
    == "tank:roof height=12\njunction:spare height=3"
}

test "removing a point or a fitting leaves the pipe as it was" {
  expect shown(round_rows("{drop}, remove spare, remove elbow, disconnect sink drop"), [
    "pipe:", "on:",
  ]) == "pipe:drop size=20mm length=15\non:drop:roof at=0"
}

// The pipe to the shower is drawn from the tap back to the riser.
const house = """
  tank roof 12
  tap yard 1 6 1
  pipe riser 25mm 10 roof yard
  branch upper 9 riser 2
  branch lower 5 riser 6
  tap shower 11 6 1
  pipe bath 20mm 4 shower upper
  tap sink 6 12 2
  pipe kitchen 20mm 5 lower sink
  """

fn flows_after(lines: Str) -> List<Text> {
  shown(round_rows("{house}, {lines}"), ["stretch:"]).lines().map(row => row.words().get(2) else "")
}

test "a stretch carries what the open taps beyond it draw" {
  expect shown(round_rows(house), ["supply:", "stretch:"]) == """
    supply:roof flow=24
    stretch:riser:roof:upper length=2 flow=24 loss=0.40
    stretch:riser:upper:lower length=4 flow=18 loss=0.52
    stretch:riser:lower:yard length=4 flow=6 loss=0.08
    stretch:bath:shower:upper length=4 flow=-6 loss=0.20
    stretch:kitchen:lower:sink length=5 flow=12 loss=1.00
    """
}

test "nothing flows to a closed tap, past a closed valve, or over a point above the water" {
  for (lines, flows) in [
    ("close sink", [12, 6, 6, -6, 0]),
    ("valve v riser 4, close v", [6, 0, 0, -6, 0]),
    ("valve v riser 4, valve w riser 5, close v", [6, 0, 0, -6, 0]),
    ("valve v riser 6, close v", [6, 0, 0, -6, 0]),
    ("valve v riser 0, close v", [0, 0, 0, 0, 0]),
    ("valve v riser 10, close v", [18, 12, 0, -6, 12]),
    ("valve v bath 0, close v", [18, 18, 6, 0, 12]),
    ("valve v bath 4, close v", [18, 18, 6, 0, 12]),
    ("height lower 12.001", [6, 0, 0, -6, 0]),
    ("height lower 12", [24, 18, 6, -6, 12]),
    ("height shower 12.001", [18, 18, 6, 0, 12]),
  ] {
    expect flows_after(lines) == flows.map(flow => "flow={flow}")
  }
}

const results: [Str; 3] = ["pressure:", "weak:", "costliest"]

fn results_after(lines: Str) -> Text { shown(round_rows("{house}, {lines}"), results) }

test "a tap's pressure is the height of the water, less the losses on the way" {
  // The kitchen and the riser both lose 1 m.
  expect shown(round_rows(house), results) == """
    costliest kitchen loss=1.00
    pressure:yard ok 10.00
    pressure:shower weak 0.40
    weak:shower short=0.60
    pressure:sink ok 4.08
    """
}

test "closing a tap raises the pressure at the others" {
  expect results_after("close sink") == """
    costliest riser loss=0.28
    pressure:yard ok 10.72
    pressure:shower weak 0.68
    weak:shower short=0.32
    pressure:sink closed 5.80
    """
}

test "bends and valves lose as much as their length in the table" {
  // At 20 m in 100, the kitchen's bend loses 0.1 m and its valve 0.04 m. The riser's bend loses
  // 0.02 m, for the yard alone.
  expect results_after("bend a kitchen 0, valve b kitchen 5, bend c riser 7") == """
    costliest kitchen loss=1.14
    pressure:yard ok 9.98
    pressure:shower weak 0.40
    weak:shower short=0.60
    pressure:sink ok 3.94
    """
}

test "a tap is weak only below what it needs, and may be asked for more than there is" {
  for (line, row) in [
    ("demand shower 6 0.4", "ok 0.40"),
    ("demand shower 6 0.401", "ok 0.40"),
    ("demand shower 6 0.405", "weak 0.40"),
    ("height shower 11.401", "weak 0.00"),
    ("height shower 12", "weak -0.60"),
  ] {
    expect shown(round_rows("{house}, {line}"), ["pressure:shower"]) == "pressure:shower {row}"
  }
}

test "a tap is unfed until it's connected to a tank, and dry while the water can't get to it" {
  for (lines, row) in [
    ("disconnect sink kitchen", "unfed"),
    ("disconnect lower riser", "unfed"),
    ("remove roof", "unfed"),
    ("close sink, remove kitchen", "unfed"),
    ("valve v kitchen 1, close v", "dry"),
    ("height upper 13", "dry"),
    ("height sink 13", "dry"),
    ("disconnect lower riser, connect lower riser 6", "ok 4.08"),
    ("disconnect lower riser, tank own 10, connect own kitchen 0", "ok 3.00"),
  ] {
    expect shown(round_rows("{house}, {lines}"), ["pressure:sink", "weak:sink"])
      == "pressure:sink {row}"
  }
}

test "no pipe is the costliest while nothing flows" {
  expect shown(round_rows("{house}, close yard, close shower, close sink"), ["costliest"]) == ""
}

test "a flow that's past the end of the table is marked" {
  expect shown(round_rows("{house}, demand sink 48 1"), ["stretch:kitchen"])
    == "stretch:kitchen:lower:sink length=5 flow=48 loss=12.00 off_table"
}

test "a branch that draws nothing changes no pressure, wherever it is" {
  at = Metres.units(each(0..=80) * 125)
  expect results_after("branch spare 0 riser {at}") == shown(round_rows(house), results)
}

const twin_tanks = """
  tank east 12
  tank west 12
  pipe manifold 20mm 10 east west
  branch tee 11 manifold 5
  tap sink 2 24 1
  pipe drop 25mm 10 tee sink
  """

test "joined tanks share the flow, so that the losses between them match their levels" {
  for (lines, east, west, pressure) in [
    ("open sink", 12, 12, "7.00"),
    // 18 L/min lose 2 m on the way to the tee, and 6 L/min lose 0.25 m.
    ("height east 13.75", 18, 6, "7.75"),
    ("height west 13.75", 6, 18, "7.75"),
    ("valve v manifold 9, close v", 24, 0, "5.00"),
  ] {
    rows = round_rows("{twin_tanks}, {lines}")
    expect shown(rows, ["supply:east"]) == "supply:east flow={east}"
    expect shown(rows, ["supply:west"]) == "supply:west flow={west}"
    expect shown(rows, ["pressure:"]) == "pressure:sink ok {pressure}"
  }
}

test "a higher tank fills a lower one" {
  expect shown(round_rows("{twin_tanks}, close sink, height east 14"), ["supply:", "pressure:"])
    == "supply:east flow=12\nsupply:west flow=-12\npressure:sink closed 11.00"
}

test "beyond a lower tank, the pressure is that tank's" {
  lines = "tank top 20, tank low 8, pipe a 20mm 20 top low, tap sink 0 6 1, pipe b 20mm 10 low sink"
  expect shown(round_rows(lines), ["supply:", "pressure:"])
    == "supply:top flow=24\nsupply:low flow=-18\npressure:sink ok 7.50"
}

test "filling a tank from a higher one doesn't lift its water over a ridge" {
  lines = """
    tank low 8
    junction ridge 25
    tap sink 0 6 1
    pipe up 20mm 18 low ridge
    pipe down 20mm 26 ridge sink
    """
  expect shown(round_rows(lines), ["pressure:"]) == "pressure:sink dry"
  expect shown(round_rows("{lines}, tank top 30, pipe fill 20mm 25 top low"), ["pressure:"])
    == "pressure:sink dry"
}

test "a tap above its own tank takes no water from the others, though a higher tank fills that" {
  lines = """
    tank top 20
    tank low 8
    tap sink 6 6 1
    tap attic 15 24 1
    pipe fill 20mm 20 top low
    pipe kitchen 20mm 5 low sink
    pipe up 20mm 10 sink attic
    """
  expect shown(round_rows(lines), ["pressure:"]) == "pressure:sink ok 1.75\npressure:attic dry"
}

// The head at the ridge is 10 m, so the water has to siphon.
test "water is taken to cross a ridge that only friction would keep it from, with a warning" {
  lines = "tank roof 12, tap sink 0 12 1, pipe p 20mm 22 roof sink, branch ridge 11.9 p 10"
  expect shown(round_rows(lines), ["pressure:", "siphon:"])
    == "pressure:sink ok 7.60\nsiphon:sink ridge pressure=-1.90"
}

test "tanks at different levels with no pipe between them are marked" {
  expect shown(round_rows("{house}, tank other 11, connect other riser 0"), ["supply:other"])
    .ends_with(" unsettled")
  expect shown(round_rows("{house}, tank other 12, connect other riser 0"), ["pressure:"])
    == shown(round_rows(house), ["pressure:"])
}

test "tanks with no pipe between them are marked even if their levels are a millimetre apart" {
  level = each("11.99", "11.995", "11.999")
  expect shown(round_rows("{house}, tank other {level}, connect other riser 0"), ["supply:other"])
    .ends_with(" unsettled")
}

test "the parts list adds up each size, whether or not it's connected" {
  lines = "bend a riser 1, bend b bath 1, bend c kitchen 1, valve d riser 0, disconnect lower riser"
  expect shown(round_rows("{house}, {lines}"), ["parts:"]) == """
    parts:pipe:25mm length=10
    parts:pipe:20mm length=9
    parts:bend:25mm count=1
    parts:bend:20mm count=2
    parts:valve:25mm count=1
    parts:tee count=1
    parts:tap count=3
    parts:tank count=1
    """
  expect shown(round_rows(""), ["parts:"]) == ""
}

test "the parts list follows a removal, a new size and a new length" {
  fitted = "{house}, bend a bath 1, valve b bath 2"
  shortened = "disconnect yard riser, disconnect lower riser, length riser 6, connect lower riser 6"
  for (line, rows) in [
    ("remove bath", "pipe:25mm 10, pipe:20mm 5, tee 1"),
    ("remove lower, remove a", "pipe:25mm 10, pipe:20mm 9, valve:20mm 1, tee 1"),
    ("size bath 25mm", "pipe:25mm 14, pipe:20mm 5, bend:25mm 1, valve:25mm 1, tee 2"),
    ("length riser 12.5", "pipe:25mm 12.5, pipe:20mm 9, bend:20mm 1, valve:20mm 1, tee 2"),
    // The riser then ends at the branch to the kitchen, and runs through the yard's tap.
    (
      "{shortened}, connect yard riser 6",
      "pipe:25mm 6, pipe:20mm 9, bend:20mm 1, valve:20mm 1, tee 2",
    ),
    (shortened, "pipe:25mm 6, pipe:20mm 9, bend:20mm 1, valve:20mm 1, tee 1"),
  ] {
    listed = shown(round_rows("{fitted}, {line}"), [
      "parts:pipe", "parts:bend", "parts:valve", "parts:tee",
    ])
    expect listed.replace("parts:", "").replace("length=", "").replace("count=", "")
      == rows.replace(", ", "\n")
  }
}

test "a tee is listed wherever the water divides" {
  for (lines, tees) in [
    ("open sink", 2),
    ("branch spare 3 riser 8", 2),
    ("tap t 3 6 1, connect t riser 8", 3),
    ("tap t 3 6 1, pipe p 20mm 1 upper t", 3),
    ("tap t 3 6 1, pipe p 20mm 1 yard t", 3),
    ("tap t 3 6 1, branch b 12 riser 0, pipe p 20mm 1 b t", 3),
  ] {
    expect shown(round_rows("{house}, {lines}"), ["parts:tee"]) == "parts:tee count={tees}"
  }
}

test "a tank that sits right on a junction adds no loss of its own, even to a torrent" {
  lines = "tank top 15, junction j 0, pipe p 20mm 1 top j, tank low 0, connect low p 1"
  expect shown(round_rows(lines), ["supply:"]) == "supply:top flow=120\nsupply:low flow=-120"
}
