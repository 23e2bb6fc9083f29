// The owner's examples of `flows real`, which use the sample table, and some odd plans.
import ./helpers { rows_after, shown }

const long_pipe = "tank a 6.53, tap t 0 12 4, pipe p 20mm 100 a t"

test "a tap gives what its pressure allows, and stated brings the old rows back" {
  stated = rows_after(long_pipe)
  expect stated["pressure:t"] == "weak -13.47"

  rows = rows_after("{long_pipe}, flows real")
  expect rows["flows"] == "real"
  expect rows["gives:t"] == "flow=6" and rows["supply:a"] == "flow=6"
  expect rows["pressure:t"] == "weak 1.00" and rows["weak:t"] == "short=3.00"
  expect rows["stretch:p:a:t"] == "length=100 flow=6 loss=5.53"
  expect rows["costliest"] == "p loss=5.53"
  expect rows_after("{long_pipe}, flows real, flows stated").entry_list() == stated.entry_list()
}

test "a high tap may really get nothing until a low one is closed" {
  building = """
    flows real, tank a 12, tap low 0 12 1, pipe m 20mm 20 a low
    branch b 8 m 10, tap top 11 6 1, pipe up 20mm 4 b top
    """
  var rows = rows_after(building)
  expect shown(rows, ["gives:"]) == "gives:top flow=0\ngives:low flow=12"
  expect shown(rows, ["pressure:"]) == "pressure:low ok 8.00\npressure:top weak -1.00"
  expect shown(rows, ["weak:"]) == "weak:top short=2.00" and shown(rows, ["siphon:"]) == ""

  rows = rows_after("{building}, close low")
  expect shown(rows, ["gives:"]) == "gives:top flow=4.433"
  expect shown(rows, ["pressure:"]) == "pressure:low closed 11.68\npressure:top weak 0.55"
  expect rows_after("{building}, close low, bend e up 2, valve v up 1")["gives:top"] == "flow=4.388"
}

test "siphons follow the real flows, and a dry tap has no row for what it gives" {
  hump = "{long_pipe}, branch e 5.5 p 10"
  var rows = rows_after(hump)
  expect rows["siphon:t"] == "e pressure=-0.97"
  expect not rows_after("{hump}, flows real").has("siphon:t")

  rows = rows_after("{hump}, flows real, height e 6.4")
  expect rows["siphon:t"] == "e pressure=-0.42" and rows["gives:t"] == "flow=6"

  rows = rows_after("{hump}, flows real, height e 7")
  expect rows["pressure:t"] == "dry" and not rows.has("gives:t")
}

test "a tank that gave water may really be filling" {
  two_tanks = """
    tank high 12, tank low 10, junction j 8, tap t 9 18 4
    pipe a 20mm 10 high j, pipe b 20mm 10 low j, pipe c 20mm 5 j t
    """
  stated = rows_after(two_tanks)
  expect stated["supply:low"] == "flow=4.932"

  rows = rows_after("{two_tanks}, flows real")
  expect rows["gives:t"] == "flow=7.789" and rows["pressure:t"] == "weak 0.75"
  expect shown(rows, ["supply:"]) == "supply:high flow=11.243\nsupply:low flow=-3.454"
  expect rows["costliest"] == "a loss=1.79"
}

test "a tap that needs nothing is judged as needing 0.1, and still shows what was entered" {
  points = "flows real, tank a 1.17, tap t 0 7.5 0"
  var rows = rows_after(points)
  expect rows["pressure:t"] == "unfed" and not rows.has("gives:t")

  rows = rows_after("{points}, pipe p 20mm 20 a t")
  expect rows["gives:t"] == "flow=6"
  expect rows["pressure:t"] == "weak 0.06" and rows["weak:t"] == "short=0.04"
  expect rows["tap:t"] == "height=0 flow=7.5 need=0 open"
}

test "a wider riser serves more floors, until the two settings agree" {
  floors = """
    flows real, tank roof 14, tap t0 1 18 2, pipe r 25mm 15 roof t0
    tap t1 4 18 2, tap t2 7 18 2, tap t3 10 18 2
    connect t1 r 12, connect t2 r 9, connect t3 r 6
    """
  var rows = rows_after(floors)
  expect shown(rows, ["gives:"]) == """
    gives:t3 flow=0
    gives:t2 flow=8.389
    gives:t1 flow=17.615
    gives:t0 flow=18
    """
  expect shown(rows, ["siphon:"])
    == List.filled_by(3, i => "siphon:t{2 - i} t3 pressure=-0.38").join("\n")

  rows = rows_after("{floors}, size r 32mm")
  expect shown(rows, ["gives:"]) == """
    gives:t3 flow=13.096
    gives:t2 flow=18
    gives:t1 flow=18
    gives:t0 flow=18
    """
  expect rows["pressure:t3"] == "weak 1.06" and shown(rows, ["siphon:"]) == ""

  rows = rows_after("{floors}, size r 40mm")
  expect shown(rows, ["gives:"]) == List.filled_by(4, i => "gives:t{3 - i} flow=18").join("\n")
  rows.retain((key, _) => key.cut(':').0 is not "flows" | "gives")
  expect rows_after("{floors}, size r 40mm, flows stated") == rows
}

test "a tap that's level with a filling tank, and right beside it, gives nothing" {
  filling = "flows real, tank high 12, tank low 9, pipe p 20mm 1 high low"
  expect rows_after("{filling}, tap t 9 1000 0, connect t p 1")["gives:t"] == "flow=0"
}

test "taps at one spot share what comes, and their rounding doesn't add up" {
  main = "flows real, tank a 6.53, junction end 0, pipe p 20mm 100 a end"
  taps = List.filled_by(480, i => "tap t{i} 0 0.025 4, connect t{i} p 100")
  rows = rows_after("{main}, {taps.join(", ")}")
  expect rows["supply:a"] == "flow=6"
  for i in 0..480 { expect rows["gives:t{i}"] is "flow=0.012" | "flow=0.013" }
}

test "a tap between tanks that can't settle is unsettled, and one that's apart from them isn't" {
  rows = rows_after("""
    flows real, tap t 0 12 20, junction end 0, pipe p 20mm 1 t end
    tank high 12, connect high p 0, junction top 0, pipe q 20mm 1 t top
    tank low 9, connect low q 0
    tank a 6.53, tap apart 0 12 4, pipe r 20mm 100 a apart
    """)
  expect rows["supply:low"].ends_with(" unsettled") and rows["gives:apart"] == "flow=6"
  expect rows["gives:t"].ends_with(" unsettled")
}
