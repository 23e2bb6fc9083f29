// The owner's examples of `merge`, which use the sample table, and some odd plans.
import ./helpers { plan_of, refusal_of, rows_after, shown }
import ./mirror
import ./view { Rows }

const riser = "tank a 12, junction g 0, pipe r 25mm 12 a g"

// The third floor's tee was surveyed both as tee3 and as floor3.
const house = """
  tank roof 12, junction ground 0, pipe riser 25mm 12 roof ground, branch tee3 9 riser 3
  junction floor3 9.2, tap shower 11 6 1, pipe bath 20mm 4 floor3 shower
  """

fn mentions(rows: Rows, name: Str) -> Bool {
  rows.any((key, row) => key.split(':').has(name) or row.words().has(name))
}

test "merging a floor's junction into the riser's tee feeds the floor, and frees its name" {
  expect rows_after(house)["pressure:shower"] == "unfed"

  merged = "{house}, merge tee3 floor3"
  rows = rows_after(merged)
  expect not mentions(rows, "floor3")
  expect rows["junction:tee3"] == "height=9" and rows["on:bath:tee3"] == "at=0"
  expect rows["stretch:bath:tee3:shower"] == "length=4 flow=6 loss=0.22"
  expect rows["pressure:shower"] == "weak 0.72" and rows["parts:tee"] == "count=1"
  expect refusal_of(plan_of(merged), "junction floor3 0") == "accepted"
}

test "a merge may keep either of two junctions, with its own height" {
  rows = rows_after("{house}, Merge FLOOR3 tee3")
  expect not mentions(rows, "tee3")
  expect rows["junction:floor3"] == "height=9.2" and rows["on:riser:floor3"] == "at=3"
  expect rows["stretch:riser:roof:floor3"] == "length=3 flow=6 loss=0.05"
  expect rows["pressure:shower"] == "weak 0.72" and rows["pipe:riser"] == "size=25mm length=12"
}

test "a tank and a tap take the places of a pipe's ends, and the tap then moves with its end" {
  merged = """
    flows real, junction top 6, junction end 1, pipe p 20mm 100 top end
    tank a 6.53, tap t 0 12 4, merge a top, merge t end
    """
  rows = rows_after(merged)
  expect shown(rows, ["on:"]) == "on:p:a at=0\non:p:t at=100" and shown(rows, ["junction:"]) == ""
  expect rows["supply:a"] == "flow=6" and rows["gives:t"] == "flow=6"
  expect rows["pressure:t"] == "weak 1.00"
  expect rows_after("{merged}, length p 120")["on:p:t"] == "at=120"
}

test "a merge makes one of two points at the same spot on a pipe" {
  lines = "{riser}, branch x 9 r 3, branch y 9 r 3, tap s 8 6 1, pipe b 20mm 4 y s, valve v b 1"
  (before, rows) = (rows_after(lines), rows_after("{lines}, merge x y"))
  expect not mentions(rows, "y")
  expect rows["on:r:x"] == "at=3" and rows["on:b:x"] == "at=0"
  expect rows["stretch:r:x:g"] == "length=9 flow=0 loss=0.00"
  expect rows["stretch:b:x:s"] == "length=4 flow=6 loss=0.23"
  for (key, row) in [("on:b:v", "at=1"), ("pressure:s", "ok 3.72"), ("parts:tee", "count=1")] {
    expect before[key] == row and rows[key] == row
  }
}

fn stretches_after(lines: Str) -> Text {
  rows = shown(rows_after("{riser}, {lines}"), ["stretch:"]).lines()
  rows.map(row => row.trim_prefix("stretch:").cut_text(" flow").0).join(", ")
}

test "in a merge, the kept point takes the other's place in the order at a spot" {
  expect stretches_after("branch x 9 r 3, branch y 9 r 3, junction z 9, merge z x")
    == "r:a:z length=3, r:z:y length=0, r:y:g length=9"
}

test "where both merged points are at a spot, the kept one stays in its own place in the order" {
  three = "branch x 9 r 3, branch y 9 r 3, branch z 9 r 3"
  expect stretches_after("{three}, merge x z") == "r:a:x length=3, r:x:y length=0, r:y:g length=9"
  expect stretches_after("{three}, merge z x") == "r:a:y length=3, r:y:z length=0, r:z:g length=9"
}

test "either merged point may be on no pipe, and a closed tap stays as it was" {
  start = "{riser}, tap t 1 6 2, close t"
  expect rows_after("{start}, junction loose 5, merge {each("t", "g", "a")} loose")
    == rows_after(start)
  expect rows_after("{start}, merge t g")
    == rows_after("tank a 12, tap t 1 6 2, close t, pipe r 25mm 12 a t")
}

test "a refused merge is told why, and the kept point is checked first" {
  plan = plan_of("{house}, bend elbow riser 1, valve main riser 1")
  for (line, refusal) in [
    ("merge tee3", "arguments"),
    ("merge tee3 floor3 ground", "arguments"),
    ("merge tee3 TEE3", "arguments"),
    ("merge nobody nobody", "arguments"),
    ("merge riser riser", "arguments"),
    ("merge tee3 a:b", "name"),
    ("merge tee3 nobody", "missing"),
    ("merge nobody shower", "missing"),
    ("merge riser nobody", "kind"),
    ("merge tee3 shower", "kind"),
    ("merge floor3 roof", "kind"),
    ("merge tee3 roof", "kind"),
    ("merge riser floor3", "kind"),
    ("merge floor3 riser", "kind"),
    ("merge elbow floor3", "kind"),
    ("merge floor3 main", "kind"),
  ] {
    expect (line, refusal_of(plan, line)) == (line, refusal)
  }
}

test "a merge that would make a loop is refused" {
  other = each(
    "branch y 9 r 3.001",
    "junction y 9, pipe b 20mm 4 x y",
    "junction y 9, pipe b 20mm 4 g y",
    // There's no length of pipe between x and y, but r and b would meet at both x and w.
    "branch w 9 r 3, tap t 1 6 1, pipe b 20mm 4 w t, branch y 9 b 0",
    // A closed valve stops the water, but not the loop.
    "branch y 9 r 5, valve v r 4, close v",
  )
  plan = plan_of("{riser}, branch x 9 r 3, {other}")
  expect refusal_of(plan, each("merge x y", "merge y x", "merge a y")) == "loop"
}

test "a merge may join two tanks' pipes" {
  rows = rows_after(
    "{riser}, tank b 12, junction h 0, pipe q 25mm 12 b h, tap t 0 12 1, merge t g, merge t h"
  )
  expect shown(rows, ["supply:"]) == "supply:a flow=6\nsupply:b flow=6"
}

test "a full plan takes a merge, and then has room for one more part" {
  full = List.filled_by(2_000, i => "junction j{i + 1} 0").join(", ")
  var phone = mirror.Mirror.new()
  _ = phone.update(Frozen.of(rows_after(full)), 2_000, "rana")
  expect phone.update(Frozen.of(rows_after("{full}, merge j1 j2")), 2_001, "rana")
    == "drop junction:j2\nversion 2001 rana\n"
  expect refusal_of(plan_of("{full}, merge j1 j2, junction more 0"), "junction most 0") == "full"
}
