// Answers that follow the rules but could mislead a plumber, so README.md warns of each. They use
// the sample table.
import ./helpers { plan_of, refusal_of, rows_after }

test "a valve right at a tee is on the side toward the pipe's start" {
  (ends, pressure) = each(("a low", "dry"), ("low a", "ok 4.73"))
  rows = rows_after("""
    tank a 12, tap low 0 6 1, pipe r 25mm 12 {ends}
    branch b 6 r 6, tap t 7 6 1, pipe q 20mm 3 b t, valve v r 6, close v
    """)
  expect rows["pressure:t"] == pressure and rows["pressure:low"] == "dry"
}

test "a pipe runs through a tap that's connected straight to it, but not one on a branch" {
  direct = """
    tank a 12, tap low 0 6 1, pipe r 25mm 12 a low
    tap heater 12.5 6 1, connect heater r 1, close heater
    """
  expect rows_after(direct)["pressure:low"] == "dry"

  rows = rows_after("{direct}, disconnect heater r, branch b 11 r 1, pipe h 20mm 2 b heater")
  expect rows["pressure:low"] == "ok 11.78" and rows["pressure:heater"] == "dry"
}

test "a tap that's connected where a pipe ends at a junction lists a tee, until they're merged" {
  lines = "tank a 12, junction g 0, pipe r 25mm 12 a g, tap t 0 6 1, connect t r 12"
  connected = rows_after(lines)
  expect connected["parts:tee"] == "count=1" and connected["pressure:t"] == "ok 11.78"

  merged = rows_after("{lines}, merge t g")
  expect not merged.has("parts:tee") and merged["pressure:t"] == "ok 11.78"
}

test "a siphon that's too deep to work is still shown delivering" {
  rows = rows_after("""
    flows real, tank a 40, junction e 39, tap t 0 12 1, pipe p 16mm 40 a e, pipe q 25mm 39 e t
    tap u 35 6 1, connect u p 10
    """)
  expect rows["siphon:t"] == "e pressure=-13.33"
  expect rows["pressure:t"] == "ok 23.12" and rows["gives:t"] == "flow=12"
  expect rows["pressure:u"] == "weak 0.21" and rows["gives:u"] == "flow=2.727"
}

test "a closed valve has to stand in for a float valve" {
  lines = """
    flows real, tank roof 12, tank well 0, pipe r 25mm 12 roof well
    tap t 9 6 1, connect t r 3
    """
  draining = rows_after(lines)
  expect draining["supply:well"] == "flow=-51.755" and draining["gives:t"] == "flow=0"

  shut = rows_after("{lines}, valve v r 12, close v")
  expect shut["supply:well"] == "flow=0"
  expect shut["gives:t"] == "flow=6" and shut["pressure:t"] == "ok 2.95"
}

test "a tee that was entered at two spots can be merged once one is taken off the pipe" {
  lines = """
    tank a 12, junction g 0, pipe r 25mm 12 a g
    branch x 9 r 3, branch y 9 r 3.1, tap s 8 6 1, pipe b 20mm 4 y s
    """
  expect refusal_of(plan_of(lines), "merge x y") == "loop"

  rows = rows_after("{lines}, disconnect y r, merge x y")
  expect rows["pressure:s"] == "ok 3.72" and rows["parts:tee"] == "count=1"
}

test "of two tanks at one spot just the lower is unsettled, unless a third is above both" {
  riser = "tap t 0 6 1, pipe r 25mm 22 top t"
  pair = "tank low 11, connect low r 10, tank high 12, connect high r 10"
  (top, marked) = each(("junction", "low"), ("tank", "high"))
  rows = rows_after("{top} top 20, {riser}, {pair}")
  expect rows.keys().filter(key => rows[key].ends_with(" unsettled")) == ["supply:{marked}"]
}
