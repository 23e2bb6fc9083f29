import ./helpers { rows_after }
import ./units { Head }

test "a tap with all that it needs isn't weak, though its pressure is rounded down" {
  drop = "tank a 12, tap w 10.893 6 1.052, pipe z 20mm 0.99 a w"
  var rows = rows_after(drop)
  expect rows["pressure:w"] == "ok 1.05" and not rows.has("weak:w")
  expect rows["tap:w"] == "height=10.893 flow=6 need=1.052 open"
  expect rows_after("{drop}, demand w 6 1.054")["pressure:w"] == "ok 1.05"

  rows = rows_after("{drop}, demand w 6 1.055")
  expect rows["pressure:w"] == "weak 1.05" and rows["weak:w"] == "short=0.01"

  rows = rows_after("{drop}, flows real")
  expect rows["pressure:w"] == "ok 1.05" and rows["gives:w"] == "flow=6"
}

test "a real flow follows the unrounded need, so a tap that's ok may give a little less" {
  tank = "flows real, tank a 1, junction end 0, pipe p 20mm 1 a end"
  rows = rows_after("{tank}, tap t 0 6 1.004, connect t p 0")
  expect rows["pressure:t"] == "ok 1.00" and rows["gives:t"] == "flow=5.988"
}

// The tap is right at the tank, so its pressure is exactly the tank's height.
test "a tap is weak by just the centimetres that it lacks" (need: Head, flows: Flows) {
  tank = "flows {flows.name}, tank a 0, junction end 0, pipe p 20mm 1 a end"
  lines = "{tank}, tap t 0 6 {need}, connect t p 0"
  needed = max(need.units, if flows is :real { 100 } else { 0 })
  for pressure in max(needed - 15, 0)..=min(needed + 15, 10_000_000) {
    rows = rows_after("{lines}, height a {Metres.units(pressure)}")
    lacking = (needed + 5) / 10 - (pressure + 5) / 10
    if lacking > 0 {
      expect rows["pressure:t"].starts_with("weak ") and rows["weak:t"] == "short=0.0{lacking}"
    } else {
      expect rows["pressure:t"].starts_with("ok ") and not rows.has("weak:t")
    }
  }
}
