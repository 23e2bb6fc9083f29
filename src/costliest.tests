// Which pipe is named as the costliest, with the sample table.
import ./helpers { after }
import ./plan { Plan }

test "pipes from two level tanks to one tap tie, and the first name is given" {
  (q, p) = each(("20mm", "25mm"), ("25mm", "20mm"))
  var plan = Plan.new()
  _ = after(edit plan, "tank a 12, tank b 12, tap t 0 6 1")
  expect after(edit plan, "pipe q {q} 10 a t, pipe p {p} 10 b t")["costliest"] == "p loss=0.08"
}

test "losses are only judged to the centimetre" {
  var plan = Plan.new()
  _ = after(edit plan, "tank a 12, junction j 8, tap t 4 6 1, pipe b 20mm 4 a j")
  expect after(edit plan, "pipe c 20mm 4.05 j t")["costliest"] == "b loss=0.22"
  expect after(edit plan, "length c 4.1")["costliest"] == "c loss=0.23"

  // Each half shows 0.11, but it's the whole loss that's rounded.
  expect after(edit plan, "branch m 6 c 2.05")["costliest"] == "c loss=0.23"
}

test "a trickle has a costliest pipe, which isn't an idle one" {
  var plan = Plan.new()
  _ = after(edit plan, "tank roof 12, tap t 0 0.1 1, junction j 12")
  rows = after(edit plan, "pipe m 50mm 0.05 roof t, pipe a 20mm 5 roof j")
  expect rows.get("costliest") == "m loss=0.00" and rows["too_short:m:roof:t"] == "by=11.95"
  expect not after(edit plan, "close t").has("costliest")
}

test "so has water that only flows through a stretch of no length" {
  var plan = Plan.new()
  _ = after(edit plan, "tank a 12, junction j 0, pipe p 20mm 12 a j")
  expect after(edit plan, "tap t 11 6 1, connect t p 0").get("costliest") == "p loss=0.00"
}
