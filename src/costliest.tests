// Which pipe is named as the costliest, with the sample table.
import ./helpers { rows_after }

test "pipes from two level tanks to one tap tie, and the first name is given" {
  (q, p) = each(("20mm", "25mm"), ("25mm", "20mm"))
  rows = rows_after("tank a 12, tank b 12, tap t 0 6 1, pipe q {q} 10 a t, pipe p {p} 10 b t")
  expect rows["costliest"] == "p loss=0.08"
}

test "pipes' losses are only judged to the centimetre" {
  chain = "tank a 12, junction j 8, tap t 4 6 1, pipe b 20mm 4 a j, pipe c 20mm 4.05 j t"
  expect rows_after(chain)["costliest"] == "b loss=0.22"
  expect rows_after("{chain}, length c 4.1")["costliest"] == "c loss=0.23"

  // Each half shows 0.11, but it's the whole loss that's rounded.
  expect rows_after("{chain}, length c 4.1, branch m 6 c 2.05")["costliest"] == "c loss=0.23"
}

test "a trickle has a costliest pipe, which isn't an idle one" {
  points = "tank roof 12, tap t 0 0.1 1, junction j 12"
  trickle = "{points}, pipe m 50mm 0.05 roof t, pipe a 20mm 5 roof j"
  rows = rows_after(trickle)
  expect rows.get("costliest") == "m loss=0.00" and rows["too_short:m:roof:t"] == "by=11.95"
  expect not rows_after("{trickle}, close t").has("costliest")
}

test "there's a costliest pipe even if water only flows through a stretch of no length" {
  rows = rows_after("tank a 12, junction j 0, pipe p 20mm 12 a j, tap t 11 6 1, connect t p 0")
  expect rows.get("costliest") == "p loss=0.00"
}
