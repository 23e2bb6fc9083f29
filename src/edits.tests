import ./helpers { plan_of, refusal_of }

const two_pieces = """
  tank roof 12
  junction ground 0
  pipe riser 25mm 12 roof ground
  junction floor1 3
  tap sink 4 6 1
  pipe kitchen 20mm 5 floor1 sink
  """

test "a refused line is told why" {
  plan = plan_of(two_pieces)
  for (line, refusal) in [
    ("", "unknown"),
    ("hose h 1", "unknown"),
    ("tank t", "arguments"),
    ("join house token", "arguments"),
    ("tank a:b 1", "name"),
    ("tank a\u{202e}b 1", "accepted"),
    ("tank a\u{1b}b 1", "name"),
    ("tank {"a".repeat(65)} 1", "name"),
    ("tank t high", "number"),
    ("junction j 1,5", "number"),
    ("tank t 1.0001", "number"),
    ("tank t 10000.001", "number"),
    ("tap t 1 much 1", "number"),
    ("tap t 1 0 1", "number"),
    ("tap t 1 1000.001 1", "number"),
    ("tap t 1 6 -1", "number"),
    ("pipe p 20mm 0 ground floor1", "number"),
    ("connect floor1 riser -1", "number"),
    ("junction RISER 1", "exists"),
    ("pipe p 99mm 1 ground floor1", "size"),
    ("pipe p 20mm 1 ground nowhere", "missing"),
    ("connect nowhere riser 1", "missing"),
    ("connect floor1 nowhere 1", "missing"),
    ("connect kitchen riser 1", "kind"),
    ("connect floor1 roof 0", "kind"),
    ("connect floor1 riser 12.001", "beyond"),
    ("connect floor1 riser 12", "accepted"),
    ("branch sink 3 riser 1", "exists"),
    ("branch b 3 riser 12.001", "beyond"),
    ("bend b roof 0", "kind"),
    ("valve v nowhere 0", "missing"),
    ("close riser", "kind"),
    ("open nowhere", "missing"),
    ("close sink", "accepted"),
    ("disconnect sink riser", "apart"),
    ("disconnect kitchen riser", "kind"),
    ("disconnect sink nowhere", "missing"),
    ("remove nowhere", "missing"),
    ("height riser 1", "kind"),
    ("demand roof 1 1", "kind"),
    ("size riser 99mm", "size"),
    ("size sink 20mm", "kind"),
    ("length riser 0", "number"),
  ] {
    expect refusal_of(plan, line) == refusal
  }
}

test "pieces can be joined once, and a second way between them is a loop" {
  joins = ["connect floor1 riser 9", "connect roof kitchen 2", "pipe p 20mm 1 ground sink"]
  first = joins[each(0..3)]
  expect refusal_of(plan_of(two_pieces), first) == "accepted"

  second = joins[each(0..3)].replace("pipe p", "pipe q")
  expect refusal_of(plan_of("{two_pieces}, {first}"), second) == "loop"
}

test "a pipe can't come back to its own start, or run beside another between the same points" {
  line = each("pipe p 20mm 1 sink sink", "pipe p 20mm 1 ground roof", "connect roof riser 5")
  expect refusal_of(plan_of(two_pieces), line) == "loop"
}

test "a fitting stays on its one pipe" {
  plan = plan_of("{two_pieces}, {each("bend", "valve")} fitting riser 2")
  expect refusal_of(plan, "connect fitting kitchen 1") == "kind"
  expect refusal_of(plan, "pipe p 20mm 1 fitting sink") == "kind"
}

test "two branches of one pipe can't be joined to each other" {
  plan = plan_of("{two_pieces}, branch a 9 riser 3, branch b 6 riser 6")
  expect refusal_of(plan, "pipe p 20mm 3 a b") == "loop"
}

test "once two pieces are parted, they can be joined another way" {
  parting = each("disconnect floor1 riser", "remove floor1", "remove kitchen", "remove riser")
  plan = plan_of("{two_pieces}, connect floor1 riser 9, {parting}")
  expect refusal_of(plan, "pipe p 20mm 9 roof sink") == "accepted"
}

test "a pipe can't be made too short for what's on it" {
  plan = plan_of("{two_pieces}, {each("bend b", "valve b", "branch b 3")} riser 9")
  expect refusal_of(plan, "length riser 8.999") == "beyond"
  expect refusal_of(plan, "length riser 9") == "beyond"
  expect refusal_of(plan, "length riser 9.001") == "accepted"
}

test "a pipe can't be laid from itself" {
  expect refusal_of(plan_of(two_pieces), each("pipe p 20mm 1 p sink", "pipe p 20mm 1 sink p"))
    == "kind"
}

test "each measurement is accepted up to its limit, and no further" {
  plan = plan_of(two_pieces)
  for (start, limit, end) in [
    ("tank t ", "10000", ""),
    ("tank t ", "-10000", ""),
    ("tap t 1 ", "1000", " 1"),
    ("tap t 1 6 ", "10000", ""),
    ("pipe p 20mm ", "10000", " ground floor1"),
  ] {
    expect refusal_of(plan, "{start}{limit}{end}") == "accepted"
    expect refusal_of(plan, "{start}{limit}.001{end}") == "number"
  }
}

test "a plan has room for 2,000 parts, and a full one can still be corrected" {
  var plan = plan_of(two_pieces)
  while plan.parts.size < 1_999 { plan.add("j{plan.parts.size}", :junction(0)) }

  line = each("tank t 1", "bend b riser 1", "pipe p 20mm 1 ground floor1")
  expect refusal_of(plan, line) == "accepted"
  plan.add("last", :junction(0))
  expect refusal_of(plan, line) == "full"
  expect refusal_of(plan, "connect floor1 riser 9") == "accepted"
  expect refusal_of(plan, "flows real") == "accepted"
}
