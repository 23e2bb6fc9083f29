import ./helpers { rows_after, shown }

const flat_roof = """
  tank a 12
  junction edge 11.9
  tap t 0 12 1
  pipe roof 20mm 10 a edge
  pipe down 25mm 12 edge t
  """

test "a tap is warned of a pressure below zero on its way, whether it's ok or weak" {
  (need, verdict) = each(("1", "ok"), ("10", "weak"))
  lines = "{flat_roof}, demand t 12 {need}"
  expect rows_after(lines)["pressure:t"] == "{verdict} 9.22"
  expect shown(rows_after(lines), ["siphon:"]) == "siphon:t edge pressure=-1.90"
}

test "a point's pressure is rounded before it's judged to be a siphon" {
  for height in ["10", "10.004"] {
    expect shown(rows_after("{flat_roof}, height edge {height}"), ["siphon:"]) == ""
  }

  for height in ["10.005", "10.01"] {
    expect shown(rows_after("{flat_roof}, height edge {height}"), ["siphon:"])
      == "siphon:t edge pressure=-0.01"
  }
}

test "a siphon is found whichever way the pipes were drawn" {
  lines = flat_roof
    .replace("a edge", each("a edge", "edge a"))
    .replace("edge t", each("edge t", "t edge"))
  expect shown(rows_after(lines), ["siphon:"]) == "siphon:t edge pressure=-1.90"
}

test "a tap that's closed, dry or unfed has no siphon row" {
  lines = each("close t", "valve v down 1, close v", "height t 13", "disconnect t down")
  expect shown(rows_after("{flat_roof}, height edge 10.01, {lines}"), ["siphon:"]) == ""

  // This tap keeps the edge below zero.
  expect shown(rows_after("{flat_roof}, tap u 0 12 1, pipe side 25mm 12 edge u, {lines}"), [
    "siphon:",
  ]) == "siphon:u edge pressure=-1.90"
}

test "a low tank that's shown as feeding a junction far above it gives a warning" {
  lines = """
    tank high 20
    tank low 8
    junction j 19
    tap t 1 12 1
    pipe a 16mm 200 high j
    pipe b 25mm 12 low j
    pipe c 25mm 18 j t
    """
  expect rows_after(lines)["pressure:t"] == "ok 5.51"
  expect shown(rows_after(lines), ["siphon:"]) == "siphon:t j pressure=-11.31"

  // Both tanks bring water in, so the way from each counts.
  expect shown(rows_after("{lines}, branch k 20 {each("a 199.999", "b 11.999")}"), ["siphon:"])
    == "siphon:t k pressure=-12.31"
}

test "a siphon on the far side of a tank isn't on a tap's way" {
  lines = """
    tank high 20
    tank low 8
    junction ridge 19
    tap t 1 6 1
    pipe a 20mm 30 high ridge
    pipe b 20mm 30 ridge low
    pipe c 20mm 10 low t
    """
  expect rows_after(lines)["pressure:t"] == "ok 6.45"
  expect shown(rows_after(lines), ["siphon:"]) == ""
}

const two_humps = "tank a 12, tap t 0 12 1, pipe m 20mm 20 a t, branch z 12 m 5, branch y 11 m 10"

test "the lowest pressure is given, and a tie goes to the name that sorts first" {
  for (lines, warning) in [
    ("open t", "y pressure=-1.00"),
    ("height y 10.996", "y pressure=-1.00"),
    ("height y 10.99", "z pressure=-1.00"),
    ("height y 5", "z pressure=-1.00"),
    ("branch zz 10 m 15", "y pressure=-1.00"),
    ("branch zz 10.01 m 15", "zz pressure=-1.01"),
  ] {
    expect shown(rows_after("{two_humps}, {lines}"), ["siphon:"]) == "siphon:t {warning}"
  }
}

test "a tap's own pressure only counts for the taps beyond it" {
  lines = "{two_humps}, height y 5, remove z, tap u 11 6 1, pipe up 20mm 6 y u"
  expect rows_after(lines)["pressure:u"] == "weak -3.56"
  expect shown(rows_after(lines), ["siphon:"]) == ""

  beyond = each("demand u 3 1, tap w 0 3 1", "close u, tap w 0 6 1")
  expect shown(rows_after("{lines}, {beyond}, pipe on 20mm 11 u w"), ["siphon:"])
    == "siphon:w u pressure=-3.56"
}

test "a high point that no water flows from isn't on a tap's way" {
  stub = "junction top 12, pipe up 20mm 7 {each("y top", "top y")}"
  expect shown(rows_after("{two_humps}, height y 5, remove z, {stub}"), ["siphon:"]) == ""
}
