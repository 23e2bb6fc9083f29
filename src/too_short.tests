// Stretches that are too short for the heights of their points.
import ./helpers { rows_after, shown }

test "a stretch is too short whatever is fitted on it, and with no water" {
  var history = List<Text>()
  for (lines, warnings) in [
    ("junction a 0, junction b 12, pipe p 20mm 10 a b", ""),
    ("length p 9.999", "too_short:p:a:b by=2.001"),
    ("bend e p 1", "too_short:p:a:b by=2.001"),
    ("valve v p 2", "too_short:p:a:b by=2.001"),
    ("close v", "too_short:p:a:b by=2.001"),
    ("flows real", "too_short:p:a:b by=2.001"),
    ("branch m 6 p 5", ""),
    ("height m 9", "too_short:p:a:m by=4"),
  ] {
    history.push(lines)
    expect shown(rows_after(history.join(", ")), ["too_short:"]) == warnings
  }
}

test "points at one spot, a merge and the furthest heights can make a stretch too short" {
  var history = List<Text>()
  for (lines, warnings) in [
    ("tank a 12, junction b 0, pipe p 20mm 12 a b, branch top 10 p 0", ""),
    ("height top 9.5", "too_short:p:a:top by=2.5"),
    ("tap t -5 6 1, merge t b", "too_short:p:a:top by=2.5\ntoo_short:p:top:t by=2.5"),
    ("remove top, height a 10000, height t -10000, length p 0.001", "too_short:p:a:t by=19999.999"),
    ("disconnect t p", ""),
  ] {
    history.push(lines)
    expect shown(rows_after(history.join(", ")), ["too_short:"]) == warnings
  }
}
