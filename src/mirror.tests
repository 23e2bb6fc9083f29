import ./helpers { apply_lines }

test "an update has only what changed" {
  var mirror = Mirror.new()
  expect mirror.update(Map.of_pairs([("a", "1"), ("b", "2"), ("c", "3")]), 0, "")
    == "set a 1\nset b 2\nset c 3\nversion 0\n"
  expect mirror.update(Map.of_pairs([("a", "1"), ("c", "4"), ("d", "5")]), 7, "rana")
    == "drop b\nset c 4\nset d 5\nversion 7 rana\n"
}

type Few = Int where 0 <= it <= 3

test "a phone that applies each update has the server's rows" (views: List<List<(Few, Few)>>) {
  var mirror = Mirror.new(), phone = Rows()
  for version, pairs in views {
    rows: Rows = Map.of(pairs, ((key, value)) => ("key:{key}", "some value={value}"))
    apply_lines(edit phone, mirror.update(rows, version, "rana"))
    expect phone == rows
  }
}
