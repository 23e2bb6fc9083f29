import ./helpers { apply_lines, plan_of, round_table }
import ./plan
import ./units { Name, parse_name }

test "an update has only what changed" {
  var mirror = Mirror.new()
  expect mirror.update(Frozen.of(Map.of_pairs([("a", "1"), ("b", "2"), ("c", "3")])), 0, "")
    == "set a 1\nset b 2\nset c 3\nversion 0\n"
  expect mirror.update(Frozen.of(Map.of_pairs([("a", "1"), ("c", "4"), ("d", "5")])), 7, "rana")
    == "drop b\nset c 4\nset d 5\nversion 7 rana\n"
}

type Few = Int where 0 <= it <= 3

test "a phone that applies each update has the server's rows" (views: List<List<(Few, Few)>>) {
  var mirror = Mirror.new(), phone = Rows()
  for version, pairs in views {
    rows: Rows = Map.of(pairs, ((key, value)) => ("key:{key}", "some value={value}"))
    apply_lines(edit phone, mirror.update(Frozen.of(rows), version, "rana"))
    expect phone == rows
  }
}

// The proof of `update` is only about rows that have this form.
test "whatever a part is called, its keys are words and its rows fit on a line" (name: Name) {
  var named = plan_of("tank roof 9, junction end 0, pipe riser 25mm 9 roof end")
  if named.parts.has(name) { return }
  named.add_on_pipe(name, :tap(plan.Tap { height: 8, flow: 6, need: 2 }), "riser", 1)

  rows = view.rows_of(named, round_table)
  expect rows.has("weak:{name}")
  expect rows.all((key, value) => key.words().list() == [key] and value.lines() == [value])
}

test "a name can't break a line or a key, even once it's normalized" {
  gap = each(" ", "\n", "\r", "\u{85}", "\u{2028}", "\u{a0}")
  expect parse_name("a{gap}b") is none

  // Another kind of normalizing would turn these into a colon, and into four words.
  for text in ["\u{ff1a}", "\u{fdfa}"] { expect parse_name(text) == text }
}
