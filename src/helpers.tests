// What several modules' tests share.

// Applies the server's lines to a phone's rows, as README.md tells a client to.
pub fn apply_lines(edit rows: Map<Text, Text>, lines: Str) {
  for line in lines.lines() {
    match line.cut(' ') {
      ("set", some(row)) => {
        (key, value) = row.cut(' ')
        rows[key] = value else panic("a row has a value")
      }
      ("drop", some(key)) => expect rows.swap_remove(key) is not none
      else => {}
    }
  }
}
