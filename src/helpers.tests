// What several modules' tests share.
import ./friction { LossTable }

// Round numbers, so that a test's answers can be worked out by hand.
pub const table_text = """
  size,20mm,25mm
  bend,0.5,1
  valve,0.2,0.4
  6,5,2
  12,20,6
  24,60,20
  """

pub fn loss_table() -> LossTable { friction.parse(table_text) }

// Applies the server's lines to a phone's rows, as README.md tells a client to.
pub fn apply_lines(edit rows: Map<Text, Text>, lines: Str) {
  for line in lines.lines() {
    match line.cut(' ') {
      ("set", some(row)) => {
        (key, value) = row.cut(' ')
        rows[key] = value else panic("a row has a value")
      }
      ("drop", some(key)) => expect rows.swap_remove(key) is not none
      else => {}
    }
  }
}
