// What several modules' tests share.
import ./edits
import ./friction { LossTable }
import ./plan { Plan }
import ./protocol

// Round numbers, so that a test's answers can be worked out by hand.
pub const table_text = """
  size,20mm,25mm
  bend,0.5,1
  valve,0.2,0.4
  6,5,2
  12,20,6
  24,60,20
  """

pub fn loss_table() -> LossTable { friction.parse(table_text) }

// Runs one line, and returns "accepted" or the refusal's name. A refused line changes nothing.
pub fn try_line(edit plan: Plan, line: Str) -> Text {
  losses = loss_table()
  var draft = copy plan
  edits.apply(edit draft, protocol.parse_edit(line), losses) catch reason { return reason.name }
  plan = draft
  "accepted"
}

pub fn refusal_of(take plan: Plan, line: Str) -> Text { try_line(edit plan, line) }

pub fn plan_of(lines: Str) -> Plan {
  var plan = Plan.new()
  for line in lines.lines() {
    expect (line, try_line(edit plan, line)) == (line, "accepted")
  }

  plan
}

// Applies the server's lines to a phone's rows, as README.md tells a client to.
pub fn apply_lines(edit rows: Map<Text, Text>, lines: Str) {
  for line in lines.lines() {
    match line.cut(' ') {
      ("set", some(row)) => {
        (key, value) = row.cut(' ')
        rows[key] = value else panic("a row has a value")
      }
      ("drop", some(key)) => expect rows.swap_remove(key) is not none
      else => {}
    }
  }
}
