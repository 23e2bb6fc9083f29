// What several modules' tests share.
import ./edits
import ./friction { LossTable }
import ./plan { Plan }
import ./protocol
import ./view { Rows }

// ## Friction tables

fn parse_table(csv: Str) -> LossTable {
  friction.parse(csv) catch _ { panic("the table is valid") }
}

// The owner's examples use this one.
pub const sample_csv: Str = embed "../sample-friction.csv"
pub const sample_table = parse_table(sample_csv)

// Round numbers, so that a test's answers can be worked out by hand.
pub const round_csv = """
  size,20mm,25mm
  bend,0.5,1
  valve,0.2,0.4
  6,5,2
  12,20,6
  24,60,20
  """

pub const round_table = parse_table(round_csv)

// Its losses rise steeply and then hardly at all, which makes a plain Newton's method go in
// circles.
pub const awkward_table = parse_table("""
  size,thin,wide
  bend,1,1
  valve,1,1
  1,0.1,0.001
  5,0.2,0.002
  6,30,0.5
  40,31,0.6
  50,90,2
  """)

// These have the most and the least loss that a table may.
pub const steepest_table =
  parse_table("size,thin,wide\nbend,0,0\nvalve,0,0\n0.001,9999.999,0.001\n10000,10000,0.002")

pub const flattest_table = parse_table("size,wide\nbend,0\nvalve,0\n10000,0.001")

// ## Making a plan, and reading its rows

// Returns a new plan with these edits, which have commas or line breaks between them. All have to
// be accepted. An edit only needs a table for its sizes, and the sample has the round table's too.
pub fn plan_of(lines: Str) -> Plan {
  var plan = Plan.new()
  for line in lines.replace(",", "\n").lines() {
    expect (line, run_line(edit plan, line)) == (line, "accepted")
  }

  plan
}

// Returns "accepted" or the refusal's name. A refused line may leave the plan half changed.
fn run_line(edit plan: Plan, line: Str) -> Text {
  edits.apply(edit plan, protocol.parse_edit(line), sample_table) catch e { return e.name }
  "accepted"
}

// As `run_line`, but only says what would happen.
pub fn refusal_of(take plan: Plan, line: Str) -> Text { run_line(edit plan, line) }

// As `run_line`, but a refused line changes nothing.
pub fn try_line(edit plan: Plan, line: Str) -> Text {
  var draft = copy plan
  outcome = run_line(edit draft, line)
  if outcome == "accepted" { plan = draft }
  outcome
}

pub fn rows_after(lines: Str, losses: LossTable = sample_table) -> Rows {
  view.rows_of(plan_of(lines), losses)
}

// Returns the rows whose keys begin with any of the prefixes, in order and one to a line.
pub fn shown(rows: Rows, prefixes: [Str]) -> Text {
  rows.keys()
    .filter(key => prefixes.any(prefix => key.starts_with(prefix)))
    .map(key => "{key} {rows[key]}")
    .join("\n")
}

// ## A phone

// Applies the server's lines to a phone's rows, as README.md tells a client to.
pub fn apply_lines(edit rows: Rows, lines: Str) {
  for line in lines.lines() {
    match line.cut(' ') {
      ("set", some(row)) => {
        (key, value) = row.cut(' ')
        rows[key] = value else panic("a row has a value")
      }
      ("drop", some(key)) => expect rows.swap_remove(key) is not none
      else => {}
    }
  }
}
