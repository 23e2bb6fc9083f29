// The cooperative's table of friction losses. README.md describes its file.
import csv
import ./units { Distance, Flow, Metres, Name, show }

// These bound the flow from one tank to another, and keep neighboring losses apart as floats.
const max_flow: Flow = 10_000
const max_loss: Metres = 10_000

// At `flow`, 100 m of pipe lose `loss` metres of head.
data Reading { flow: Flow, loss: Metres }

// What the table says about one size of pipe.
pub type Column {
  pub readonly bend: Distance,   // A bend loses as much as this length of pipe,
  pub readonly valve: Distance,  // and an open valve as much as this.
  readings: List<Reading>,       // Both flow and loss rise from each to the next.
} where readings.size > 0

pub type LossTable { pub readonly columns: Map<Name, Column> }

pub data BadTable { problem: Text }

BadTable is Shown {
  fn text(self) -> Text { @problem }
}

// ## Looking up a loss

// Returns the metres of head that a metre of pipe loses at `flow` litres a minute. Between two
// readings it follows a straight line, and past the last it grows with the square of the flow.
fn Column.loss_per_metre(self, flow: F64) -> F64 {
  var low_flow = 0.0, low_loss = 0.0
  for reading in @readings {
    (high_flow, high_loss) = (F64(reading.flow), F64(reading.loss) / 100.0)
    if flow <= high_flow {
      return low_loss + (high_loss - low_loss) * (flow - low_flow) / (high_flow - low_flow)
    }

    low_flow = high_flow
    low_loss = high_loss
  }

  low_loss * (flow / low_flow).powi(2)
}

// Returns the metres of head that this length of pipe loses. They're negative if the flow is.
pub fn Column.loss(self, metres: F64, flow: F64) -> F64 {
  loss = metres * @loss_per_metre(flow.abs())
  if flow < 0.0 { -loss } else { loss }
}

// Returns how much more a metre of pipe loses for each extra litre a minute, at `flow`.
pub fn Column.slope_per_metre(self, flow: F64) -> F64 {
  at = @readings.find_where(reading => flow <= F64(reading.flow))
    else return 2.0 * @loss_per_metre(flow) / flow
  (low, high) = (@readings.get(at - 1) else Reading { flow: 0, loss: 0 }, @readings[at])
  F64(high.loss - low.loss) / F64(high.flow - low.flow) / 100.0
}

// Returns the largest flow that the table has a loss for.
pub fn Column.last_flow(self) -> Flow { @readings[@readings.size - 1].flow }

// ## Reading the file

pub fn parse(text: Str) -> LossTable {
  rows = csv.rows(text, ',').filter(row => row.any(cell => not cell.is_blank()))
  [header, bends, valves, ..] = rows
    else fail BadTable { problem: "it needs a row of sizes, a row for bends and one for valves" }
  if header.size < 2 { fail BadTable { problem: "it has no sizes" } }
  if rows.any(row => row.size != header.size) {
    fail BadTable { problem: "every row needs as many cells as the first" }
  }

  var columns = Map<Name, Column>()
  for at in 1..header.size {
    size = units.parse_name(header[at])
      else fail BadTable { problem: "the size '{header[at]}' has to be one word, with no colon" }
    if columns.has(size) { fail BadTable { problem: "it has {size} twice" } }

    bend = parse_fitting(bends, "bend", at, size)
    valve = parse_fitting(valves, "valve", at, size)
    readings = parse_readings(rows[3..], at, size)
    if readings.is_empty() { fail BadTable { problem: "it has no losses for {size}" } }
    columns[size] = Column { bend, valve, readings }
  }

  LossTable { columns }
}

fn parse_fitting(row: [Text], fitting: Str, at: Int, size: Name) -> Distance {
  if not row[0].trim().equals_no_case_ascii(fitting) {
    fail BadTable { problem: "the row '{row[0]}' has to be the one named {fitting}" }
  }

  if Metres.read(row[at].trim()) is some(metres) and Distance.of(metres) is some(length) {
    return length
  }

  fail BadTable { problem: "the {fitting} for {size} has to be a length in metres" }
}

// A blank cell is skipped, as printed tables leave out the flows that don't suit a size.
fn parse_readings(rows: [List<Text>], at: Int, size: Name) -> List<Reading> {
  var readings = List<Reading>()
  for row in rows {
    (label, cell) = (row[0].trim(), row[at].trim())
    if cell.is_empty() { continue }
    flow = Flow.read(label) else fail BadTable { problem: "'{label}' isn't a flow" }
    if flow > max_flow {
      fail BadTable { problem: "the flow {label} is over {show(max_flow)}" }
    }

    loss = Metres.read(cell) else fail BadTable { problem: "'{cell}' isn't a loss" }
    if loss > max_loss {
      fail BadTable { problem: "the loss {cell} is over {show(max_loss)}" }
    }

    previous = readings.last() else Reading { flow: 0, loss: 0 }
    if flow <= previous.flow or loss <= previous.loss {
      fail BadTable { problem: "flow and loss have to rise from 0, but {size} at {label} doesn't" }
    }

    readings.push(Reading { flow, loss })
  }

  readings
}
