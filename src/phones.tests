// A phone, for the tests that run the server by `with_server` in main.tests.
import server/scenarios { write_bytes, write_bytes_until }
import ./helpers { apply_lines }
import ./view { Rows }

// Sends text on the named connection, which stays open, and returns what arrives.
pub fn send(connection: Str, text: Str) -> Text {
  write_bytes(connection, text, 10s).bytes().utf8_lossy()
}

pub fn is_reply(line: Str) -> Bool { line.cut(' ').0 is "ok" | "refused" }

// Reads until each line has its reply. `send` stops at a pause of 100 ms, which a simulation's
// delays can add up to.
pub fn send_edits(connection: Str, text: Str) -> Text {
  write_bytes_until(connection, text, 10s, reply => {
    received = reply.bytes().utf8_lossy()
    received.ends_with("\n") and received.lines().count(line => is_reply(line)) >= text.count("\n")
  })
    .bytes()
    .utf8_lossy()
}

pub fn join(connection: Str, member: Str, plan: Str = "house") -> Text {
  send(connection, "join {plan} {member}-0123456789abcdef\n")
}

// Returns the last line that arrives, which is the reply if there's nothing to push after it.
pub fn ask(connection: Str, line: Str) -> Text { last_line(send(connection, "{line}\n")) }

pub fn last_line(text: Str) -> Text { text.lines().last() else "" }

// Returns the rows that a phone shows, given all that it has been sent.
pub fn phone_rows(received: Str) -> Rows {
  var rows = Rows()
  apply_lines(edit rows, received)
  rows
}
