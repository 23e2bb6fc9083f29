// Keeps track of what one phone has been sent, so that it's only sent what has changed. A phone
// that falls behind skips the versions in between, so nothing queues up for it.
part proofs/mirror

import ./view { Rows }

// `version` is none until the phone has been sent its first update.
pub type Mirror { pub readonly version: Int? = none, rows: Frozen<Rows> = Frozen.of(Rows()) }

pub fn Mirror.new() -> Mirror {
  claim result.version is none and result.rows.is_empty()

  Mirror {}
}

// What a phone holds under `key` once it has read a line, if it held `row`. It reads as README.md
// tells it to.
spec fn row_after_line(row: List<u8>?, key: [u8], line: [u8]) -> List<u8>? {
  opaque
  (command, arguments) = line.cut(' ')
  rest = arguments else return row
  if command == "drop".bytes and rest == key { return none }
  if command == "set".bytes and rest.cut(' ').0 == key { rest.cut(' ').1 } else { row }
}

spec fn row_after(row: List<u8>?, key: [u8], lines: [List<u8>]) -> List<u8>? {
  last = lines.last() else return row
  row_after_line(row_after(row, key, lines[..lines.size - 1]), key, last)
}

spec fn bytes_at(rows: Rows, key: Text) -> List<u8>? {
  if rows.get(key) is some(value) { value.bytes } else { none }
}

// The key is one word, and the row fits on a line.
spec fn is_row(key: Text, value: Text) -> Bool {
  not key.bytes.has(' ') and not key.bytes.has('\n') and not value.bytes.has('\n')
}

spec fn is_sendable(rows: Rows) -> Bool {
  every key, value in rows { is_row(key, value) }
}

// What a phone that had these rows holds under `key`, once it has read `text`.
spec fn held(rows: Rows, text: [u8], key: Text) -> List<u8>? {
  row_after(bytes_at(rows, key), key.bytes, text.parts('\n'))
}

// Returns the lines that bring the phone up to this version.
pub fn Mirror.update(edit self, take rows: Frozen<Rows>, version: Int, editor: Str) -> Text {
  // **Mirrors.** A phone that had the last update's rows, and reads this one, has just the new
  // rows.
  spec is_readable = is_sendable(old @rows) and is_sendable(old rows) and not editor.bytes.has('\n')
  claim if is_readable {
    every key: Text {
      held(old @rows, result.bytes, key) == bytes_at(old rows, key)
    }
  }

  claim identical(@rows, old rows) and @version == version

  var lines = ""
  for key, _ in @rows {
    invariant if is_readable {
      every other: Text {
        held(@rows, lines.bytes, other)
          == if rows.has(other) or _rest.has(other) { bytes_at(@rows, other) } else { none }
      }
    }

    proof after_drop(@rows, lines.bytes, key)
    if not rows.has(key) { lines.add("drop {key}\n") }
  }

  for key, value in rows {
    invariant if is_readable {
      every other: Text {
        held(@rows, lines.bytes, other)
          == bytes_at(if _rest.has(other) { @rows } else { rows }, other)
      }
    }

    proof after_set(@rows, lines.bytes, key, value)
    if @rows.get(key) != value { lines.add("set {key} {value}\n") }
  }

  signature = if editor.is_empty() { "{version}" } else { "{version} {editor}" }
  proof after_version(@rows, lines.bytes, signature)
  lines.add("version {signature}\n")
  @rows = rows
  @version = version
  lines
}
