// Keeps track of what one phone has been sent, so that it's only sent what has changed. A phone
// that falls behind skips the versions in between, so nothing queues up for it.
import ./view { Rows }

// `version` is none until the phone has been sent its first update.
pub type Mirror { pub readonly version: Int? = none, rows: Rows = Rows() }

pub fn Mirror.new() -> Mirror { Mirror {} }

// Returns the lines that bring the phone up to this version.
pub fn Mirror.update(edit self, take rows: Rows, version: Int, editor: Str) -> Text {
  var lines = ""
  for key, _ in @rows {
    if not rows.has(key) { lines.add("drop {key}\n") }
  }

  for key, value in rows {
    if @rows.get(key) != value { lines.add("set {key} {value}\n") }
  }

  lines.add(if editor.is_empty() { "version {version}\n" } else { "version {version} {editor}\n" })
  @rows = rows
  @version = version
  lines
}
