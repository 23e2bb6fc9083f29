// Lemmas about the lines of an update.
part of mirror

spec fn is_whole(text: [u8]) -> Bool { text.is_empty() or text[text.size - 1] == '\n' }

proof fn one_more_line(row: List<u8>?, key: [u8], text: [u8], line: [u8]) {
  require is_whole(text) and not line.has('\n')
  claim row_after(row, key, (text + line + ['\n']).parts('\n'))
    == row_after_line(row_after(row, key, text.parts('\n')), key, line)

  if not text.is_empty() {
    earlier = text[..text.size - 1]
    prove text == earlier + ['\n'] + []
    done = earlier.parts('\n')
    prove (text + line + ['\n']).parts('\n') == done + [line] + [[]]
    prove row_after(row, key, done + [[]]) == row_after(row, key, done)
    prove row_after(row, key, done + [line] + [[]]) == row_after(row, key, done + [line])
  }
}

proof fn after_line(rows: Rows, text: [u8], line: [u8]) {
  require is_whole(text) and not line.has('\n')
  claim every key: Text {
    held(rows, text + line + ['\n'], key) == row_after_line(held(rows, text, key), key.bytes, line)
  } by {
    one_more_line(bytes_at(rows, key), key.bytes, text, line)
  }
}

proof fn after_drop(rows: Rows, text: [u8], dropped: Text) {
  require is_whole(text)
  claim if not dropped.bytes.has('\n') {
    every key: Text {
      held(rows, text + "drop {dropped}\n".bytes, key)
        == if key == dropped { none } else { held(rows, text, key) }
    }
  }

  line = "drop ".bytes + dropped.bytes
  if not dropped.bytes.has('\n') { after_line(rows, text, line) }
}

proof fn after_set(rows: Rows, text: [u8], set: Text, value: Text) {
  require is_whole(text)
  claim if is_row(set, value) {
    every key: Text {
      held(rows, text + "set {set} {value}\n".bytes, key)
        == if key == set { some(value.bytes) } else { held(rows, text, key) }
    }
  }

  if is_row(set, value) {
    row = set.bytes + [' '] + value.bytes
    line = "set ".bytes + row
    prove line.cut(' ') == ("set".bytes, some(row))
    after_line(rows, text, line)
  }
}

proof fn after_version(rows: Rows, text: [u8], signature: Text) {
  require is_whole(text)
  claim if not signature.bytes.has('\n') {
    every key: Text {
      held(rows, text + "version {signature}\n".bytes, key) == held(rows, text, key)
    }
  }

  line = "version ".bytes + signature.bytes
  if not signature.bytes.has('\n') { after_line(rows, text, line) }
}
