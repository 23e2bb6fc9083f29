import random

// One line for each edit. No name or size has a digit.
const commands = """
  tank a 12.5
  junction b -0.125
  tap c 3.4 6.78 9
  pipe p wide 10000 a b
  branch d 7.5 p 2.25
  bend e p 1.5
  valve f p 0
  connect c p 3.75
  disconnect c p
  remove e
  merge b d
  open f
  close f
  height a 13.25
  demand c 4.5 0.6
  size p thin
  length p 18.9
  flows real
  flows stated
  """

test "the case of a command's word is ignored" {
  for line in commands.lines() {
    word = line.cut(' ').0
    for typed in [word.upper_ascii(), word[..1].upper_ascii() + word[1..]] {
      expect parse_edit(typed + line[word.size..]) == parse_edit(line)
      expect parse_edit(typed) fails Refusal.arguments
    }
  }
}

test "the case of join is ignored, and its token's is kept" {
  word = each("Join", "JOIN", "jOiN")
  expect parse_join("{word} House To١ken") == Join { plan: "house", token: "To١ken" }
  expect parse_join(word) fails Refusal.arguments
  expect parse_edit("{word} house token") fails Refusal.arguments
}

test "only A to Z count as capitals in a command's word" {
  expect parse_edit("tan\u{212a} a 1") fails Refusal.unknown  // The Kelvin sign's lower case is k.
}

test "any mix of Arabic and plain digits is the same number" (seed: u32) {
  var rng = random.new(seed)
  arabic = "٠١٢٣٤٥٦٧٨٩٫".char_list()
  for line in commands.lines() {
    var typed = ""
    for byte in line.bytes {
      typed.push_char(
        if "0123456789.".bytes.find(byte) is some(at) and rng.below(2) == 0 {
          arabic[at]
        } else {
          Char(byte)
        }
      )
    }

    expect parse_edit(typed) == parse_edit(line)
  }
}

test "an Arabic number has the same limits, and no other script's digits or marks are taken" {
  // The last three are a Persian 1, and the Arabic signs for thousands and for percent.
  number = each("١٫٠٠٠١", "١٠٠٠٠٫٠٠١", "١٫٢.٣", "٫", "\u{6f1}", "1\u{66c}000", "1\u{66a}")
  expect parse_edit("tank a {number}") fails Refusal.number
}

test "names and sizes keep their Arabic digits" {
  expect parse_edit("size p١٫٥ ٢٠mm") == :set_size("p١٫٥", "٢٠mm")
}

const marks = "\u{61c}\u{200e}\u{200f}\u{202a}\u{202b}\u{202c}\u{202d}\u{202e}"
  + "\u{2066}\u{2067}\u{2068}\u{2069}"

fn with_marks(edit rng: random.Rng, line: Str) -> Text {
  var typed = line.char_list()
  for _ in 0..=rng.below(6) {
    typed.insert(rng.below(typed.size + 1), marks.char_list()[rng.below(12)])
  }

  typed.map(c => "{c}").join("")
}

test "a line means the same with direction marks anywhere in it" (seed: u32) {
  var rng = random.new(seed)
  for line in "{commands}\nTank خزان -١٢٫٥\nremove e\u{301}".lines() {
    expect parse_edit(with_marks(edit rng, line)) == parse_edit(line)
  }

  expect parse_join(with_marks(edit rng, "join house token")) == parse_join("join house token")
  expect parse_edit(with_marks(edit rng, "tank a")) fails Refusal.arguments
  expect parse_edit(with_marks(edit rng, "tnak a 1")) fails Refusal.unknown
}

test "direction marks are the only characters that are ignored in a word" {
  for code in 0..0x1_0000 {
    c = Char.of(u32(code)) else continue
    is_ignored = (parse_edit("re{c}move a") == :remove("a")) catch _ { false }
    expect is_ignored == marks.contains("{c}")
  }
}

test "a mark in the middle of a character doesn't leave a line that's UTF-8" {
  expect parse_edit(concat(["remove ", [0xd8], "\u{200f}", [0xa8]])) fails Refusal.unknown
}
