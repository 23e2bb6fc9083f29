// One line for each edit. No name or size has a digit.
const commands = """
  tank a 12.5
  junction b -0.125
  tap c 3.4 6.78 9
  pipe p wide 10000 a b
  branch d 7.5 p 2.25
  bend e p 1.5
  valve f p 0
  connect c p 3.75
  disconnect c p
  remove e
  open f
  close f
  height a 13.25
  demand c 4.5 0.6
  size p thin
  length p 18.9
  """

test "the case of a command's word is ignored" {
  for line in commands.lines() {
    word = line.cut(' ').0
    for typed in [word.upper_ascii(), word[..1].upper_ascii() + word[1..]] {
      expect parse_edit(typed + line[word.size..]) == parse_edit(line)
      expect parse_edit(typed) fails Refusal.arguments
    }
  }
}

test "the case of join is ignored, and its token's is kept" {
  word = each("Join", "JOIN", "jOiN")
  expect parse_join("{word} House To١ken") == Join { plan: "house", token: "To١ken" }
  expect parse_join(word) fails Refusal.arguments
  expect parse_edit("{word} house token") fails Refusal.arguments
}

test "only A to Z count as capitals in a command's word" {
  expect parse_edit("tan\u{212a} a 1") fails Refusal.unknown  // The Kelvin sign's lower case is k.
}
