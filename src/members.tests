// Which tokens the server starts with.
import random
import server/scenarios { checkpoint, start }
import ./main { with_server }
import ./phones { ask }

with scenarios

fn expect_no_start(tokens: Str, error: Str) {
  since = checkpoint()
  start([
    "--listen",
    "127.0.0.1:8090",
    "--table",
    "friction.csv",
    "--data",
    "plans",
    "TOKENS={tokens}",
  ])
  expect since.exit_codes() == [2]
  expect since.output() == ""
  expect scenarios.main_host().edit_disk(disk => not disk.folders.has("plans"))
  expect since.was_logged(error)
  expect not since.was_logged("rana") and not since.was_logged("huda")
}

test "the server won't start if any token is under 16 bytes, and prints none of them" {
  with_server(autostart: false, () => {
    tokens = each(
      "rana:rana-0123456789abcdef,huda:huda-0123456789",
      "huda:huda-0123456789,huda:huda-0123456789abcdef",
      "huda-0123456789abcdef:huda",
      `{"rana-0123456789abcdef":"rana","huda-0123456789":"huda"}`,
      ` {"huda": "huda-0123456789abcdef"}`,
      `{"huda-012345678\u0039":"huda"}`,
    )
    expect_no_start(tokens, "TOKENS: a token is under 16 bytes, so it could be guessed")
  })
}

test "a token of 16 bytes is enough" {
  with_server(autostart: false, () => {
    token = each("huda-0123456789a", "huda:0123456789:", "ب".repeat(8))
    start(["TOKENS={each("rana:rana-0123456789abcdef,huda:{token}", "\{\"{token}\":\"huda\"}")}"])
    expect ask("roof", "join house {token}") == "ok 0"
  })
}

// Rana's token is a good one.
fn tokens_with(hudas: Str, is_json: Bool) -> Text {
  if is_json {
    "\{\"rana-0123456789abcdef\":\"rana\",{json.encode(Text(hudas))}:\"huda\"}"
  } else {
    "rana:rana-0123456789abcdef,huda:{hudas}"
  }
}

test "the server won't start with a token that can't be sent, and doesn't print it" {
  with_server(autostart: false, () => {
    (token, error) = each(
      ("water runs down the hill", "TOKENS: a token has a space"),
      (" water-runs-down-the-hill", "have spaces around it"),
      ("huda-0123\u{200f}456789abcdef", "TOKENS: a token has a direction mark"),
      ("x".repeat(901), "TOKENS: a token is over 900 bytes"),
      ("ب".repeat(451), "TOKENS: a token is over 900 bytes"),
    )
    since = checkpoint()
    expect_no_start(tokens_with(token, each(false, true)), error)
    expect not since.was_logged(token)
  })
}

test "a token of 900 bytes can join a plan with the longest name" {
  with_server(autostart: false, () => {
    token = "x".repeat(900)
    start(["TOKENS={tokens_with(token, each(false, true))}"])
    expect ask("roof", "join {"p".repeat(64)} {token}") == "ok 0"
  })
}

// Each has one character from ASCII, from Arabic, or from among Unicode's spaces and marks.
fn random_token(edit rng: random.Rng) -> Text {
  (first, count) =
    [(0x20, 1), (0x1, 0x7f), (0x618, 8), (0x2008, 8), (0x2028, 8), (0x2064, 8)][rng.below(6)]
  odd = Char.of(u32(first + rng.below(count))) else panic("these are all characters")
  var token = "x".repeat([16, 890, 1_000][rng.below(3)] + rng.below(16))
  token.insert(rng.below(token.size + 1), "{odd}")
  token
}

test "if the server starts with a token, its member can join any plan" (seed: u32) {
  var rng = random.new(seed)
  (token, is_json) = (random_token(edit rng), rng.below(2) == 0)
  with_server(autostart: false, () => {
    since = checkpoint()
    start(["TOKENS={tokens_with(token, is_json)}"])
    if since.exit_codes() != [2] {
      expect ask("roof", "join {"p".repeat(64)} {token}") == "ok 0"
    }
  })
}
