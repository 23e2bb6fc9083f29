// Reads the members' tokens.
import json
import settings
import server/config
import ./protocol

const min_token_size = 16
const max_token_size = 900  // This leaves room in a line for `join` and the longest plan name.

// The error names no member, since a token may have been written in a name's place.
pub fn read_tokens() -> config.Tokens {
  tokens = config.tokens_from_env("TOKENS")

  // The library only keeps the tokens' hashes, so their text has to come from the setting.
  setting = settings.secret("TOKENS") else panic("the tokens were just read")
  for token in tokens_in(setting.expose()) { check_token(token) }

  tokens
}

fn check_token(token: Str) {
  if token.size < min_token_size {
    fail config.invalid("TOKENS", "a token is under {min_token_size} bytes, so it could be guessed")
  }

  if token.size > max_token_size {
    fail config.invalid("TOKENS", "a token is over {max_token_size} bytes, too long to join with")
  }

  // The library has refused tabs and line breaks.
  if token.has(' ') {
    fail config.invalid("TOKENS", "a token has a space, so nobody could join with it")
  }

  if token.chars.any(protocol.is_direction_mark) {
    fail config.invalid("TOKENS", "a token has a direction mark, which can't be seen, so retype it")
  }
}

// Takes either form that the library has accepted: name:token pairs, or JSON from tokens to names.
fn tokens_in(setting: Str) -> List<Text> {
  if setting.trim().starts_with("\{") {
    names = json.try_decode<Map<Text, Text>>(setting) else panic("the library has checked the JSON")
    return names.keys()
  }

  setting.split(',')
    .map(pair => Text(pair.cut(':').1 else panic("the library has checked each pair")))
}
