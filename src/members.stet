// Reads the members' tokens.
import json
import settings
import server/config

const min_token_size = 16

// The error names no member, since a token may have been written in a name's place.
pub fn read_tokens() -> config.Tokens {
  tokens = config.tokens_from_env("TOKENS")

  // The library only keeps the tokens' hashes, so their sizes have to come from the setting.
  setting = settings.secret("TOKENS") else panic("the tokens were just read")
  if token_sizes(setting.expose()).any(size => size < min_token_size) {
    fail config.invalid("TOKENS", "a token is under {min_token_size} bytes, so it could be guessed")
  }

  tokens
}

// Takes either form that the library has accepted: name:token pairs, or JSON from tokens to names.
fn token_sizes(setting: Str) -> List<Int> {
  if setting.trim().starts_with("\{") {
    names = json.try_decode<Map<Text, Text>>(setting) else panic("the library has checked the JSON")
    return names.map((token, _) => token.size)
  }

  setting.split(',')
    .map(pair => pair.cut(':').1?.size else panic("the library has checked each pair"))
}
