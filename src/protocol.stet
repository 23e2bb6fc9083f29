// Parses the lines that a phone sends. README.md lists the commands.
import ./edits { Edit }
import ./refusal { Refusal }
import ./units { Height, Metres, Name }

pub data Join { plan: Name, token: Text }

// Parses a connection's first line.
pub fn parse_join(line: [u8]) -> Join {
  text = line.utf8() else fail Refusal.unknown
  match text.words().list() {
    ["join", plan, token] => Join { plan: parse_name(plan), token }
    ["join", ..] => fail Refusal.arguments
    else => fail Refusal.unknown
  }
}

// Parses any later line.
pub fn parse_edit(line: [u8]) -> Edit {
  text = line.utf8() else fail Refusal.unknown
  match text.words().list() {
    ["tank", name, height] => :add(parse_name(name), :tank(parse_height(height)))
    [word, ..] if is_command(word) => fail Refusal.arguments
    else => fail Refusal.unknown
  }
}

fn is_command(word: Str) -> Bool { word is "tank" }

fn parse_name(word: Str) -> Name { units.parse_name(word) else fail Refusal.name }

fn parse_metres(word: Str) -> Metres { Metres.read(word) else fail Refusal.number }

fn parse_height(word: Str) -> Height { Height.of(parse_metres(word)) else fail Refusal.number }
