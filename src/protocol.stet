// Parses the lines that a phone sends. README.md lists the commands.
import ./edits { Edit }
import ./plan { Flows, Part, Pipe, Tap }
import ./refusal { Refusal }
import ./units { Distance, Draw, Flow, Head, Height, Length, Metres, Name }

pub data Join { plan: Name, token: Text }

// Parses a connection's first line.
pub fn parse_join(line: [u8]) -> Join {
  match words_of(line) {
    ["join", plan, token] => Join { plan: parse_name(plan), token }
    ["join", ..] => fail Refusal.arguments
    else => fail Refusal.unknown
  }
}

// Parses any later line.
pub fn parse_edit(line: [u8]) -> Edit {
  match words_of(line) {
    ["tank", name, height] => :add(parse_name(name), :tank(parse_height(height)))
    ["junction", name, height] => :add(parse_name(name), :junction(parse_height(height)))
    ["tap", name, height, flow, need] => {
      tap = Tap { height: parse_height(height), flow: parse_draw(flow), need: parse_head(need) }
      :add(parse_name(name), :tap(tap))
    }
    ["pipe", name, size, length, from, to] => {
      pipe = Pipe { size: parse_name(size), length: parse_length(length) }
      :lay_pipe(parse_name(name), pipe, parse_name(from), parse_name(to))
    }
    ["branch", name, height, pipe, at] => on_pipe(name, :junction(parse_height(height)), pipe, at)
    ["bend", name, pipe, at] => on_pipe(name, :bend, pipe, at)
    ["valve", name, pipe, at] => on_pipe(name, :valve(true), pipe, at)
    ["connect", point, pipe, at] =>
      :connect(parse_name(point), parse_name(pipe), parse_distance(at))
    ["disconnect", point, pipe] => :disconnect(parse_name(point), parse_name(pipe))
    ["remove", name] => :remove(parse_name(name))
    ["merge", keep, other] => :merge(parse_name(keep), parse_name(other))
    ["open", name] => :set_open(parse_name(name), true)
    ["close", name] => :set_open(parse_name(name), false)
    ["height", point, height] => :set_height(parse_name(point), parse_height(height))
    ["demand", tap, flow, need] => :set_demand(parse_name(tap), parse_draw(flow), parse_head(need))
    ["size", pipe, size] => :set_size(parse_name(pipe), parse_name(size))
    ["length", pipe, length] => :set_length(parse_name(pipe), parse_length(length))
    ["flows", setting] =>
      :set_flows(Flows.from_name(setting.lower_ascii()) else fail Refusal.arguments)
    [word, ..] if is_command(word) => fail Refusal.arguments
    else => fail Refusal.unknown
  }
}

pub fn is_blank(line: [u8]) -> Bool {
  line.utf8() is some(text) and without_direction_marks(text).trim().is_empty()
}

// A phone may add these around Arabic text, where they can't be seen.
pub fn is_direction_mark(c: Char) -> Bool {
  c is '\u{61c}' | '\u{200e}' | '\u{200f}' | '\u{202a}'..='\u{202e}' | '\u{2066}'..='\u{2069}'
}

fn without_direction_marks(text: Str) -> Text {
  var plain = ""
  for c in text.chars {
    if not is_direction_mark(c) { plain.push_char(c) }
  }

  plain
}

// A phone's keyboard often adds a capital, so the command's word is put in lower case.
fn words_of(line: [u8]) -> List<Text> {
  text = line.utf8() else fail Refusal.unknown
  var words = without_direction_marks(text).words().map(word => Text(word))
  if not words.is_empty() { words[0] = words[0].lower_ascii() }
  words
}

fn is_command(word: Str) -> Bool {
  word is "join" | "tank" | "junction" | "tap" | "pipe" | "branch" | "bend" | "valve" | "connect"
    | "disconnect" | "remove" | "merge" | "open" | "close" | "height" | "demand" | "size" | "length"
    | "flows"
}

fn on_pipe(name: Str, part: Part, pipe: Str, at: Str) -> Edit {
  :add_on_pipe(parse_name(name), part, parse_name(pipe), parse_distance(at))
}

fn parse_name(word: Str) -> Name { units.parse_name(word) else fail Refusal.name }

// Turns Arabic-Indic digits into 0 to 9, and the Arabic decimal separator into a full stop.
fn with_plain_digits(number: Str) -> Text {
  var plain = ""
  for c in number.chars {
    match c {
      '\u{660}'..='\u{669}' => plain.add_int(Int(c) - 0x660)
      '\u{66b}' => plain.push('.')
      else => plain.push_char(c)
    }
  }

  plain
}

fn parse_metres(word: Str) -> Metres {
  Metres.read(with_plain_digits(word)) else fail Refusal.number
}

fn parse_height(word: Str) -> Height { Height.of(parse_metres(word)) else fail Refusal.number }

fn parse_distance(word: Str) -> Distance {
  Distance.of(parse_metres(word)) else fail Refusal.number
}

fn parse_length(word: Str) -> Length { Length.of(parse_metres(word)) else fail Refusal.number }

fn parse_head(word: Str) -> Head { Head.of(parse_metres(word)) else fail Refusal.number }

fn parse_draw(word: Str) -> Draw {
  flow = Flow.read(with_plain_digits(word)) else fail Refusal.number
  Draw.of(flow) else fail Refusal.number
}
