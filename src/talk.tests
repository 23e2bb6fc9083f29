// Who may connect, for how long, and which lines end a connection.
import server/scenarios { wait, write_bytes }
import ./main { with_server }
import ./phones { ask, join, last_line, send }

with scenarios

const unknown_reply = "refused unknown there is no such command\n"

// ## Strangers

test "a stranger is turned away, and her later lines aren't run" {
  with_server(() => {
    for (line, refusal) in [
      ("join house guess", "refused token that isn't a member's token\n"),
      ("join house", "refused arguments the command takes other arguments\n"),
      ("tank west 1", unknown_reply),
    ] {
      reply = write_bytes(line, "{line}\ntank east 12\n", 1s)
      expect reply.bytes() == refusal
      expect reply.is_closed()
    }

    expect last_line(join("roof", "rana")) == "ok 0"
  })
}

test "a stranger can't tell whether a plan exists, or how near her guess was" {
  with_server(() => {
    _ = join("roof", "rana")
    expect ask("roof", "tank east 12") == "ok 1"

    plan = each("house", "unheard-of")
    token = each("rana", "rana-0123456789abcde", "rana-0123456789abcdeF", "rana-0123456789abcdef0")
    reply = write_bytes("stranger", "join {plan} {token}\nremove east\n", 1s)
    expect reply.bytes() == "refused token that isn't a member's token\n"
    expect reply.is_closed()
    expect send("roof", "") == ""
  })
}

// ## Silence

test "a phone has a minute to join, and to go on with a line that it has begun" {
  with_server(() => {
    has_joined = each(false, true)
    if has_joined { _ = join("slow", "rana") }
    expect send("slow", if has_joined { "tank east 1" } else { "" }) == ""  // This takes 10 s.
    wait(35s)
    expect send("slow", "") == ""
    wait(10s)
    expect send("slow", "") == "bye idle\n"
    expect last_line(join("roof", "rana")) == "ok 0"
  })
}

test "a stranger can't stay connected by sending a byte now and then" {
  with_server(() => {
    for _ in 0..5 { expect send("stranger", "j") == "" }  // Each takes 10 s.
    wait(5s)
    expect send("stranger", "j") == "bye idle\n"
  })
}

test "a phone that has joined may stay silent, and is still sent changes" {
  with_server(() => {
    _ = join("watching", "huda")
    wait(24h * 30)
    _ = join("roof", "rana")
    expect ask("roof", "junction a 1") == "ok 1"
    expect send("watching", "") == "set junction:a height=1\nversion 1 rana\n"
  })
}

// ## Bad lines

test "a line may have 1,024 bytes, and no more" {
  with_server(() => {
    _ = join("roof", "rana")
    expect ask("roof", "junction a 1".pad_end(1_024)) == "ok 1"
    expect ask("roof", "junction b 1".pad_end(1_025)) == "bye too_long"
  })
}

test "a line that isn't UTF-8 closes the connection" {
  with_server(() => {
    if each(false, true) { _ = join("roof", "rana") }
    reply = write_bytes("roof", concat(["tank ", [0xff], " 1\n"]), 1s)
    expect reply.bytes() == unknown_reply
    expect reply.is_closed()
  })
}

test "a line that isn't a command, or is too long, closes the connection" {
  with_server(() => {
    for (name, line, answer) in [
      ("a", "hello", unknown_reply),
      ("b", "tank {"x".repeat(2_000)} 1", "bye too_long\n"),
    ] {
      _ = join(name, "rana")
      reply = write_bytes(name, "{line}\ntank east 12\n", 1s)
      expect reply.bytes() == answer
      expect reply.is_closed()
    }
  })
}

// ## What a phone's keyboard may add

test "a blank line or a direction mark doesn't cut a member off" {
  with_server(() => {
    _ = join("roof", "rana")
    for line in ["", "   ", "\u{200f}"] { expect send("roof", "{line}\n") == unknown_reply }

    tank = send("roof", "\u{200f}tank \u{2067}خزان\u{2069} \u{61c}١٢\n")
    expect tank.contains("set tank:خزان height=12\n") and last_line(tank) == "ok 1"
    expect send("roof", "height خزان\u{200f} \u{200e}-\u{200e}1\n")
      == "set tank:خزان height=-1\nversion 2 rana\nok 2\n"

    reply = write_bytes("roof", "tnak c 3\n", 1s)
    expect reply.bytes() == unknown_reply and reply.is_closed()
  })
}

table Keystroke | typed: Str {
  space         | " "
  tab           | "\t"
  carriage      | "\r"
  arabic_mark   | "\u{61c}"
  right_to_left | "\u{200f}"
  isolate       | "\u{2067}"
}

type BlankLine = List<Keystroke> where it.size <= 8

test "any blank line is refused and the next is run, unless something else is on it" (
  keys: BlankLine,
) {
  blank = keys.map(key => key.typed).join("")
  with_server(() => {
    _ = join("roof", "rana")
    expect send("roof", "{blank}\njunction a 1\n")
      == "{unknown_reply}set junction:a height=1\nversion 1 rana\nok 1\n"

    for other in ["x", "\u{200b}", "\u{a0}"] {
      _ = join(other, "rana")
      reply = write_bytes(other, "{blank}{other}{blank}\njunction b 1\n", 1s)
      expect reply.bytes() == unknown_reply and reply.is_closed()
    }
  })
}

test "a join's direction marks are ignored, but a zero-width space counts in its plan's name" {
  with_server(() => {
    _ = join("rana", "rana")
    expect ask("rana", "tank a 12") == "ok 1"
    received = send("huda", "\u{202b}join house\u{200f} huda-0123456789abcdef\u{202c}\n")
    expect received.contains("set tank:a height=12\n") and last_line(received) == "ok 1"
    expect last_line(join("other", "huda", "house\u{200b}")) == "ok 0"
  })
}

test "a blank first line closes the connection" {
  with_server(() => {
    line = each("", "   ", "\u{200f}")
    reply = write_bytes("roof", "{line}\njoin house rana-0123456789abcdef\n", 1s)
    expect reply.bytes() == unknown_reply and reply.is_closed()
  })
}

test "direction marks count toward a line's 1,024 bytes" {
  with_server(() => {
    _ = join("roof", "rana")
    marks = "\u{200f}".repeat(337)
    expect ask("roof", "{marks}junction a 12") == "ok 1"
    expect ask("roof", "{marks}junction b 123") == "bye too_long"
  })
}

test "a member may type capitals and Arabic digits, and stays connected" {
  with_server(() => {
    expect ask("roof", "Join house rana-0123456789abcdef") == "ok 0"
    expect send("roof", "Tank a ١٢٫٥\n").contains("set tank:a height=12.5\n")
    expect send("roof", "TAP t١ -١ ٦ 1.٥\n").contains("set tap:t١ height=-1 flow=6 need=1.5 open\n")
    for (line, refusal) in [
      ("close t1", "missing"),
      ("tank b ١٫٠٠٠١", "number"),
      ("Tank", "arguments"),
      ("tnak a 1", "unknown"),
    ] {
      reply = write_bytes("roof", "{line}\n", 1s)
      expect reply.bytes().starts_with("refused {refusal} ")
      expect reply.is_closed() == (refusal == "unknown")
    }
  })
}
