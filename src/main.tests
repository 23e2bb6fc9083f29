// These tests run the real main on a simulated network, disk and clock.
import tasks
import server/scenarios { checkpoint, power_loss, send_sigterm, set_disk_fault, start, write_bytes }

with scenarios

fn with_server(scenario: fn()) {
  scenarios.run(
    main,
    settings: [
      "--listen",
      "127.0.0.1:8090",
      "TOKENS=rana:rana-0123456789abcdef,huda:huda-0123456789abcdef",
    ],
    scenario,
  )
}

// Sends text on the named connection, which stays open, and returns what arrives.
fn send(connection: Str, text: Str) -> Text {
  write_bytes(connection, text, 10s).bytes().utf8_lossy()
}

fn join(connection: Str, member: Str, plan: Str = "house") -> Text {
  send(connection, "join {plan} {member}-0123456789abcdef\n")
}

test "members share a plan, and each building has its own" {
  with_server(() => {
    expect join("roof", "rana") == "ok 0\n"
    expect send("roof", "tank east 12\n") == "ok 1\n"
    expect join("indoors", "huda", "House") == "ok 1\n"
    expect send("indoors", "tank East 9\n") == "refused exists a part already has that name\n"
    expect join("next door", "huda", "school") == "ok 0\n"
    expect send("next door", "tank east 9\n") == "ok 1\n"
  })
}

test "a stranger is turned away, and her later lines aren't run" {
  with_server(() => {
    for (line, refusal) in [
      ("join house guess", "refused token that isn't a member's token\n"),
      ("join house", "refused arguments the command takes other arguments\n"),
      ("tank west 1", "refused unknown there is no such command\n"),
    ] {
      reply = write_bytes(line, "{line}\ntank east 12\n", 1s)
      expect reply.bytes() == refusal
      expect reply.is_closed()
    }

    expect join("roof", "rana") == "ok 0\n"
  })
}

test "a line that isn't a command, or is too long, closes the connection" {
  with_server(() => {
    for (name, line, answer) in [
      ("a", "hello", "refused unknown there is no such command\n"),
      ("b", "tank {"x".repeat(2_000)} 1", "bye too_long\n"),
    ] {
      _ = join(name, "rana")
      reply = write_bytes(name, "{line}\ntank east 12\n", 1s)
      expect reply.bytes() == answer
      expect reply.is_closed()
    }
  })
}

test "when two members add the same name at once, only one succeeds" {
  with_server(() => {
    for member in ["rana", "huda"] { _ = join(member, member) }
    replies =
      simulate(only: [], () => tasks.map(["rana", "huda"], name => send(name, "tank t 1\n")))
    expect replies.count(reply => reply.ends_with("ok 1\n")) == 1
    expect replies.count(reply => reply.contains("refused exists")) == 1
  })
}

test "a confirmed edit survives a power failure, and one that can't be saved isn't confirmed" {
  with_server(() => {
    _ = join("before", "rana")
    expect send("before", "tank east 12\n").ends_with("ok 1\n")
    set_disk_fault(:full)
    expect send("before", "tank west 12\n") == "bye down\n"

    power_loss()
    set_disk_fault(:ok)
    start([])
    expect join("after", "rana").ends_with("ok 1\n")
  })
}

test "a shutdown says goodbye to an idle phone, and doesn't wait for it" {
  with_server(() => {
    _ = join("roof", "rana")
    since = checkpoint()
    send_sigterm()
    expect since.exit_codes() == [0]
    expect checkpoint().at - since.at < 3_000
    expect send("roof", "") == "bye stopping\n"
  })
}
