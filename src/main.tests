// These tests run the real main on a simulated network, disk and clock. So do members.tests, for
// tokens, and talk.tests, for strangers and bad lines.
import random
import tasks
import server/scenarios {
  checkpoint, power_loss, send_sigterm, set_disk_fault, start, wait, write_bytes,
}
import ./generators { random_line }
import ./helpers { apply_lines, round_csv, round_table, sample_csv, shown, try_line }
import ./phones { ask, is_reply, join, last_line, phone_rows, send, send_edits }
import ./plan { Plan }
import ./view { Rows }

with scenarios

pub fn with_server(autostart: Bool = true, losses: Str = round_csv, scenario: fn()) {
  scenarios.run(
    main,
    autostart,
    settings: [
      "--listen",
      "127.0.0.1:8090",
      "--table",
      "friction.csv",
      "TOKENS=rana:rana-0123456789abcdef,huda:huda-0123456789abcdef",
    ],
    files: [("friction.csv", losses), ("small.csv", "size,20mm\nbend,1\nvalve,1\n6,5")],
    scenario,
  )
}

// ## Mirroring

test "a phone is sent the plan when it joins, and then each change" {
  with_server(() => {
    expect join("roof", "rana") == "set sizes 20mm 25mm\nversion 0\nok 0\n"
    expect send("roof", "tank east 12\n")
      == "set tank:east height=12\nset supply:east flow=0\nset parts:tank count=1\nversion 1 rana\nok 1\n"
    expect join("indoors", "huda", "House")
      == "set sizes 20mm 25mm\nset tank:east height=12\nset supply:east flow=0\nset parts:tank count=1\nversion 1 rana\nok 1\n"

    wait(2h)
    expect ask("indoors", "tank خزان 11.50") == "ok 2"
    expect send("roof", "")
      == "set tank:خزان height=11.5\nset supply:خزان flow=0\nset parts:tank count=2\nversion 2 huda\n"

    expect send("indoors", "tank East 9\n") == "refused exists a part already has that name\n"
    expect send("roof", "") == ""
  })
}

test "a phone that joins is sent every kind of row, in order" {
  with_server(losses: sample_csv, () => {
    _ = join("rana", "rana")
    expect ask("rana", "flows real\ntank a 12\njunction e 11.9\ntap t 0 12 10") == "ok 4"
    expect ask("rana", "pipe p 20mm 10 a e\npipe q 25mm 9 e t\nbend b q 1\nvalve v q 2") == "ok 8"
    expect join("huda", "huda") == """
      set sizes 16mm 20mm 25mm 32mm 40mm 50mm
      set flows real
      set tank:a height=12
      set junction:e height=11.9
      set tap:t height=0 flow=12 need=10 open
      set pipe:p size=20mm length=10
      set pipe:q size=25mm length=9
      set bend:b fitted
      set valve:v open
      set on:p:a at=0
      set on:p:e at=10
      set on:q:e at=0
      set on:q:t at=9
      set on:q:b at=1
      set on:q:v at=2
      set too_short:q:e:t by=2.9
      set supply:a flow=11.681
      set gives:t flow=11.681
      set stretch:p:a:e length=10 flow=11.681 loss=1.91
      set stretch:q:e:t length=9 flow=11.681 loss=0.61
      set costliest p loss=1.91
      set pressure:t weak 9.48
      set weak:t short=0.52
      set siphon:t e pressure=-1.81
      set parts:pipe:20mm length=10
      set parts:pipe:25mm length=9
      set parts:bend:25mm count=1
      set parts:valve:25mm count=1
      set parts:tap count=1
      set parts:tank count=1
      version 8 rana
      ok 8

      """
  })
}

test "the roof sees a tap get its pressure when a floor is joined to the riser" {
  with_server(() => {
    for member in ["rana", "huda"] { _ = join(member, member) }
    expect ask("rana", "tank roof 12\njunction ground 0\npipe riser 25mm 12 roof ground") == "ok 3"
    expect ask("huda", "junction floor3 9\ntap shower 11 6 1\npipe bath 20mm 4 floor3 shower")
      == "ok 6"
    expect send("rana", "").contains("set pressure:shower unfed\n")

    expect ask("huda", "connect floor3 riser 3") == "ok 7"
    expect send("rana", "").contains("set pressure:shower weak 0.74\nset weak:shower short=0.26\n")

    expect ask("rana", "height roof 13") == "ok 8"
    expect send("huda", "")
      == "drop weak:shower\nset tank:roof height=13\nset pressure:shower ok 1.74\nversion 8 rana\n"
  })
}

test "every phone is warned of a siphon, until it's gone" {
  with_server(() => {
    for member in ["rana", "huda"] { _ = join(member, member) }
    expect ask("rana", "tank a 12\njunction edge 11.9\ntap t 0 12 1\npipe roof 20mm 10 a edge")
      == "ok 4"
    for (line, update) in [
      ("pipe down 25mm 12 edge t", "set siphon:t edge pressure=-1.90\n"),
      ("height edge 10", "drop siphon:t\n"),
      ("height edge 10.01", "set siphon:t edge pressure=-0.01\n"),
      ("close t", "drop siphon:t\n"),
    ] {
      expect send("rana", "{line}\n").contains(update)
      expect send("huda", "").contains(update)
    }
  })
}

test "every phone is warned of a height that can't be right, until it's corrected" {
  with_server(losses: sample_csv, () => {
    var roof = join("rana", "rana"), indoors = join("huda", "huda")
    roof += send("rana", "tank roof 12\njunction ground 0\npipe riser 25mm 12 roof ground\n")
    roof += send("rana", "branch floor3 9 riser 3\ntap shower 1 6 1\n")
    roof += send("rana", "pipe bath 20mm 4 floor3 shower\n")
    indoors += send("huda", "")
    expect last_line(roof) == "ok 6"

    power_loss()
    start([])
    reopened = join("after", "huda")
    rows = phone_rows(reopened)
    expect rows["pressure:shower"] == "ok 10.72"
    expect shown(rows, ["too_short:"]) == "too_short:bath:floor3:shower by=4"
    expect phone_rows(roof) == rows and phone_rows(indoors) == rows

    corrected = phone_rows(reopened + send("after", "height shower 11\n"))
    expect corrected["pressure:shower"] == "weak 0.72" and shown(corrected, ["too_short:"]) == ""
  })
}

test "how flows are worked out is an edit like any other, to just one plan" {
  with_server(() => {
    _ = join("roof", "rana")
    expect send("roof", "Flows REAL\n") == "set flows real\nversion 1 rana\nok 1\n"
    expect send("roof", "flows real\n") == "version 2 rana\nok 2\n"
    for line in ["flows", "flows on", "flows real real"] {
      reply = write_bytes("roof", "{line}\n", 1s)
      expect reply.bytes().starts_with("refused arguments ") and not reply.is_closed()
    }

    power_loss()
    start([])
    expect join("after", "huda") == "set sizes 20mm 25mm\nset flows real\nversion 2 rana\nok 2\n"
    expect not join("next door", "huda", "school").contains("flows")
    expect send("after", "flows Stated\n") == "drop flows\nversion 3 huda\nok 3\n"
  })
}

test "each building has its own plan" {
  with_server(() => {
    _ = join("roof", "rana")
    expect ask("roof", "tank east 12") == "ok 1"
    expect not join("next door", "huda", "school").contains("east")
    expect ask("next door", "tank east 9") == "ok 1"
    expect send("roof", "") == ""
  })
}

test "two plans that have the same version aren't taken for each other" {
  with_server(() => {
    for plan in ["house", "school"] { _ = join(plan, "rana", plan) }
    expect send("house", "junction a 1\n") == "set junction:a height=1\nversion 1 rana\nok 1\n"
    expect send("school", "junction b 2\n") == "set junction:b height=2\nversion 1 rana\nok 1\n"
  })
}

test "a phone that stops reading holds nobody up, and catches up later" {
  with_server(() => {
    var received = join("asleep", "huda")
    _ = join("busy", "rana")
    expect ask("busy", "tank roof 9\njunction end 0\npipe riser 25mm 9 roof end") == "ok 3"
    for i in 0..20 {
      tap = "{i}".pad_end(64, 'x')
      expect ask("busy", "tap {tap} 1 1 1\nconnect {tap} riser 1") == "ok {5 + 2 * i}"
    }

    for i in 0..100 { expect ask("busy", "height roof {10 + i}") == "ok {44 + i}" }

    received.add(send("asleep", ""))
    expect received.count("\nversion ") < 100
    expect phone_rows(received) == phone_rows(join("newcomer", "huda"))
  })
}

// ## Merges

// Both members join, and survey the third floor's tee under different names.
fn survey_a_tee_twice() {
  for member in ["rana", "huda"] { _ = join(member, member) }
  expect ask("rana", "tank roof 12\njunction ground 0\npipe riser 25mm 12 roof ground") == "ok 3"
  expect ask("rana", "branch tee3 9 riser 3") == "ok 4"
  expect ask("huda", "junction floor3 9.2\ntap shower 11 6 1\npipe bath 20mm 4 floor3 shower")
    == "ok 7"
  expect send("rana", "").contains("set pressure:shower unfed\n")
}

test "a merge is saved, and reaches every phone as one update" {
  with_server(losses: sample_csv, () => {
    survey_a_tee_twice()
    before = join("before", "huda")

    received = send("rana", "merge tee3 floor3\n")
    update = send("huda", "")
    expect received == "{update}ok 8\n"
    expect update.count("version ") == 1 and last_line(update) == "version 8 rana"
    expect update.lines().filter_map(line => line.strip_prefix("drop "))
      == ["junction:floor3", "on:bath:floor3", "stretch:bath:floor3:shower"]

    rows = phone_rows(before + update)
    expect rows["junction:tee3"] == "height=9" and rows["on:bath:tee3"] == "at=0"
    expect rows["stretch:bath:tee3:shower"] == "length=4 flow=6 loss=0.22"
    expect rows["pressure:shower"] == "weak 0.72" and rows["parts:tee"] == "count=1"

    power_loss()
    start([])
    expect phone_rows(join("after", "huda")) == rows
    expect ask("after", "junction floor3 0") == "ok 9"
  })
}

test "a refused merge changes nothing, and the phone stays connected" {
  with_server(() => {
    survey_a_tee_twice()
    before = join("before", "huda")
    for (line, refusal) in [
      ("merge tee3", "arguments"),
      ("merge tee3 floor3 ground", "arguments"),
      ("merge tee3 TEE3", "arguments"),
      ("merge tee3 nobody", "missing"),
      ("merge nobody shower", "missing"),
      ("merge tee3 shower", "kind"),
      ("merge floor3 roof", "kind"),
      ("merge riser floor3", "kind"),
      ("merge tee3 ground", "loop"),
    ] {
      reply = write_bytes("rana", "{line}\n", 1s)
      expect reply.bytes().starts_with("refused {refusal} ") and not reply.is_closed()
    }

    expect send("huda", "") == ""
    expect last_line(before) == "ok 7" and join("after", "huda") == before
  })
}

test "a merge that's refused as a loop uses up no version, and can be sent again" {
  with_server(losses: sample_csv, () => {
    _ = join("rana", "rana")
    expect ask("rana", "tank a 12\njunction g 0\npipe r 25mm 12 a g\nbranch x 9 r 3") == "ok 4"
    expect ask("rana", "branch y 9 r 3.1\ntap s 8 6 1\npipe b 20mm 4 y s") == "ok 7"
    expect ask("rana", "merge x y").starts_with("refused loop ")
    expect ask("rana", "disconnect y r\nmerge x y") == "ok 9"
  })
}

// ## Races

test "phones that edit at once all end up with what a newcomer is sent" {
  with_server(() => {
    joined = List.filled_by(3, i => join("phone {i}", "rana"))
    edited = simulate(only: [], () => {
      tasks.map_index(3, i => send_edits("phone {i}", "tank a{i} 1\ntank b {i}\ntank c{i} 3\n"))
    })

    snapshot = join("newcomer", "huda")
    expect last_line(snapshot) == "ok 7"
    for i in 0..3 {
      expect phone_rows(joined[i] + edited[i] + send("phone {i}", "")) == phone_rows(snapshot)
    }
  })
}

// Returns the lines that were confirmed, each with the version that it made.
fn confirmed_lines(lines: [Text], received: Str) -> List<(Int, Text)> {
  replies = received.lines().filter(line => is_reply(line))
  expect replies.size == lines.size

  var confirmed = List<(Int, Text)>()
  for i, reply in replies {
    if reply.strip_prefix("ok ")?.to_int() is some(version) { confirmed.push((version, lines[i])) }
  }

  confirmed
}

// Checks each of a phone's updates against the rows of its version, and returns the last version.
fn check_updates(received: Str, history: [Rows]) -> Int {
  var rows = Rows(), shown = -1
  for line in received.lines() {
    apply_lines(edit rows, line)
    words = line.words().list()
    number = words[1].to_int() else continue
    if words[0] == "ok" { expect number <= shown }
    if words[0] == "version" {
      expect number > shown and rows == history[number]
      shown = number
    }
  }

  shown
}

test "whatever phones send at once, each shows just the confirmed edits, in order" (seed: u32) {
  set_time_limit(120s)
  var rng = random.new(seed)
  var scripts = List.filled_by(3, _ => List.filled_by(30, _ => random_line(edit rng)))
  scripts[0].insert(rng.below(30), "flows real")
  scripts[1].insert(rng.below(30), "flows stated")
  with_server(() => {
    joined = List.filled_by(3, i => join("phone {i}", "rana"))
    edited = simulate(only: [], () => {
      tasks.map_index(3, i => send_edits("phone {i}", "{scripts[i].join("\n")}\n"))
    })

    received = List.filled_by(3, i => edited[i] + send("phone {i}", ""))
    confirmed = List.filled_by(3, i => confirmed_lines(scripts[i], received[i])).flat_map(it => it)
    var replayed = Plan.new(), history: List<Rows> = [view.rows_of(Plan.new(), round_table)]
    for (version, line) in confirmed.sorted() {
      expect version == history.size and try_line(edit replayed, line) == "accepted"
      history.push(view.rows_of(replayed, round_table))
    }

    for i in 0..3 {
      expect check_updates(joined[i] + received[i], history) == confirmed.size
    }

    power_loss()
    start([])
    expect check_updates(join("newcomer", "huda"), history) == confirmed.size
  })
}

test "when two members add the same name at once, only one succeeds" {
  with_server(() => {
    for member in ["rana", "huda"] { _ = join(member, member) }
    replies =
      simulate(only: [], () => tasks.map(["rana", "huda"], name => send_edits(name, "tank t 1\n")))
    expect replies.count(reply => reply.ends_with("ok 1\n")) == 1
    expect replies.count(reply => reply.contains("refused exists")) == 1
  })
}

test "when two members join the same pieces at once, one is refused and leaves no pipe behind" {
  with_server(() => {
    for member in ["rana", "huda"] { _ = join(member, member) }
    expect ask("rana", "tank roof 9\njunction floor1 3") == "ok 2"
    replies = simulate(only: [], () => {
      tasks.map(["rana", "huda"], name => send_edits(name, "pipe {name} 20mm 6 roof floor1\n"))
    })

    expect replies.count(reply => reply.ends_with("ok 3\n")) == 1
    expect replies.count(reply => reply.contains("refused loop")) == 1
    expect join("newcomer", "rana").count("set pipe:") == 1
  })
}

test "two members who branch off the same pipe at once both succeed, and it keeps its length" {
  with_server(() => {
    spots = ["3", each("3", "7.5", "0", "12")]
    for i in 0..2 { _ = join("phone {i}", "rana") }
    expect ask("phone 0", "tank roof 12\njunction ground 0\npipe riser 25mm 12 roof ground")
      == "ok 3"
    replies = simulate(only: [], () => tasks.map_index(2, i => {
      lines = "branch j{i} 5 riser {spots[i]}\ntap t{i} 6 6 1\npipe p{i} 20mm 4 j{i} t{i}\n"
      send_edits("phone {i}", lines)
    }))

    for reply in replies {
      expect reply.lines().count(line => line.starts_with("ok ")) == 3
    }

    rows = phone_rows(join("newcomer", "huda"))
    expect rows["pipe:riser"] == "size=25mm length=12"
    for i in 0..2 { expect rows["on:riser:j{i}"] == "at={spots[i]}" }
  })
}

test "when two members merge at once, and only one merge can stand, the other is refused" {
  with_server(() => {
    survey_a_tee_twice()
    (rival, refusal) = each(
      ("merge tee3 floor3", "missing"),
      ("merge floor3 tee3", "missing"),
      ("merge shower ground", "loop"),
    )
    lines = ["merge tee3 floor3", rival]
    replies = simulate(only: [], () => {
      tasks.map_index(2, i => send_edits(["rana", "huda"][i], "{lines[i]}\n"))
    })

    expect replies.count(reply => reply.ends_with("ok 8\n")) == 1
    expect replies.count(reply => reply.contains("refused {refusal} ")) == 1

    snapshot = join("newcomer", "rana")
    expect last_line(snapshot) == "ok 8"
    expect snapshot.count("set junction:") == 2 and snapshot.count("set on:") == 5
  })
}

// ## Starting and stopping

test "the server won't start with a bad table, or one that lacks a size that's in use" {
  with_server(() => {
    _ = join("roof", "rana")
    expect ask("roof", "tank a 9\njunction b 3\npipe p 25mm 6 a b") == "ok 3"
    send_sigterm()

    since = checkpoint()
    start(["--listen", "127.0.0.1:8090", "--table", each("small.csv", "absent.csv")])
    expect since.exit_codes() == [2]
  })
}

test "a shutdown says goodbye to an idle phone, and doesn't wait for it" {
  with_server(() => {
    _ = join("roof", "rana")
    since = checkpoint()
    send_sigterm()
    expect since.exit_codes() == [0]
    expect checkpoint().at - since.at < 3_000
    expect send("roof", "") == "bye stopping\n"
  })
}

// ## Crashes and disk faults

test "a confirmed edit survives a power failure, and one that can't be saved isn't confirmed" {
  with_server(() => {
    _ = join("before", "rana")
    expect send("before", "tank east 12\n").ends_with("ok 1\n")
    set_disk_fault(:full)
    expect send("before", "tank west 12\n") == "bye down\n"

    power_loss()
    set_disk_fault(:ok)
    start([])
    expect join("after", "rana").ends_with("ok 1\n")
  })
}

test "edits are saved again once a full disk has room" {
  with_server(() => {
    _ = join("before", "rana")
    set_disk_fault(:full)
    expect send("before", "tank west 12\n") == "bye down\n"

    set_disk_fault(:ok)
    wait(1m)
    expect last_line(join("after", "rana")) == "ok 0"
    expect ask("after", "tank west 12") == "ok 1"
  })
}

// This runs many times, each with a different fault inside `simulate`: a crash, a power loss, a
// full disk or a failed sync, at each write and sync in turn.
test "whatever fails, a pipe is laid whole or not at all, and one that a phone saw is kept" {
  with_server(() => {
    for member in ["rana", "huda"] { _ = join(member, member) }
    expect ask("rana", "tank roof 9\ntap sink 1 6 1") == "ok 2"
    seen = simulate(() => send("rana", "pipe drop 20mm 10 roof sink\n") + send("huda", ""))

    rows = phone_rows(join("newcomer", "huda"))
    was_saved = rows["pressure:sink"] == "ok 7.50"
    was_dropped = not rows.any((key, _) => key.contains("drop"))
    expect was_saved or (was_dropped and not seen.contains("drop") and not seen.contains("ok 3"))
  })
}
