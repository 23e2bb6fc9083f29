// Runs the built server on real sockets, with the largest plan and many phones, and then kills it.
//
// It starts in an empty folder, with the program's path in PROGRAM and a free port in PORT.
import exec
import io
import net
import settings
import tasks
import ./client { Phone, long_name, sample_table, start_server, token }

type Flow = Decimal(3)

// Fills a plan with 2,000 parts that have the longest names: a chain of taps, fed by 100 tanks.
fn build_largest_plan(edit phone: Phone) {
  for i in 0..950 {
    tap = long_name("n", i)
    phone.do("tap {tap} 1 6 1")
    if i > 0 {
      phone.do("pipe {long_name("p", i)} 25mm 3 {long_name("n", i - 1)} {tap}")
    }
  }

  for i in 0..100 {
    phone.do("tank {long_name("t", i)} 20.{i % 7}")
    phone.do("connect {long_name("t", i)} {long_name("p", 5 + i * 950 / 100)} 1")
  }

  closing = "connect {long_name("n", 0)} {long_name("p", 949)} 1"
  if not phone.ask(closing).starts_with("refused loop") { panic("a loop was accepted") }
  phone.do("tap last 1 6 1")
  if not phone.ask("tap extra 1 6 1").starts_with("refused full") { panic("it wasn't full") }

  if phone.rows["pressure:last"] != "unfed" { panic("a loose tap is fed") }
  if phone.rows.any((_, row) => row.ends_with("unsettled")) { panic("the tanks didn't settle") }
  if phone.rows.count((_, row) => row.starts_with("ok ")) != 950 { panic("a tap isn't served") }
}

// With just its first tank, which is between taps 4 and 5, every tap from 5 on is below zero.
fn starve_largest_plan(port: net.Port) {
  var phone = Phone.join(port, "largest")
  for i in 1..100 { phone.do("remove {long_name("t", i)}") }

  for i in 0..950 {
    warning = phone.rows.get("siphon:{long_name("n", i)}")
    is_right = if warning is some(row) {
      i > 5 and row.cut(' ').0 == long_name("n", i - 1)
    } else {
      i <= 5
    }

    if not is_right { panic("tap {i} has the wrong warning") }
  }
}

// Raises every other tap, so that each of that plan's 950 stretches is too short.
fn zigzag_largest_plan(port: net.Port) {
  var phone = Phone.join(port, "largest")
  for i in 0..950 by 2 { phone.do("height {long_name("n", i)} 7") }

  if phone.rows.count((key, _) => key.starts_with("too_short:")) != 950 {
    panic("a stretch has no warning")
  }

  last = "too_short:{long_name("p", 949)}:{long_name("n", 948)}:{long_name("n", 949)}"
  if phone.rows[last] != "by=3" { panic("the last stretch has the wrong warning") }
}

// Returns a row's flow in millilitres a minute. An unsettled row isn't taken.
fn flow_in(row: Str) -> Int {
  (Flow.read(row.trim_prefix("flow=")) else panic("'{row}' isn't just a flow")).units
}

// Fills a plan with one chain of taps, most of which really get nothing.
fn overload_a_chain(edit phone: Phone) {
  phone.do("tank t0 12")
  for i in 1..=999 {
    phone.do("tap t{i} 0 6 1")
    phone.do("pipe p{i} 50mm 1 t{i - 1} t{i}")
  }

  phone.do("junction spare 0")
  var least = forever
  for _ in 0..3 {
    start = Clock.monotonic()
    phone.do("flows real")
    least = min(least, Clock.monotonic() - start)
  }

  if least > 500ms { panic("an edit under real flows took {least}") }

  given = List.filled_by(999, i => flow_in(phone.rows["gives:t{i + 1}"]))
  if given[..28].any(flow => flow != 6_000) or given[998] != 0 {
    panic("the chain's ends are wrong")
  }

  for (tap, flow) in [(29, 5_919), (40, 3_139), (60, 941)] {
    if (given[tap - 1] - flow).abs() > 2 { panic("tap {tap} gives {given[tap - 1]}") }
  }

  if flow_in(phone.rows["supply:t0"]) != given.sum() { panic("the flows don't balance") }
}

// Hangs most of that chain from the spare junction, and then mends it with a merge.
fn merge_in_a_full_plan(edit phone: Phone) {
  var whole = copy phone.rows
  _ = whole.swap_remove("junction:spare")
  phone.do("disconnect t9 p10")
  phone.do("connect spare p10 0")
  if phone.rows["pressure:t10"] != "unfed" { panic("the chain wasn't cut") }
  if not phone.ask("merge t999 spare").starts_with("refused loop") { panic("a loop was accepted") }

  phone.do("merge t9 spare")
  if phone.rows != whole { panic("the merge didn't mend the chain") }

  phone.do("junction more 0")
  if not phone.ask("junction most 0").starts_with("refused full") { panic("it wasn't full") }
}

fn branch_at_once(port: net.Port) {
  var roof = Phone.join(port, "tower")
  for line in ["tank roof 60", "junction ground 0", "pipe riser 50mm 60 roof ground"] {
    roof.do(line)
  }

  _ = tasks.map_index(50, i => {
    var phone = Phone.join(port, "tower")
    phone.do("branch j{i} {55 - i} riser {5 + i}")
    phone.do("tap t{i} {56 - i} 2 1")
    phone.do("pipe p{i} 20mm 4 j{i} t{i}")
  })

  roof.do("open t0")
  if roof.rows != Phone.join(port, "tower").rows { panic("two phones differ") }
  if roof.rows["parts:pipe:50mm"] != "length=60" { panic("the riser's length changed") }
  if roof.rows["supply:roof"] != "flow=100" { panic("a branch is missing") }
}

// Returns the least time that it took, in a few tries, for every phone to show an edit.
fn time_an_edit(edit phones: List<Phone>) -> Duration {
  var least = forever
  for _ in 0..3 {
    start = Clock.monotonic()
    phones[0].do("open n0")
    for edit phone in phones { _ = phone.ask("remove nothing") }
    least = min(least, Clock.monotonic() - start)
  }

  least
}

// With many tanks and a long table, working out the rows takes far longer than sending them.
fn watch_a_slow_plan(port: net.Port) {
  readings = List.filled_by(2_000, i => "{i + 1}e-3,{i + 1}e-3")
  io.save("friction.csv", "size,25mm\nbend,1\nvalve,1\n{readings.join("\n")}")
  server = start_server(port)

  var phones: List<Phone> = [Phone.join(port, "slow")]
  for line in ["tank roof 20", "tap n0 0 6 1", "pipe main 25mm 200 roof n0"] { phones[0].do(line) }
  for i in 1..100 {
    phones[0].do("tank t{i} 2{i % 7}")
    phones[0].do("connect t{i} main {i}")
  }

  alone = time_an_edit(edit phones)
  while phones.size < 100 { phones.push(Phone.join(port, "slow")) }
  watched = time_an_edit(edit phones)
  if watched > alone * 20 {
    panic("an edit took {alone} with one phone, and {watched} with 100")
  }

  _ = exec.stop(server, :kill, 10s)
}

// Half of the memory is for connections, at 4 MB each.
fn fill_the_server(port: net.Port) {
  server = start_server(port, memory: "200M")
  var phones = List.filled_by(25, _ => Phone.join(port, "crowded"))
  var late = Phone.connect(port)
  if late.ask("join crowded {token}") != "bye full" { panic("the server wasn't full") }

  for i in 0..phones.size { phones[i].do("junction j{i} 0") }
  _ = exec.stop(server, :kill, 10s)
}

fn main() {
  port = settings.port("PORT") else panic("PORT isn't set")
  watch_a_slow_plan(port)

  io.save("friction.csv", sample_table)
  fill_the_server(port)

  first = start_server(port)
  branch_at_once(port)
  var builder = Phone.join(port, "largest")
  build_largest_plan(edit builder)
  var surveyor = Phone.join(port, "overloaded")
  overload_a_chain(edit surveyor)
  merge_in_a_full_plan(edit surveyor)
  _ = exec.stop(first, :kill, 10s)

  second = start_server(port)
  if Phone.join(port, "largest").rows != builder.rows { panic("the plan changed in a restart") }
  if Phone.join(port, "overloaded").rows != surveyor.rows {
    panic("real flows changed in a restart")
  }

  starve_largest_plan(port)
  zigzag_largest_plan(port)
  if exec.stop(second, :term, 10s) is not :exited(0) { panic("the server didn't stop cleanly") }
}
