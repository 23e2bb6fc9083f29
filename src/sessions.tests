// Plays random sessions, and after each edit checks the rows against a slow, plain model. The model
// reads the plan's parts and links, and calls none of the code that works out the rows.
import random
import ./generators { random_level, random_line }
import ./helpers { apply_lines, round_table, shown, try_line }
import ./mirror { Mirror }
import ./plan { Plan }
import ./view { Rows }

// Returns all that can be reached from `start` by way of these pairs.
fn spread(start: Text, pairs: [(Text, Text)]) -> Set<Text> {
  var reached = Set.of([start])
  loop {
    size = reached.size
    for (a, b) in pairs {
      if reached.has(a) { reached.add(b) }
      if reached.has(b) { reached.add(a) }
    }

    if reached.size == size { return reached }
  }
}

fn is_point(plan: Plan, name: Str) -> Bool { plan.parts[name] is :tank(_) | :junction(_) | :tap(_) }

fn linked_pairs(plan: Plan) -> List<(Text, Text)> {
  plan.links.map(link => (Text(link.part), Text(link.pipe)))
}

// Returns the number after `name=` in a row, in thousandths.
fn field(row: Str, name: Str) -> Int {
  text =
    row.words().filter_map(word => word.strip_prefix("{name}=")).first() else panic("no {name}")
  ((text.to_float() else panic("not a number")) * 1000.0).round().to_int() else panic("too large")
}

// helpers.round_csv, written out as formulas.
fn plain_loss_per_100_metres(size: Str, flow: F64) -> F64 {
  (at_6, at_12, at_24) = if size == "20mm" { (5.0, 20.0, 60.0) } else { (2.0, 6.0, 20.0) }
  if flow < 0.0 { return -plain_loss_per_100_metres(size, -flow) }
  if flow < 6.0 { return at_6 * flow / 6.0 }
  if flow < 12.0 { return at_6 + (at_12 - at_6) * (flow - 6.0) / 6.0 }
  if flow < 24.0 { return at_12 + (at_24 - at_12) * (flow - 12.0) / 12.0 }
  at_24 * flow * flow / 576.0
}

data Run { pipe: Text, from: Text, to: Text, flow: Int, metres: F64, loss: F64, is_open: Bool }

// Takes each stretch's flow from its row, and works out the rest.
fn runs_of(plan: Plan, rows: Rows) -> List<Run> {
  var runs = List<Run>()
  for name, part in plan.parts {
    :pipe(pipe) = part else continue
    on_pipe = plan.links.filter(link => link.pipe == name)
    points = on_pipe.filter(link => is_point(plan, link.part)).sorted_by(link => link.at)
    scale = if pipe.size == "20mm" { 1.0 } else { 2.0 }
    for i in 1..points.size {
      (from, to) = (points[i - 1], points[i])
      row = rows["stretch:{name}:{from.part}:{to.part}"]
      expect field(row, "length") == (to.at - from.at).units

      var metres = F64(to.at - from.at), is_open = true
      for link in on_pipe.filter(link => plan.parts[link.part] is :bend | :valve(_)) {
        // One at the pipe's very start counts as just inside it.
        if not (from.at.units < max(link.at.units, 1) <= to.at.units) { continue }
        metres += scale * if plan.parts[link.part] is :bend { 0.5 } else { 0.2 }
        if plan.parts[link.part] is :valve(false) { is_open = false }
      }

      flow = field(row, "flow")
      loss = metres * plain_loss_per_100_metres(pipe.size, F64(flow) / 1000.0) / 100.0
      expect (F64(field(row, "loss")) / 1000.0 - loss.abs()).abs() < 0.005_001
      expect row.ends_with(" off_table") == (flow.abs() > 24_000)
      runs.push(Run { pipe: name, from: from.part, to: to.part, flow, metres, loss, is_open })
    }
  }

  expect runs.size == rows.count((key, _) => key.starts_with("stretch:"))
  runs
}

fn height_of(plan: Plan, point: Text) -> F64 {
  match plan.parts[point] {
    :tank(height) | :junction(height) => F64(height)
    :tap(tap) => F64(tap.height)
    else => panic("not a point")
  }
}

fn tanks_of(plan: Plan) -> List<Text> {
  plan.parts.filter_map((name, part) => if part is :tank(_) { Text(name) } else { none })
}

fn wet_points(plan: Plan, runs: [Run]) -> Set<Text> {
  var wet = Set<Text>()
  for tank in tanks_of(plan) {
    barriers = plan.parts.keys().filter(name => {
      is_point(plan, name)
        and name != tank
        and (plan.parts[name] is :tank(_) or height_of(plan, name) > height_of(plan, tank))
    })

    passable = runs.filter(run => {
      run.is_open and not barriers.any(name => name == run.from or name == run.to)
    })

    wet.add_all(spread(tank, passable.map(run => (run.from, run.to))))
  }

  wet
}

fn has_loop(pairs: [(Text, Text)]) -> Bool {
  for i, (a, b) in pairs {
    if spread(a, pairs[..i] + pairs[i + 1..]).has(b) { return true }
  }

  false
}

// Returns the names at each spot on each pipe, in their order there.
fn spots_of(plan: Plan) -> Map<(Text, Int), List<Text>> {
  var spots = Map<(Text, Int), List<Text>>()
  for link in plan.links {
    spots.get_or_insert((link.pipe, link.at.units), []).push(link.part)
  }

  spots
}

// Makes the merge spot by spot, and only then looks for a loop.
fn check_merge(before: Plan, plan: Plan, keep: Text, other: Text, outcome: Str) {
  var spots = spots_of(before), pairs = List<(Text, Text)>()
  for spot in spots.keys() {
    edit names = spots[spot]
    if names.find(other) is some(at) {
      if names.has(keep) { _ = names.remove(at) } else { names[at] = keep }
    }

    for name in names { pairs.push((name, spot.0)) }
  }

  expect outcome == match (before.parts.get(keep), before.parts.get(other)) {
    _ if keep == other => "arguments"
    (none, _) => "missing"
    (some(:pipe(_) | :bend | :valve(_)), _) => "kind"
    (_, none) => "missing"
    (_, some(:junction(_))) => if has_loop(pairs) { "loop" } else { "accepted" }
    else => "kind"
  }

  if outcome != "accepted" { return }
  expect spots_of(plan) == spots and plan.flows == before.flows
  expect plan.parts.entry_list() == before.parts.entry_list().filter(entry => entry.key != other)
}

fn check_length_goes_back(before: Plan, take plan: Plan, pipe: Text) {
  expect try_line(edit plan, "length {pipe} {before.pipe(pipe).length}") == "accepted"
  expect plan.links == before.links and plan.parts.entry_list() == before.parts.entry_list()
}

fn check_flows_balance(plan: Plan, rows: Rows, runs: [Run], wet: Set<Text>) {
  for name, part in plan.parts {
    arriving = runs.sum(run => if run.to == name { run.flow } else { 0 })
    leaving = runs.sum(run => if run.from == name { run.flow } else { 0 })
    is_running = part is :tap(tap) and tap.is_open and wet.has(name)
    expect rows.has("gives:{name}") == (is_running and plan.flows is :real)
    expect arriving - leaving == match part {
      :tap(tap) if is_running => {
        given = if plan.flows is :real {
          field(rows["gives:{name}"], "flow")
        } else {
          tap.flow.units
        }

        expect 0 <= given <= tap.flow.units
        given
      }
      :tank(_) => -field(rows["supply:{name}"], "flow")
      else => 0
    }
  }

  for run in runs {
    expect run.flow == 0 or (run.is_open and wet.has(run.from) and wet.has(run.to))
  }
}

// No flow can satisfy two tanks that have different levels and no length of pipe between them.
fn has_tanks_at_odds(plan: Plan, runs: [Run], wet: Set<Text>) -> Bool {
  touching = runs
    .filter(run => run.metres == 0.0 and wet.has(run.from) and wet.has(run.to))
    .map(run => (run.from, run.to))
  tanks = tanks_of(plan)
  tanks.any(
    a => tanks.any(b => height_of(plan, a) != height_of(plan, b) and spread(a, touching).has(b))
  )
}

// Walks out from the tanks, and checks that the walks from any two agree where they meet.
fn plain_heads(plan: Plan, runs: [Run], wet: Set<Text>) -> Map<Text, F64> {
  var heads = Map.of(tanks_of(plan), tank => (tank, height_of(plan, tank)))
  wet_runs = runs.filter(run => run.is_open and wet.has(run.from) and wet.has(run.to))
  while heads.size < wet.size {
    for run in wet_runs {
      if heads.has(run.from) and not heads.has(run.to) {
        heads[run.to] = heads[run.from] - run.loss
      }

      if heads.has(run.to) and not heads.has(run.from) {
        heads[run.from] = heads[run.to] + run.loss
      }
    }
  }

  for run in wet_runs {
    expect (heads[run.from] - run.loss - heads[run.to]).abs() < 0.005
  }

  heads
}

fn plain_share(pressure: F64, need: F64) -> F64 { (pressure / need).clamp(0.0, 1.0).sqrt() }

fn check_taps(plan: Plan, rows: Rows, heads: Map<Text, F64>) {
  for name, part in plan.parts {
    :tap(tap) = part else continue
    row = rows["pressure:{name}"]
    expect rows.has("weak:{name}") == row.starts_with("weak ")
    if not spread(name, linked_pairs(plan)).has_any(Set.of(tanks_of(plan))) {
      expect row == "unfed"
    } else if heads.get(name) is some(head) {
      (verdict, number) = row.cut(' ')
      pressure = (number else "").to_float() else panic("no pressure")
      expect (pressure - (head - F64(tap.height))).abs() < 0.01
      need = max(F64(tap.need), if plan.flows is :real { 0.1 } else { 0.0 })
      if rows.get("gives:{name}") is some(gives) {
        // The model's heads come from the rounded flows, so they may be 5 mm off.
        least = F64(tap.flow) * plain_share(head - F64(tap.height) - 0.005, need)
        most = F64(tap.flow) * plain_share(head - F64(tap.height) + 0.005, need)
        expect least - 0.002 <= F64(field(gives, "flow")) / 1000.0 <= most + 0.002
      }

      centimetres = max((tap.need.units + 5) / 10, if plan.flows is :real { 10 } else { 0 })
      enough = F64(centimetres) / 100.0
      expect verdict
        == if not tap.is_open { "closed" } else if pressure < enough { "weak" } else { "ok" }
      if verdict == "weak" {
        short = F64(field(rows["weak:{name}"], "short")) / 1000.0
        expect short >= 0.01 and (pressure + short - enough).abs() < 0.000_001
      }
    } else {
      expect row == "dry"
    }
  }
}

// Walks against the flows, up every stretch that brings water in, as far as a tank.
fn points_on_way(plan: Plan, runs: [Run], point: Text) -> List<Text> {
  var points = List<Text>()
  if plan.parts[point] is :tank(_) { return points }
  for run in runs {
    if run.to == point and run.flow > 0 { points.push(run.from) }
    if run.from == point and run.flow < 0 { points.push(run.to) }
  }

  points + points.flat_map(above => points_on_way(plan, runs, above))
}

// The model's heads come from the rounded flows, so as for a tap, a pressure may be a centimetre
// off.
fn check_siphons(plan: Plan, rows: Rows, runs: [Run], heads: Map<Text, F64>) {
  pressures = Map.of_pairs(heads.map((point, head) => (point, head - height_of(plan, point))))
  for name, part in plan.parts {
    way: List<Text> = if part is :tap(tap) and tap.is_open {
      points_on_way(plan, runs, name)
    } else {
      []
    }

    var lowest = 0.0
    if rows.get("siphon:{name}") is some(row) {
      point = row.cut(' ').0
      lowest = F64(field(row, "pressure")) / 1000.0
      expect way.has(point) and lowest < 0.0 and (pressures[point] - lowest).abs() < 0.01
    }

    for point in way { expect pressures[point] > lowest - 0.01 }
  }
}

fn check_too_short(plan: Plan, rows: Rows, runs: [Run]) {
  var expected = List<Text>()
  for run in runs {
    name = "{run.pipe}:{run.from}:{run.to}"
    rise = ((height_of(plan, run.from) - height_of(plan, run.to)).abs() * 1000.0).round()
    missing = rise - F64(field(rows["stretch:{name}"], "length"))
    if missing > 2000.0 { expected.push("too_short:{name} by={missing / 1000.0}") }
  }

  expect shown(rows, ["too_short:"]).lines().sorted().join("\n") == expected.sorted().join("\n")
}

fn check_costliest(rows: Rows, runs: [Run]) {
  var losses = Map<Text, F64>()
  for run in runs {
    if run.flow != 0 { losses.get_or_insert(run.pipe, 0.0) += run.loss.abs() }
  }

  expect rows.has("costliest") == runs.any(run => run.flow != 0)
  row = rows.get("costliest") else return
  (named, shown) = (row.cut(' ').0, F64(field(row, "loss")) / 1000.0)
  expect (losses[named] - shown).abs() < 0.005_001

  // A pipe that sorts earlier has to round to less, and no pipe may round to more.
  for pipe, loss in losses {
    expect loss < shown + if pipe < named { -0.005 } else { 0.005 }
  }
}

fn check_plan_rows(plan: Plan, rows: Rows) {
  expect rows.has("flows") == (plan.flows is :real)
  for name, part in plan.parts {
    match part {
      :tank(height) => expect field(rows["tank:{name}"], "height") == height.units
      :junction(height) => expect field(rows["junction:{name}"], "height") == height.units
      :tap(tap) => {
        row = rows["tap:{name}"]
        expect [field(row, "height"), field(row, "flow"), field(row, "need")]
          == [tap.height.units, tap.flow.units, tap.need.units]
        expect row.ends_with(if tap.is_open { " open" } else { " closed" })
      }
      :pipe(pipe) => {
        expect rows["pipe:{name}"].starts_with("size={pipe.size} ")
        expect field(rows["pipe:{name}"], "length") == pipe.length.units
      }
      :bend => expect rows["bend:{name}"] == "fitted"
      :valve(is_open) => expect rows["valve:{name}"] == if is_open { "open" } else { "closed" }
    }
  }

  for link in plan.links {
    expect field(rows["on:{link.pipe}:{link.part}"], "at") == link.at.units
  }
}

// The other checks look rows up, so they wouldn't notice one for a part that isn't there.
fn check_no_stray_rows(plan: Plan, rows: Rows) {
  kinds = rows.map((key, _) => Text(key.cut(':').0))
  expect kinds.count(kind => kind is "tank" | "junction" | "tap" | "pipe" | "bend" | "valve")
    == plan.parts.size
  expect kinds.count(kind => kind == "on") == plan.links.size
  expect kinds.count(kind => kind == "supply") == tanks_of(plan).size
  expect kinds.count(kind => kind == "pressure") == plan.parts.count((_, part) => part is :tap(_))
  expect kinds.count(kind => kind == "weak") == rows.count((_, row) => row.starts_with("weak "))
  for wanted in ["siphon", "gives"] {
    expect kinds.count(kind => kind == wanted)
      == plan.parts.count((name, _) => rows.has("{wanted}:{name}"))
  }
}

// Counts the directions in which water could leave a point, with a tap or a tank as one of them.
fn ways_of(plan: Plan, point: Text) -> Int {
  var ways = if plan.parts[point] is :junction(_) { 0 } else { 1 }
  for i, link in plan.links {
    if link.part != point { continue }
    :pipe(pipe) = plan.parts[link.pipe] else panic("not a pipe")
    is_spot_shared = plan.links[..i].any(
      other => other.pipe == link.pipe and other.at == link.at and is_point(plan, other.part)
    )
    if link.at > 0 or is_spot_shared { ways += 1 }
    if link.at < pipe.length or is_spot_shared { ways += 1 }
  }

  ways
}

// Lists each thing to buy by itself, under its row's key. A pipe is listed with its millimetres.
fn purchases(plan: Plan) -> List<(Text, Int)> {
  var items = List<(Text, Int)>()
  for name, part in plan.parts {
    if part is :tap(_) { items.push(("parts:tap", 1)) }
    if part is :tank(_) { items.push(("parts:tank", 1)) }
    if is_point(plan, name) {
      for _ in 2..ways_of(plan, name) { items.push(("parts:tee", 1)) }
    }

    :pipe(pipe) = part else continue
    items.push(("parts:pipe:{pipe.size}", pipe.length.units))
    for link in plan.links.filter(link => link.pipe == name) {
      if plan.parts[link.part] is :bend { items.push(("parts:bend:{pipe.size}", 1)) }
      if plan.parts[link.part] is :valve(_) { items.push(("parts:valve:{pipe.size}", 1)) }
    }
  }

  items
}

fn check_parts_list(plan: Plan, rows: Rows) {
  var expected = Map<Text, Int>(), listed = Map<Text, Int>()
  for (key, amount) in purchases(plan) { expected.get_or_insert(key, 0) += amount }
  for key, row in rows {
    if key.starts_with("parts:pipe:") {
      listed[key] = field(row, "length")
    } else if key.starts_with("parts:") {
      listed[key] = field(row, "count") / 1000
    }
  }

  expect listed == expected
}

fn check_rows(plan: Plan, rows: Rows) {
  check_plan_rows(plan, rows)
  check_no_stray_rows(plan, rows)
  check_parts_list(plan, rows)
  runs = runs_of(plan, rows)
  wet = wet_points(plan, runs)
  check_flows_balance(plan, rows, runs, wet)
  check_too_short(plan, rows, runs)
  check_costliest(rows, runs)

  is_unsettled = rows.any((_, row) => row.ends_with(" unsettled"))
  expect is_unsettled == has_tanks_at_odds(plan, runs, wet)
  expect is_unsettled == tanks_of(plan).any(tank => rows["supply:{tank}"].ends_with(" unsettled"))
  if is_unsettled { return }

  heads = plain_heads(plan, runs, wet)
  check_taps(plan, rows, heads)
  check_siphons(plan, rows, runs, heads)
}

fn play(edit rng: random.Rng, lines: [Text]) {
  var plan = Plan.new(), mirror = Mirror.new(), phone = Rows()
  for version, line in lines {
    before = copy plan
    outcome = try_line(edit plan, line)
    if line.words().list() is ["merge", keep, other] {
      check_merge(before, plan, keep, other, outcome)
    } else if outcome is "accepted" | "loop" {
      match line.words().list() {
        ["connect", a, b, _] | ["pipe", _, _, _, a, b] =>
          expect (outcome == "loop") == spread(a, linked_pairs(before)).has(b)
        else => expect outcome == "accepted"
      }
    }

    if outcome == "accepted" {
      expect not has_loop(linked_pairs(plan))
      if line.words().list() is ["length", pipe, _] { check_length_goes_back(before, plan, pipe) }

      rows = view.rows_of(plan, round_table)
      check_rows(plan, rows)

      // A slow phone skips some versions.
      if rng.below(3) == 0 { continue }
      apply_lines(edit phone, mirror.update(Frozen.of(rows), version, "rana"))
      expect phone == rows
    }
  }
}

test "after any edits, the rows agree with a plain model" (seed: u32) {
  set_time_limit(120s)
  var rng = random.new(seed)
  lines = List.filled_by(150, _ => random_line(edit rng))
  play(edit rng, lines)
}

// Random lines seldom make a long pipe with several points and closed valves, so this starts with
// a few. Its names are those that random_line uses.
fn crowded_building(edit rng: random.Rng) -> List<Text> {
  var lines: List<Text> = ["tank n0 12"]
  for i in 1..14 {
    (name, height) = ("n{i}", rng.below(11))
    lines.push(match rng.below(6) {
      0 => "tank {name} {random_level(edit rng)}"
      1 => "junction {name} {height}"
      else => "tap {name} {height} {1 + rng.below(6)} 1"
    })

    lines.push(
      if i <= 4 {
        "pipe p{i} {["20mm", "25mm"][rng.below(2)]} 5 n{rng.below(i)} {name}"
      } else {
        "connect {name} p{1 + rng.below(4)} {rng.below(6)}"
      }
    )
  }

  for i in 0..6 {
    lines.push(
      "{["bend", "valve"][rng.below(2)]} f{i} p{1 + rng.below(4)} {rng.below(5)}.{5 * rng.below(2)}"
    )
    if rng.below(2) == 0 { lines.push("close f{i}") }
  }

  lines
}

test "in a crowded building, the rows agree with the plain model" (seed: u32) {
  set_time_limit(120s)
  var rng = random.new(seed)
  lines = crowded_building(edit rng) + List.filled_by(40, _ => random_line(edit rng))
  play(edit rng, lines)
}

test "under real flows, the rows agree with the plain model" (seed: u32) {
  set_time_limit(120s)
  var rng = random.new(seed), lines: List<Text> = ["flows real"]
  lines += crowded_building(edit rng) + List.filled_by(60, _ => random_line(edit rng))
  play(edit rng, lines)
}

// Random merges are seldom accepted, so this has three short pipes with junctions crowded on them.
fn twice_surveyed_building(edit rng: random.Rng) -> List<Text> {
  var lines: List<Text> = ["flows {["real", "stated"][rng.below(2)]}"]
  for i in 0..2 {
    lines += ["tank n{i} {random_level(edit rng)}", "tap n{2 + i} {rng.below(11)} 6 1"]
  }

  for i in 4..10 { lines.push("junction n{i} {rng.below(11)}") }
  for i in 0..3 {
    lines.push("pipe p{i} 20mm 2 n{rng.below(10)} n{rng.below(10)}")
    lines.push("{["bend", "valve"][rng.below(2)]} f{i} p{i} {rng.below(3)}")
    lines.push("branch n{10 + i} {rng.below(11)} p{i} {rng.below(3)}")
  }

  lines + List.filled_by(4, _ => "connect n{rng.below(13)} p{rng.below(3)} {rng.below(3)}")
}

test "merges agree with the model, and are refused as loops only if they'd make one" (seed: u32) {
  set_time_limit(120s)
  var rng = random.new(seed)
  var lines = twice_surveyed_building(edit rng)
  for _ in 0..40 {
    lines.push("merge n{rng.below(13)} n{4 + rng.below(9)}")
    if rng.below(4) == 0 { lines.push(random_line(edit rng)) }
  }

  play(edit rng, lines)
}
