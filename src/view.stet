// What every phone shows of a plan, as rows that each have a key. README.md lists them.
import ./friction { LossTable }
import ./hydraulics { Solution }
import ./network { Stretch }
import ./parts_list { PartsList }
import ./plan { Plan }
import ./siphons { Siphon }
import ./taps
import ./units { Flow, Name, show, show_head }
import ./costliest { costliest_pipe }

pub type Rows = Map<Text, Text>

// **Unfed taps.** Every tap has a row for its pressure, which says just "unfed" exactly if no tank
// is joined to it.
spec fn shows_unfed_taps(rows: Rows, plan: Plan) -> Bool {
  every name, part in plan.parts {
    if part is :tap(_) {
      rows.get("pressure:{name}") is some(row)
        and (row == "unfed") == not plan.is_joined_to_tank(name)
    }
  }
}

spec fn has_siphon(rows: Rows, tap: Name) -> Bool { rows.has("siphon:{tap}") }

spec fn has_too_short(rows: Rows, stretch: Text) -> Bool { rows.has("too_short:{stretch}") }

spec fn is_too_short(name: Text, plan: Plan, stretches: [Stretch]) -> Bool {
  any stretch in stretches {
    stretch.name() == name and stretch.millimetres_missing(plan) > 2_000
  }
}

pub fn rows_of(plan: Plan, losses: LossTable) -> Rows {
  claim shows_unfed_taps(result, plan)

  // **Siphons.** An open tap whose water passes a point with pressure below zero always has a
  // warning, and no other tap has one.
  spec pipework = network.stretches_of(plan, losses)
  spec water = hydraulics.solve(plan, pipework)
  claim every tap: Name {
    has_siphon(result, tap) == siphons.needs_warning(tap, plan, pipework, water)
  }

  // **Slips.** A stretch has a warning exactly when it's over 2 m shorter than the difference in
  // its points' heights.
  claim every name: Text {
    has_too_short(result, name) == is_too_short(name, plan, pipework)
  }

  // **The costliest pipe.** There's a row for it exactly when some stretch has a flow.
  claim result.has("costliest") == any flow in water.flows { flow != 0 }

  var rows = Rows()
  rows["sizes"] = losses.columns.keys().join(" ")
  add_plan(edit rows, plan)

  stretches = network.stretches_of(plan, losses)
  solution = hydraulics.solve(plan, stretches)
  add_too_short(edit rows, plan, stretches)
  add_flows(edit rows, stretches, solution)
  add_costliest(edit rows, stretches, solution.flows)
  add_pressures(edit rows, plan, solution)
  add_siphons(edit rows, siphons.warnings(plan, stretches, solution))
  add_parts_list(edit rows, parts_list.of(plan))
  rows
}

// ## Each kind of row
//
// Every function here claims which keys it may change. That's how `rows_of` knows that none of them
// spoils another's rows, so to prove something of a row, only its own function needs a new claim.

// Whether each row is as it was, unless its key begins with one of the prefixes.
spec fn only_changes(rows: Rows, before: Rows, prefixes: [Str]) -> Bool {
  every key: Text {
    rows.get(key) == before.get(key) or any prefix in prefixes { key.starts_with(prefix) }
  }
}

fn add_plan(edit rows: Rows, plan: Plan) {
  claim only_changes(rows, old rows, [
    "flows", "tank:", "junction:", "tap:", "pipe:", "bend:", "valve:", "on:",
  ])

  if plan.flows is :real { rows["flows"] = "real" }

  for name, part in plan.parts {
    match part {
      :tank(height) => rows["tank:{name}"] = "height={show(height)}"
      :junction(height) => rows["junction:{name}"] = "height={show(height)}"
      :tap(tap) => {
        demand = "flow={show(tap.flow)} need={show(tap.need)}"
        rows["tap:{name}"] = "height={show(tap.height)} {demand} {position(tap.is_open)}"
      }
      :pipe(pipe) => rows["pipe:{name}"] = "size={pipe.size} length={show(pipe.length)}"
      :bend => rows["bend:{name}"] = "fitted"
      :valve(is_open) => rows["valve:{name}"] = position(is_open)
    }
  }

  for link in plan.links { rows["on:{link.pipe}:{link.part}"] = "at={show(link.at)}" }
}

fn position(is_open: Bool) -> Str {
  if is_open { "open" } else { "closed" }
}

fn add_too_short(edit rows: Rows, plan: Plan, stretches: [Stretch]) {
  claim only_changes(rows, old rows, ["too_short:"])
  claim every name: Text {
    has_too_short(rows, name)
      == (has_too_short(old rows, name) or is_too_short(name, plan, stretches))
  }

  for stretch in stretches {
    missing = stretch.too_short_by(plan) else continue
    rows["too_short:{stretch.name()}"] = "by={show(missing)}"
  }
}

fn add_flows(edit rows: Rows, stretches: [Stretch], solution: Solution) {
  claim only_changes(rows, old rows, ["supply:", "gives:", "stretch:"])

  for tank, flow in solution.supplies {
    warning = if solution.unsettled.has(tank) { " unsettled" } else { "" }
    rows["supply:{tank}"] = "flow={show(flow)}{warning}"
  }

  for tap, given in solution.gives {
    warning = if given.is_settled { "" } else { " unsettled" }
    rows["gives:{tap}"] = "flow={show(given.flow)}{warning}"
  }

  for index, stretch in stretches {
    flow = solution.flows[index]
    loss = show_head(stretch.loss(F64(flow.abs())))
    warning = if flow.abs() > stretch.column.last_flow() { " off_table" } else { "" }
    rows["stretch:{stretch.name()}"] =
      "length={show(stretch.length)} flow={show(flow)} loss={loss}{warning}"
  }
}

fn add_costliest(edit rows: Rows, stretches: [Stretch], flows: [Flow]) {
  proved require flows.size == stretches.size
  claim only_changes(rows, old rows, ["costliest"])
  claim rows.has("costliest") == ((old rows).has("costliest") or any flow in flows { flow != 0 })

  if costliest_pipe(stretches, flows) is some((pipe, loss)) {
    rows["costliest"] = "{pipe} loss={show_head(loss)}"
  }
}

fn add_pressures(edit rows: Rows, plan: Plan, solution: Solution) {
  claim only_changes(rows, old rows, ["pressure:", "weak:"])
  claim shows_unfed_taps(rows, plan)

  services = taps.services(plan, solution.heads)
  for name, service in services {
    invariant every done, verdict in services {
      _rest.has(done)
        or (rows.get("pressure:{done}") is some(row) and (row == "unfed") == (verdict is :unfed))
    }

    rows["pressure:{name}"] = match service {
      :unfed => "unfed"
      :dry => "dry"
      :closed(pressure) => "closed {show_head(pressure)}"
      :weak(pressure, _) => "weak {show_head(pressure)}"
      :ok(pressure) => "ok {show_head(pressure)}"
    }

    if service is :weak(_, shortfall) { rows["weak:{name}"] = "short={show_head(shortfall)}" }
  }
}

fn add_siphons(edit rows: Rows, warnings: Map<Name, Siphon>) {
  claim only_changes(rows, old rows, ["siphon:"])
  claim every tap: Name {
    has_siphon(rows, tap) == (has_siphon(old rows, tap) or warnings.has(tap))
  }

  for tap, siphon in warnings {
    rows["siphon:{tap}"] = "{siphon.point} pressure={show_head(siphon.pressure)}"
  }
}

fn add_parts_list(edit rows: Rows, list: PartsList) {
  claim only_changes(rows, old rows, ["parts:"])

  for size, length in list.pipes { rows["parts:pipe:{size}"] = "length={show(length)}" }
  for size, count in list.bends { rows["parts:bend:{size}"] = "count={count}" }
  for size, count in list.valves { rows["parts:valve:{size}"] = "count={count}" }
  for (kind, count) in [("tee", list.tees), ("tap", list.taps), ("tank", list.tanks)] {
    if count > 0 { rows["parts:{kind}"] = "count={count}" }
  }
}
