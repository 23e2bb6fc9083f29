import random
import ./friction
import ./generators { farm_level, random_tree }
import ./helpers { awkward_table, flattest_table, steepest_table }
import ./hydraulics
import ./plan { Pipe, Plan, Tap }
import ./units { Height, Metres }
import ./view

fn unsettled_tanks(plan: Plan) -> List<Text> {
  view.rows_of(plan, awkward_table)
    .filter_map((key, row) => if row.ends_with(" unsettled") { key } else { none })
}

test "many tanks settle, even with an awkward table" (seed: u32) {
  set_time_limit(120s)
  expect unsettled_tanks(random_tree(seed, awkward_table, :tank_farm, points: 60)) == []
}

test "tanks settle where rounding their flows would put them a centimetre out" {
  expect unsettled_tanks(random_tree(each(25, 103, 351), awkward_table, :tank_farm, points: 60))
    == []
  expect unsettled_tanks(random_tree(0, awkward_table, :tank_farm, points: 1_000)) == []
}

test "the steepest and flattest table that's allowed still gives numbers" {
  rows = view.rows_of(
    random_tree(u32(each(0..20)), steepest_table, :tank_farm, points: 10),
    steepest_table,
  )
  expect rows.all((_, row) => not row.contains("NaN") and not row.contains("inf"))
}

test "the widest pipe and the greatest fall that are allowed don't overflow" {
  var plan = Plan.new()
  plan.add("top", :tank(10_000))
  plan.add("main", :pipe(Pipe { size: "wide", length: 10_000 }))
  plan.connect("top", "main", 0)
  for i in 0..1_998 { plan.add_on_pipe("t{i}", :tank(-10_000), "main", 0) }

  rows = view.rows_of(plan, flattest_table)
  expect rows["supply:t0"].ends_with(" unsettled")
}

test "tanks share the flow in the same way when heights are measured from the sea" {
  street: Metres = each(0, 900, 9_000)
  var plan = Plan.new()
  plan.add("fill", :pipe(Pipe { size: "16mm", length: 100 }))
  plan.add("main", :pipe(Pipe { size: "50mm", length: 10 }))
  plan.add_on_pipe("top", :tank(Height(street + 13)), "fill", 0)
  plan.add_on_pipe("tee", :junction(Height(street)), "fill", 100)
  plan.connect("tee", "main", 0)
  plan.add_on_pipe("low", :tank(Height(street + 12)), "main", 0)
  plan.add_on_pipe("sink", :tap(Tap { height: Height(street), flow: 12, need: 1 }), "main", 10)

  // The fill pipe loses the metre between the tanks at 2 / 1.15 litres a minute.
  rows = view.rows_of(plan, friction.parse("size,16mm,50mm\nbend,0,0\nvalve,0,0\n2,1.15,0.01"))
  expect (rows["supply:top"], rows["supply:low"]) == ("flow=1.739", "flow=10.261")
}

// Puts a tank right beside some of the taps, with no length of pipe between them.
fn add_tanks_at_taps(edit plan: Plan, edit rng: random.Rng) {
  for link in plan.links.filter(link => link.at > 0 and plan.parts[link.part] is :tap(_)) {
    level = farm_level(edit rng)
    if rng.below(3) == 0 {
      plan.add_on_pipe("by-{link.part}", :tank(level), link.pipe, link.at)
    }
  }
}

test "raising or lowering a whole building changes no flow and no pressure" (seed: u32) {
  set_time_limit(120s)
  var rng = random.new(seed), plan = random_tree(seed, awkward_table, :tank_farm, points: 20)
  add_tanks_at_taps(edit plan, edit rng)

  rise = Metres.units(rng.below(19_000_000) - 9_500_000)
  var raised = copy plan
  for name, part in plan.parts {
    if part.height() is some(height) { raised.set_height(name, Height(height + rise)) }
  }

  before = hydraulics.solve(plan, network.stretches_of(plan, awkward_table))
  after = hydraulics.solve(raised, network.stretches_of(raised, awkward_table))
  expect before.unsettled.is_empty() and after.unsettled.is_empty()
  for index, flow in before.flows { expect (after.flows[index] - flow).abs().units <= 1 }
  for point, head in before.heads { expect (after.heads[point] - F64(rise) - head).abs() < 1e-4 }
}
