import random
import ./friction { LossTable }
import ./generators { random_tree }
import ./helpers { awkward_table, flattest_table, sample_table, steepest_table }
import ./units { Draw, Flow, Head, Height, Length, Metres }
import ./view

fn real_draws(plan: Plan, losses: LossTable, rounds: Int = max_rounds) -> Map<Name, RealDraw> {
  stretches = network.stretches_of(plan, losses)
  settle(network.wet_trees(plan, stretches)[0], plan, stretches, rounds)
}

// Returns what each tap of a chain would give, if its tank gave `supply`.
fn walk_chain(plan: Plan, stretches: [Stretch], supply: F64) -> List<F64> {
  var head = F64(plan.height_of("n0")), given = List<F64>()
  for stretch in stretches {
    :tap(tap) = plan.parts[stretch.to] else panic("not a tap")
    head -= stretch.loss(supply - given.sum())
    share = ((head - F64(tap.height)) / max(F64(tap.need), 0.1)).clamp(0.0, 1.0)
    given.push(F64(tap.flow) * share.sqrt())
  }

  given
}

test "a chain's taps give what a plain search for its tank's flow finds" (seed: u32) {
  plan = random_tree(seed, sample_table, :flats, points: 6, reach: 1, tank_odds: 1 << 60)
  stretches = network.stretches_of(plan, sample_table)
  var low = 0.0, high = 150.0
  for _ in 0..70 {
    supply = (low + high) / 2.0
    if walk_chain(plan, stretches, supply).sum() > supply { low = supply } else { high = supply }
  }

  // The exact answer lies between these.
  (least, most) = (walk_chain(plan, stretches, high), walk_chain(plan, stretches, low))
  found = real_draws(plan, sample_table)
  for at, stretch in stretches {
    expect least[at] - 0.000_5 < found[stretch.to].flow < most[at] + 0.000_5
  }
}

test "an overloaded building settles, whatever its shape, its tanks and its table" (seed: u32) {
  set_time_limit(120s)
  for losses in [sample_table, awkward_table] {
    for (reach, tank_odds) in [(1, 1_000), (3, 4), (60, 30)] {
      expect real_draws(random_tree(seed, losses, :flats, 60, reach, tank_odds), losses)
        .all((_, tap) => tap.is_settled)
    }
  }
}

test "an overloaded building of 1,000 points settles" {
  set_time_limit(120s)
  losses = if each(false, true) { sample_table } else { awkward_table }
  plan = random_tree(0, losses, :flats, 1_000, reach: each(1, 5, 1_000), tank_odds: each(4, 1_000))
  expect real_draws(plan, losses).all((_, tap) => tap.is_settled)
}

test "a search that's cut short calls no tap settled that's still off" (seed: u32) {
  set_time_limit(120s)
  plan = random_tree(seed, sample_table, :flats, points: 20, reach: 3, tank_odds: 10)
  exact = real_draws(plan, sample_table)
  for rounds in 0..30 {
    for name, tap in real_draws(plan, sample_table, rounds) {
      expect not tap.is_settled or (tap.flow - exact[name].flow).abs() <= 0.000_5
    }
  }
}

// Returns a measurement in thousandths, which is as likely to be tiny as huge.
fn extreme(edit rng: random.Rng, digits: Int) -> Int { 10.pow(rng.below(digits + 1)) }

test "the most extreme plans and tables that are allowed still give numbers" (seed: u32) {
  set_time_limit(120s)
  shortest_table = friction.parse("size,thin\nbend,0\nvalve,0\n0.001,10000")
  var rng = random.new(seed)
  for losses in [steepest_table, flattest_table, shortest_table, awkward_table] {
    var plan = random_tree(seed, losses, :flats, points: 10, reach: 3, tank_odds: 5)
    plan.set_flows(:real)
    plan.set_height("n0", 10_000)
    for name, part in copy plan.parts {
      if part is :pipe(_) {
        plan.set_length(name, Length(Metres.units(extreme(edit rng, 7))))
      }

      if part is not :tap(_) { continue }
      plan.set_height(name, Height(Metres.units(10_000_001 - 2 * extreme(edit rng, 7))))
      plan.set_demand(
        name,
        Draw(Flow.units(extreme(edit rng, 6))),
        Head(Metres.units(extreme(edit rng, 7))),
      )
    }

    expect view.rows_of(plan, losses)
      .all((_, row) => not row.contains("NaN") and not row.contains("inf"))
  }
}
