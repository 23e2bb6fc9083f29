import ./helpers { plan_of, round_table }

test "a tank holds the pressure of whatever is at the same spot, on either side of it" {
  plan = plan_of("""
    tank high 12
    junction end 0
    pipe p 20mm 20 high end
    branch before 7 p 10
    tank low 10
    connect low p 10
    branch after 6 p 10
    """)
  stretches = network.stretches_of(plan, round_table)
  expect Layout.new(network.wet_trees(plan, stretches)[0], plan, stretches).held
    == [some(0.0), some(3.0), some(0.0), some(4.0), none]
}

// Below 6 litres a minute, each pipe loses a metre for each. With 7 m at the tap, the tanks give 5
// and 2.
test "one step of Newton's method is enough where losses are straight lines" {
  plan = plan_of("tank a 12, tap t 0 9 1, tank b 9, pipe p 20mm 120 a t, pipe q 20mm 120 t b")
  stretches = network.stretches_of(plan, round_table)
  layout = Layout.new(network.wet_trees(plan, stretches)[0], plan, stretches)
  still = layout.water_of([0.0, 0.0, 0.0])
  step = layout.newton_step(still, [Response {}, Response(still.pressures[1], 1.0), Response {}])

  water = layout.water_of(step)
  expect water.flows[1..].map(flow => flow.to_fixed(6)) == ["5.000000", "-2.000000"]
  expect water.pressures[1].to_fixed(6) == "7.000000" and water.pressures[2].abs() < 1e-9
  expect layout.conductances_of(water)[1].to_fixed(6) == "2.000000"
}
