import ./helpers { plan_of }

test "a tap gives all, nothing or a share that goes by the root of its pressure" {
  demand = Demand { flow: 12.0, need: 4.0 }
  expect [-1.0, 0.0, 1.0, 4.0, 9.0].map(pressure => demand.gives(pressure))
    == [0.0, 0.0, 6.0, 12.0, 12.0]
  expect demand.pressure_for(6.0) == 1.0
}

test "a need below 0.1 counts as 0.1" {
  (need, counted) = each(("0", 0.1), ("0.099", 0.1), ("0.101", 0.101))
  expect demand_of(plan_of("tap t 0 6 {need}").part("t"))?.need == counted
}
