import ./helpers { loss_table }

test "a full server takes no new plan, but its plans can still be edited" {
  losses = loss_table()
  var state = State {}
  for i in 0..max_plans {
    _ = state.apply("plan{i}", "rana", :add("a", :tank(1)), losses)
  }

  expect state.apply("extra", "rana", :add("a", :tank(1)), losses) fails Refusal.full
  expect state.apply("plan0", "rana", :add("b", :tank(1)), losses) == 2
}
