import ./helpers { round_table }

test "a full server takes no new plan, but its plans can still be edited" {
  var state = State {}
  for i in 0..max_plans {
    _ = state.apply("plan{i}", "rana", :add("a", :tank(1)), round_table)
  }

  expect state.apply("extra", "rana", :add("a", :tank(1)), round_table) fails Refusal.full
  expect state.apply("plan0", "rana", :add("b", :tank(1)), round_table) == 2
}

test "a refused edit leaves no half-laid pipe, and starts no plan" {
  var state = State {}
  _ = state.apply("house", "rana", :add("roof", :tank(9)), round_table)
  before = state.survey("house")

  stray: Edit = :lay_pipe("p", plan.Pipe { size: "20mm", length: 1 }, "roof", "nowhere")
  expect state.apply(each("house", "school"), "huda", stray, round_table) fails Refusal.missing
  expect state.survey("house") == before
  expect state.surveys.size() == 1
}
