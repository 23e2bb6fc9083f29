// Why rounding alone never makes a tap weak.
part of taps

// A pressure only rounds to less than a need does if it's less, and then by a centimetre or more.
proof fn rounds_lower(pressure: F64, need: F64) {
  require 0.0 <= need <= 20_000.0

  spec shortfall = units.round_head(need) - units.round_head(pressure)
  spec is_lower = units.round_head(pressure) < units.round_head(need)
  claim if is_lower { pressure < need and units.round_head(shortfall) >= 0.01 }

  prove 0.0 <= units.round_head(need) <= 20_001.0
  far_ones_stay_far(pressure)
  if is_lower {
    if pressure >= need { near_ones_keep_order(need, pressure) }
    if pressure > -1.0 { near_ones_are_a_step_apart(pressure, need) }
    rounds_to_a_centimetre(shortfall)
  }
}

proof fn far_ones_stay_far(pressure: F64) {
  claim if pressure <= -1.0 { units.round_head(pressure) <= -0.5 }
  claim if units.round_head(pressure) < 25_000.0 { pressure < 30_000.0 }
}

proof fn near_ones_keep_order(need: F64, pressure: F64) {
  require 0.0 <= need <= 20_000.0, 0.0 <= pressure <= 30_000.0, need <= pressure
  claim units.round_head(need) <= units.round_head(pressure)
}

proof fn near_ones_are_a_step_apart(pressure: F64, need: F64) {
  require -1.0 <= pressure <= 30_000.0, 0.0 <= need <= 20_000.0
  require units.round_head(pressure) < units.round_head(need)
  claim units.round_head(need) - units.round_head(pressure) >= 0.009
}

proof fn rounds_to_a_centimetre(shortfall: F64) {
  require shortfall >= 0.009
  claim units.round_head(shortfall) >= 0.01
}
