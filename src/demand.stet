// How much an open tap gives at each pressure, under `flows real`.
import ./plan { Part }

// It gives its whole `flow` at the pressure `need`, or any above that.
pub data Demand { flow: F64, need: F64 }

// Only an open tap has one.
pub fn demand_of(part: Part) -> Demand? {
  :tap(tap) = part else return none
  if tap.is_open {
    Demand { flow: F64(tap.flow), need: F64(tap.need_under(:real)) }
  } else {
    none
  }
}

pub fn Demand.gives(self, pressure: F64) -> F64 {
  if pressure >= @need { return @flow }
  if pressure <= 0.0 { 0.0 } else { @flow * (pressure / @need).sqrt() }
}

pub fn Demand.pressure_for(self, flow: F64) -> F64 { @need * (flow / @flow).powi(2) }
