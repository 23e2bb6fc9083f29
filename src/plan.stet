// One building's pipework. Other modules can't write a plan's fields, and each method makes its own
// checks.
import server/store
import ./refusal { Refusal }
import ./units { Height, Name }

pub const max_parts = 2_000

// A tank's height is that of the water in it.
pub type Part = tank(height: Height)

pub type Plan { pub readonly parts: Map<Name, Part> = Map() }

pub Plan is store.Row

pub fn Plan.new() -> Plan { Plan {} }

pub fn Plan.add(edit self, name: Name, part: Part) {
  if @parts.has(name) { fail Refusal.exists }
  if @parts.size >= max_parts { fail Refusal.full }
  @parts[name] = part
}
