// The edits that a member can make to a plan.
import ./friction { LossTable }
import ./plan { Part, Pipe, Plan }
import ./refusal { Refusal }
import ./units { Distance, Draw, Head, Height, Length, Name }

pub type Edit =
  | add(name: Name, part: Part)
  | add_on_pipe(name: Name, part: Part, pipe: Name, at: Distance)
  | lay_pipe(name: Name, pipe: Pipe, from: Name, to: Name)
  | connect(point: Name, pipe: Name, at: Distance)
  | disconnect(point: Name, pipe: Name)
  | remove(name: Name)
  | set_open(name: Name, is_open: Bool)
  | set_height(point: Name, height: Height)
  | set_demand(tap: Name, flow: Draw, need: Head)
  | set_size(pipe: Name, size: Name)
  | set_length(pipe: Name, length: Length)

// If this fails, discard the plan, since an edit may take several steps.
pub fn apply(edit plan: Plan, change: Edit, losses: LossTable) {
  match change {
    :add(name, part) => plan.add(name, part)
    :add_on_pipe(name, part, pipe, at) => plan.add_on_pipe(name, part, pipe, at)
    :lay_pipe(name, pipe, from, to) => {
      check_size(pipe.size, losses)
      plan.add(name, :pipe(pipe))
      plan.connect(from, name, 0)
      plan.connect(to, name, pipe.length)
    }
    :connect(point, pipe, at) => plan.connect(point, pipe, at)
    :disconnect(point, pipe) => plan.disconnect(point, pipe)
    :remove(name) => plan.remove(name)
    :set_open(name, is_open) => plan.set_open(name, is_open)
    :set_height(point, height) => plan.set_height(point, height)
    :set_demand(tap, flow, need) => plan.set_demand(tap, flow, need)
    :set_size(pipe, size) => {
      check_size(size, losses)
      plan.set_size(pipe, size)
    }
    :set_length(pipe, length) => plan.set_length(pipe, length)
  }
}

fn check_size(size: Name, losses: LossTable) {
  if not losses.columns.has(size) { fail Refusal.size }
}
