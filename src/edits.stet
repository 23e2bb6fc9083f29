// The edits that a member can make to a plan.
import ./friction { LossTable }
import ./plan { Part, Pipe, Plan }
import ./refusal { Refusal }
import ./units { Distance, Name }

pub type Edit =
  | add(name: Name, part: Part)
  | add_on_pipe(name: Name, part: Part, pipe: Name, at: Distance)
  | lay_pipe(name: Name, pipe: Pipe, from: Name, to: Name)
  | connect(point: Name, pipe: Name, at: Distance)
  | set_open(name: Name, is_open: Bool)

// If this fails, discard the plan, since an edit may take several steps.
pub fn apply(edit plan: Plan, change: Edit, losses: LossTable) {
  match change {
    :add(name, part) => plan.add(name, part)
    :add_on_pipe(name, part, pipe, at) => plan.add_on_pipe(name, part, pipe, at)
    :lay_pipe(name, pipe, from, to) => {
      if not losses.columns.has(pipe.size) { fail Refusal.size }
      plan.add(name, :pipe(pipe))
      plan.connect(from, name, 0)
      plan.connect(to, name, pipe.length)
    }
    :connect(point, pipe, at) => plan.connect(point, pipe, at)
    :set_open(name, is_open) => plan.set_open(name, is_open)
  }
}
