// The edits that a member can make to a plan.
import ./friction { LossTable }
import ./plan { Part, Pipe, Plan }
import ./refusal { Refusal }
import ./units { Distance, Name }

pub type Edit =
  | add(name: Name, part: Part)
  | lay_pipe(name: Name, pipe: Pipe, from: Name, to: Name)
  | connect(point: Name, pipe: Name, at: Distance)

// If this fails, discard the plan, since an edit may take several steps.
pub fn apply(edit plan: Plan, change: Edit, losses: LossTable) {
  match change {
    :add(name, part) => plan.add(name, part)
    :lay_pipe(name, pipe, from, to) => {
      if not losses.columns.has(pipe.size) { fail Refusal.size }
      plan.add(name, :pipe(pipe))
      plan.connect(from, name, 0)
      plan.connect(to, name, pipe.length)
    }
    :connect(point, pipe, at) => plan.connect(point, pipe, at)
  }
}
