// The edits that a member can make to a plan.
import ./plan { Part, Plan }
import ./units { Name }

pub type Edit = add(name: Name, part: Part)

// If this fails, discard the plan, since an edit may take several steps.
pub fn apply(edit plan: Plan, change: Edit) {
  match change {
    :add(name, part) => plan.add(name, part)
  }
}
