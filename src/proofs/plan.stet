// A rule about two edits in a row. Nothing calls this, and it's only here to be proved.
part of plan

pub data Branch { name: Name, height: Height, at: Distance }

// **Branches.** If two people saw the same plan and branch off the same pipe, whoever is second
// succeeds too, even at the same spot, and the pipe is as it was.
pub fn both_branches_succeed(take plan: Plan, pipe: Name, first: Branch, second: Branch) -> Bool {
  proved require plan.has_spot(pipe, first.at) and plan.has_spot(pipe, second.at)
  proved require not plan.parts.has(first.name) and not plan.parts.has(second.name)
  proved require first.name != second.name and plan.parts.size + 2 <= max_parts
  claim succeeds and result

  before = plan.pipe(pipe)
  plan.add_on_pipe(first.name, :junction(first.height), pipe, first.at)
  plan.add_on_pipe(second.name, :junction(second.height), pipe, second.at)
  plan.pipe(pipe) == before
}
