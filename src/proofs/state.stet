// Rules about two edits in a row. Nothing calls these, and they're only here to be proved.
part of state

pub data Branch { member: Text, name: Name, height: Height, pipe: Name, at: Distance }

fn Branch.command(self) -> Edit { :add_on_pipe(@name, :junction(@height), @pipe, @at) }

spec fn Branch.link(self) -> Link { Link { part: @name, pipe: @pipe, at: @at } }

// **Branches.** If two people saw the same plan and branch off the same pipe, whoever is second
// succeeds too, even at the same spot. Both branches are then on the pipe, and it's as it was.
pub fn both_branches_succeed(
  edit state: State,
  name: Name,
  first: Branch,
  second: Branch,
  losses: LossTable,
) {
  proved require first.pipe == second.pipe and first.name != second.name
  proved require first.command().fits(state.survey(name).plan, losses)
  proved require second.command().fits(state.survey(name).plan, losses)
  proved require state.survey(name).plan.parts.size + 2 <= max_parts

  spec before = (old state).survey(name).plan
  claim succeeds
  claim state.survey(name).plan.links == before.links + [first.link(), second.link()]
  claim state.survey(name).plan.parts.get(first.pipe) == before.parts.get(first.pipe)

  _ = state.apply(name, first.member, first.command(), losses)
  _ = state.apply(name, second.member, second.command(), losses)
}

// **Lengths.** If a change to a pipe's length is accepted, so is changing it straight back, and the
// plan is then exactly as it was.
pub fn length_can_be_put_back(
  edit state: State,
  name: Name,
  member: Text,
  pipe: Name,
  length: Length,
  losses: LossTable,
) {
  claim succeeds
  claim state.survey(name).plan == (old state).survey(name).plan

  before = state.survey(name).plan.pipe(pipe) catch _ { return }
  _ = state.apply(name, member, :set_length(pipe, length), losses) catch _ { return }
  _ = state.apply(name, member, :set_length(pipe, before.length), losses)
}
