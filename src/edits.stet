// The edits that a member can make to a plan.
import ./friction { LossTable }
import ./links { Link, are_joined, is_loop_free }
import ./plan { Flows, Part, Pipe, Plan, Tap }
import ./refusal { Refusal }
import ./units { Distance, Draw, Head, Height, Length, Name }

pub type Edit =
  | add(name: Name, part: Part)
  | add_on_pipe(name: Name, part: Part, pipe: Name, at: Distance)
  | lay_pipe(name: Name, pipe: Pipe, from: Name, to: Name)
  | connect(point: Name, pipe: Name, at: Distance)
  | disconnect(point: Name, pipe: Name)
  | remove(name: Name)
  | merge(keep: Name, other: Name)
  | set_open(name: Name, is_open: Bool)
  | set_height(point: Name, height: Height)
  | set_demand(tap: Name, flow: Draw, need: Head)
  | set_size(pipe: Name, size: Name)
  | set_length(pipe: Name, length: Length)
  | set_flows(Flows)

// Whether the edit names the right kinds of part, and its measurements fit them.
pub spec fn Edit.fits(self, plan: Plan, losses: LossTable) -> Bool {
  match self {
    :add(name, _) => plan.has_room_for(name)
    :add_on_pipe(name, _, pipe, at) => plan.has_room_for(name) and plan.has_spot(pipe, at)
    :lay_pipe(name, pipe, from, to) => plan.has_room_for(name)
      and losses.columns.has(pipe.size)
      and plan.has_point(from)
      and plan.has_point(to)
    :connect(point, pipe, at) => plan.has_point(point) and plan.has_spot(pipe, at)
    :disconnect(point, pipe) => plan.has_point(point)
      and plan.has_pipe(pipe)
      and any link in plan.links { link.part == point and link.pipe == pipe }
    :remove(name) => plan.parts.has(name)
    :merge(keep, other) => plan.can_merge(keep, other)
    :set_open(name, _) => plan.parts.get(name) is some(:tap(_) | :valve(_))
    :set_height(point, _) => plan.has_point(point)
    :set_demand(tap, _, _) => plan.parts.get(tap) is some(:tap(_))
    :set_size(pipe, size) => plan.has_pipe(pipe) and losses.columns.has(size)
    :set_length(name, length) => plan.parts.get(name) is some(:pipe(pipe))
      and not any link in plan.links { link.pipe == name and length <= link.at < pipe.length }
    :set_flows(_) => true
  }
}

// Whether the edit would join two parts that are joined already. For a merge, it doesn't count that
// they're at the same spot on a pipe.
pub spec fn Edit.makes_loop(self, plan: Plan) -> Bool {
  match self {
    :lay_pipe(_, _, a, b) | :connect(a, b, _) => are_joined(plan.links, a, b)
    :merge(keep, other) => are_joined(plan.links_to_merge(keep, other), keep, other)
    else => false
  }
}

// Whether `after` is `before` with this edit made, and nothing else changed.
pub spec fn Edit.is_made(self, before: Plan, after: Plan) -> Bool {
  (parts, links) = (before.parts, before.links)
  if self is not :set_flows(_) and after.flows != before.flows { return false }
  match self {
    :add(name, part) => after.is_with(before, name, part) and after.links == links
    :add_on_pipe(name, part, pipe, at) =>
      after.is_with(before, name, part) and after.links == links + [Link { part: name, pipe, at }]
    :lay_pipe(name, pipe, from, to) => {
      start = Link { part: from, pipe: name, at: 0 }
      end = Link { part: to, pipe: name, at: pipe.length }
      after.is_with(before, name, :pipe(pipe)) and after.links == links + [start, end]
    }
    :connect(point, pipe, at) =>
      identical(after.parts, parts) and after.links == links + [Link { part: point, pipe, at }]
    :disconnect(point, pipe) => identical(after.parts, parts)
      and links.find_where(link => link.part == point and link.pipe == pipe) is some(index)
      and after.links == links.without(index)
    :remove(name) => after.is_without(before, name)
    :merge(keep, other) => after.is_merged(before, keep, other)
    :set_open(name, is_open) => after.links == links and match parts.get(name) {
      some(:tap(tap)) => after.is_with(before, name, :tap(Tap { ..tap, is_open }))
      else => after.is_with(before, name, :valve(is_open))
    }
    :set_height(point, height) => after.links == links and match parts.get(point) {
      some(:tap(tap)) => after.is_with(before, point, :tap(Tap { ..tap, height }))
      some(:tank(_)) => after.is_with(before, point, :tank(height))
      else => after.is_with(before, point, :junction(height))
    }
    :set_demand(name, flow, need) => parts.get(name) is some(:tap(tap))
      and after.is_with(before, name, :tap(Tap { ..tap, flow, need }))
      and after.links == links
    :set_size(name, size) => parts.get(name) is some(:pipe(pipe))
      and after.is_with(before, name, :pipe(Pipe { ..pipe, size }))
      and after.links == links
    :set_length(name, length) => after.is_resized(before, name, length)
    :set_flows(flows) =>
      after.flows == flows and identical(after.parts, parts) and after.links == links
  }
}

// If this fails, discard the plan, since an edit may take several steps.
pub fn apply(edit plan: Plan, change: Edit, losses: LossTable) {
  claim if is_loop_free(old plan.links) { is_loop_free(plan.links) }

  // An edit that fits is accepted unless it would make a loop, and no other is called a loop.
  claim succeeds == (change.fits(old plan, losses) and not change.makes_loop(old plan))
  claim (fails Refusal.loop) == (change.fits(old plan, losses) and change.makes_loop(old plan))
  claim if succeeds { change.is_made(old plan, plan) }

  match change {
    :add(name, part) => plan.add(name, part)
    :add_on_pipe(name, part, pipe, at) => plan.add_on_pipe(name, part, pipe, at)
    :lay_pipe(name, pipe, from, to) => {
      check_size(pipe.size, losses)
      plan.add(name, :pipe(pipe))
      proof links.unlinked_is_alone(plan.links, name, from)
      proof links.unlinked_is_alone(plan.links, name, to)
      plan.connect(from, name, 0)
      plan.connect(to, name, pipe.length)
    }
    :connect(point, pipe, at) => plan.connect(point, pipe, at)
    :disconnect(point, pipe) => plan.disconnect(point, pipe)
    :remove(name) => plan.remove(name)
    :merge(keep, other) => plan.merge(keep, other)
    :set_open(name, is_open) => plan.set_open(name, is_open)
    :set_height(point, height) => plan.set_height(point, height)
    :set_demand(tap, flow, need) => plan.set_demand(tap, flow, need)
    :set_size(pipe, size) => {
      check_size(size, losses)
      plan.set_size(pipe, size)
    }
    :set_length(pipe, length) => plan.set_length(pipe, length)
    :set_flows(flows) => plan.set_flows(flows)
  }
}

fn check_size(size: Name, losses: LossTable) {
  if not losses.columns.has(size) { fail Refusal.size }
}
