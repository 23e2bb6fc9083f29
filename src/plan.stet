// One building's pipework. Other modules can't write a plan's fields, and each method makes its own
// checks.
part proofs/plan

import server/store
import ./links { Link, are_joined, is_loop_free, joined_to }
import ./refusal { Refusal }
import ./units { Distance, Draw, Head, Height, Length, Name }

pub const max_parts = 2_000
const least_real_need: Head = 0.1

// An open tap draws up to `flow`, and is weak if it has less pressure than it needs.
pub data Tap { height: Height, flow: Draw, need: Head, is_open: Bool = true }
pub data Pipe { size: Name, length: Length }

pub type Part =
  | tank(height: Height)  // The height is that of the water in it.
  | junction(height: Height)
  | tap(Tap)
  | pipe(Pipe)
  | bend
  | valve(is_open: Bool)

// Tanks, junctions and taps are *points*, which have a height and can join several pipes. Bends
// and valves are *fittings*, which sit on one pipe.
pub fn Part.is_point(self) -> Bool { self is :tank(_) | :junction(_) | :tap(_) }

pub fn Part.height(self) -> Height? {
  match self {
    :tank(height) | :junction(height) => height
    :tap(tap) => tap.height
    :pipe(_) | :bend | :valve(_) => none
  }
}

// How a plan's water is worked out.
pub type Flows =
  | stated  // Every open tap draws its whole flow, whatever pressure it has.
  | real    // Each gives what its pressure allows.

pub fn Tap.need_under(self, flows: Flows) -> Head {
  if flows is :real and @need < least_real_need { least_real_need } else { @need }
}

pub type Plan {
  pub readonly parts: Map<Name, Part> = Map(),
  pub readonly links: List<Link> = [],
  pub readonly flows: Flows = :stated,
}
  claim every link in @links { @parts.has(link.part) and @has_spot(link.pipe, link.at) }
  // **Loops.** No edit makes one.
  claim every method {
    if is_loop_free(old @links) { is_loop_free(@links) }
  }

pub Plan is store.Row

pub fn Plan.new() -> Plan {
  claim is_loop_free(result.links)

  Plan {}
}

pub spec fn Plan.has_pipe(self, name: Name) -> Bool { @parts.get(name) is some(:pipe(_)) }

// Whether there's such a pipe, and it's long enough to have a spot that far along.
pub spec fn Plan.has_spot(self, pipe: Name, at: Distance) -> Bool {
  @parts.get(pipe) is some(:pipe(found)) and at <= found.length
}

pub spec fn Plan.has_point(self, name: Name) -> Bool {
  @parts.get(name) is some(:tank(_) | :junction(_) | :tap(_))
}

pub spec fn Plan.has_tank(self, name: Name) -> Bool { @parts.get(name) is some(:tank(_)) }

pub spec fn Plan.is_joined_to_tank(self, name: Name) -> Bool {
  any tank, part in @parts { part is :tank(_) and are_joined(@links, tank, name) }
}

pub spec fn Plan.has_room_for(self, name: Name) -> Bool {
  not @parts.has(name) and @parts.size < max_parts
}

// Whether the parts are those of `before`, but with this one added or replaced.
pub spec fn Plan.is_with(self, before: Plan, name: Name, part: Part) -> Bool {
  @parts.get(name) == part
    and @parts.size == before.parts.size + (if before.parts.has(name) { 0 } else { 1 })
    and every other: Name {
      other == name or @parts.get(other) == before.parts.get(other)
    }
}

pub fn Plan.part(self, name: Name) -> Part { @parts.get(name) else fail Refusal.missing }

pub fn Plan.pipe(self, name: Name) -> Pipe {
  :pipe(pipe) = @part(name) else fail Refusal.kind
  pipe
}

pub fn Plan.pipe_of(self, link: Link) -> Pipe {
  :pipe(pipe) = @parts[link.pipe] else panic("a link is to a pipe")
  pipe
}

pub fn Plan.tanks(self) -> List<Name> {
  claim every name: Name { result.has(name) == @has_tank(name) }

  @parts.keys().filter(name => @parts[name] is :tank(_))
}

// A point's height, for claims, which need an answer for any name.
pub spec fn Plan.millimetres_up(self, point: Name) -> Int {
  match @parts.get(point) {
    some(:tank(height) | :junction(height)) => height.units
    some(:tap(tap)) => tap.height.units
    else => 0
  }
}

// Only for a name that's known to be a point's.
pub fn Plan.height_of(self, point: Name) -> Height {
  claim result.units == @millimetres_up(point)

  @parts[point].height() else panic("a point has a height")
}

// ## Adding

// The new part isn't connected to anything.
pub fn Plan.add(edit self, name: Name, part: Part) {
  if @parts.has(name) { fail Refusal.exists }
  if @parts.size >= max_parts { fail Refusal.full }
  @parts[name] = part
}

// Adds a new part on a pipe, `at` metres from the pipe's start. Distances are always measured along
// the whole pipe, so what others add to it meanwhile makes no difference.
pub fn Plan.add_on_pipe(edit self, name: Name, part: Part, pipe: Name, at: Distance) {
  claim succeeds == (old @has_spot(pipe, at) and old @has_room_for(name))
  claim if succeeds {
    @is_with(old self, name, part) and @links == old @links + [Link { part: name, pipe, at }]
  }

  claim every other: Name {
    other == name or @parts.get(other) == (old @parts).get(other)
  }

  if at > @pipe(pipe).length { fail Refusal.beyond }
  @add(name, part)
  proof links.unlinked_is_alone(@links, name, pipe)
  @links.push(Link { part: name, pipe, at })
}

// Puts a point on a pipe, `at` metres from the pipe's start.
pub fn Plan.connect(edit self, point: Name, pipe: Name, at: Distance) {
  // A connection that fits is refused exactly when its two sides are joined already.
  spec fits = old @has_point(point) and old @has_spot(pipe, at)
  claim succeeds == (fits and not are_joined(old @links, point, pipe))
  claim (fails Refusal.loop) == (fits and are_joined(old @links, point, pipe))
  claim @links == if succeeds { old @links + [Link { part: point, pipe, at }] } else { old @links }
  claim identical(@parts, old @parts)

  if not @part(point).is_point() { fail Refusal.kind }
  if at > @pipe(pipe).length { fail Refusal.beyond }
  if joined_to(@links, [point]).has(pipe) { fail Refusal.loop }
  @links.push(Link { part: point, pipe, at })
}

// ## Removing

pub fn Plan.disconnect(edit self, point: Name, pipe: Name) {
  if not @part(point).is_point() { fail Refusal.kind }
  _ = @pipe(pipe)
  index =
    @links.find_where(link => link.part == point and link.pipe == pipe) else fail Refusal.apart
  proof links.without_is_loop_free(@links, index)
  _ = @links.remove(index)
}

spec fn Plan.is_fitting_on(self, fitting: Name, pipe: Name) -> Bool {
  not @has_point(fitting) and any link in @links { link.part == fitting and link.pipe == pipe }
}

spec fn Plan.has_parts_of(self, link: Link) -> Bool {
  @parts.has(link.part) and @parts.has(link.pipe)
}

// Whether this is `before` less one part, any fittings on it, and the links that those had.
pub spec fn Plan.is_without(self, before: Plan, name: Name) -> Bool {
  @links == before.links.filter(link => @has_parts_of(link)) and every other: Name {
    if other == name or before.is_fitting_on(other, name) {
      not @parts.has(other)
    } else {
      @parts.get(other) == before.parts.get(other)
    }
  }
}

// A pipe's fittings go with it. Its points stay, since other people's pipes may be on them.
pub fn Plan.remove(edit self, name: Name) {
  claim succeeds == (old @parts).has(name)
  claim if succeeds { @is_without(old self, name) } else { fails Refusal.missing }

  if not @parts.has(name) { fail Refusal.missing }

  removed = @with_fittings(name)
  @parts.retain((other, _) => not removed.has(other))
  @links.retain(link => link.avoids(removed))
  proof removal_keeps_rules(old self, self, removed)
}

// Returns a part's name, and those of any fittings on it.
fn Plan.with_fittings(self, name: Name) -> Set<Name> {
  claim every other: Name {
    result.has(other) == (other == name or @is_fitting_on(other, name))
  }

  var names = Set.of([name])
  for at, link in @links {
    invariant every other: Name {
      names.has(other)
        == (other == name
          or (not @has_point(other)
            and any done in @links[..at] { done.part == other and done.pipe == name }))
    }

    if link.pipe == name and not @parts[link.part].is_point() { names.add(link.part) }
  }

  names
}

// ## Merging

// A merge keeps every link, except one that has `other` at a spot where `keep` is too.
spec fn Plan.survives_merge(self, link: Link, keep: Name, other: Name) -> Bool {
  link.part != other or not @links.has(Link { ..link, part: keep })
}

pub spec fn Plan.links_to_merge(self, keep: Name, other: Name) -> [Link] {
  @links.filter(link => @survives_merge(link, keep, other))
}

pub spec fn Plan.can_merge(self, keep: Name, other: Name) -> Bool {
  keep != other and @has_point(keep) and @parts.get(other) is some(:junction(_))
}

// Whether this is `before` less `other`, with `keep` in its place among the links.
pub spec fn Plan.is_merged(self, before: Plan, keep: Name, other: Name) -> Bool {
  @links == links.renamed(before.links_to_merge(keep, other), other, keep)
    and @parts.size == before.parts.size - 1
    and every name: Name {
      @parts.get(name) == if name == other { none } else { before.parts.get(name) }
    }
}

spec fn Plan.links_of_others(self, a: Name, b: Name) -> [Link] {
  @links.filter(link => link.part != a and link.part != b)
}

spec fn Plan.is_on(self, point: Name, pipe: Name) -> Bool {
  any link in @links { link.part == point and link.pipe == pipe }
}

// Makes one point of two. The junction `other` goes, and `keep` takes its place on each pipe.
pub fn Plan.merge(edit self, keep: Name, other: Name) {
  // A merge that fits is refused exactly when the merged plan would have a loop.
  spec fits = old @can_merge(keep, other)
  spec merging = old @links_to_merge(keep, other)
  claim succeeds == (fits and not are_joined(merging, keep, other))
  claim (fails Refusal.loop) == (fits and are_joined(merging, keep, other))
  claim if fits and is_loop_free(old @links) {
    succeeds == is_loop_free(links.renamed(merging, other, keep))
  }

  claim if succeeds { @is_merged(old self, keep, other) } else { identical(self, old self) }
  claim @flows == old @flows

  // **Merges.** Nothing else moves, and `keep` is on just the pipes that either point was on.
  claim @links_of_others(keep, other) == old @links_of_others(keep, other)
  claim if succeeds {
    every pipe: Name {
      @is_on(keep, pipe) == (old @is_on(keep, pipe) or old @is_on(other, pipe))
    }
  }

  if keep == other { fail Refusal.arguments }
  if not @part(keep).is_point() { fail Refusal.kind }
  if @part(other) is not :junction(_) { fail Refusal.kind }

  // A spot that the two share shrinks to a point. Any other way between them would become a loop.
  remaining = @links_less_doubles(keep, other)
  proof merge_keeps_rules(self, keep, other)
  if joined_to(remaining, [keep]).has(other) { fail Refusal.loop }

  // The links keep their order, since that's the order of the points at a spot.
  @links =
    remaining.map(link => if link.part == other { Link { ..link, part: keep } } else { link })
  remove_part(edit @parts, other)
}

// Leaves out the links that have `other` at a spot where `keep` is too.
fn Plan.links_less_doubles(self, keep: Name, other: Name) -> List<Link> {
  claim result == @links_to_merge(keep, other)

  own_links = Set.of(@links.filter(link => link.part == keep))
  prove every link in @links {
    own_links.has(Link { ..link, part: keep }) == @links.has(Link { ..link, part: keep })
  }

  @links.filter(link => link.part != other or not own_links.has(Link { ..link, part: keep }))
}

// The other parts keep their order, which `swap_remove` would change.
fn remove_part(edit parts: Map<Name, Part>, removed: Name) {
  proved require parts.has(removed)
  claim parts.size == old parts.size - 1
  claim every name: Name {
    parts.get(name) == if name == removed { none } else { (old parts).get(name) }
  }

  spec at = parts.position(removed) else 0
  proof count_differs_at(parts.entry_list(), at, entry => entry.key != removed, _ => true)
  parts.retain((name, _) => name != removed)
}

// ## Changing

pub fn Plan.set_flows(edit self, flows: Flows) { @flows = flows }

pub fn Plan.set_open(edit self, name: Name, is_open: Bool) {
  @parts[name] = match @part(name) {
    :tap(tap) => :tap(Tap { ..tap, is_open })
    :valve(_) => :valve(is_open)
    :tank(_) | :junction(_) | :pipe(_) | :bend => fail Refusal.kind
  }
}

pub fn Plan.set_height(edit self, point: Name, height: Height) {
  @parts[point] = match @part(point) {
    :tank(_) => :tank(height)
    :junction(_) => :junction(height)
    :tap(tap) => :tap(Tap { ..tap, height })
    :pipe(_) | :bend | :valve(_) => fail Refusal.kind
  }
}

pub fn Plan.set_demand(edit self, name: Name, flow: Draw, need: Head) {
  :tap(tap) = @part(name) else fail Refusal.kind
  @parts[name] = :tap(Tap { ..tap, flow, need })
}

pub fn Plan.set_size(edit self, name: Name, size: Name) {
  @parts[name] = :pipe(Pipe { ..@pipe(name), size })
}

// Whatever is at the pipe's far end moves with that end, and the rest stays where it is.
pub spec fn Plan.is_resized(self, before: Plan, name: Name, length: Length) -> Bool {
  :pipe(pipe) = before.parts.get(name) else return false
  @is_with(before, name, :pipe(Pipe { ..pipe, length }))
    and @links.size == before.links.size
    and every i, link in before.links {
      @links[i]
        == if link.pipe == name and link.at == pipe.length {
          Link { ..link, at: length }
        } else {
          link
        }
    }
}

pub fn Plan.set_length(edit self, name: Name, length: Length) {
  claim if succeeds { @is_resized(old self, name, length) }

  // A part that was left right at the new end would move with it when the length was put back.
  pipe = @pipe(name)
  if @links.any(link => link.pipe == name and length <= link.at < pipe.length) {
    fail Refusal.beyond
  }

  for edit link in @links {
    if link.pipe == name and link.at == pipe.length { link.at = length }
  }

  proof links.distances_are_ignored(old @links, @links)
  @parts[name] = :pipe(Pipe { ..pipe, length })
}
