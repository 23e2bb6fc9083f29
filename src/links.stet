// How parts are joined. Every connection puts a part on a pipe, so a pipe is never split, and keeps
// its name and its length however many branches it gets.
part proofs/links

import ./units { Distance, Name }

// `part` is on `pipe`, `at` metres from the pipe's start.
pub data Link { part: Name, pipe: Name, at: Distance }

pub inline fn Link.avoids(self, names: Set<Name>) -> Bool {
  not names.has(@part) and not names.has(@pipe)
}

// Names the piece of pipework that a part is in. Each part starts as a piece by itself, and each
// link makes one piece of those at its two ends.
pub spec fn piece(links: [Link], name: Name) -> Name {
  last = links.last() else return name
  earlier = links[..links.size - 1]
  if piece(earlier, name) == piece(earlier, last.part) {
    piece(earlier, last.pipe)
  } else {
    piece(earlier, name)
  }
}

pub spec fn are_joined(links: [Link], a: Name, b: Name) -> Bool {
  piece(links, a) == piece(links, b)
}

// No link joins two parts that were joined without it.
pub spec fn is_loop_free(links: [Link]) -> Bool {
  last = links.last() else return true
  earlier = links[..links.size - 1]
  is_loop_free(earlier) and not are_joined(earlier, last.part, last.pipe)
}

// The same links in the same order, but with `to` wherever the part `from` was.
pub spec fn renamed(links: [Link], from: Name, to: Name) -> [Link] {
  links.map(link => if link.part == from { Link { ..link, part: to } } else { link })
}

pub spec fn Link.is_between(self, a: Name, b: Name) -> Bool {
  (@part == a and @pipe == b) or (@part == b and @pipe == a)
}

// A walk goes from each of its stops to the next, by the link whose index is that step.
pub spec fn is_walk(links: [Link], stops: [Name], steps: [Int]) -> Bool {
  stops.size == steps.size + 1 and every i in 0..steps.size {
    0 <= steps[i] < links.size and links[steps[i]].is_between(stops[i], stops[i + 1])
  }
}

// **Loops.** A walk that uses no link twice never gets back to where it began.
pub proof fn no_way_round(links: [Link], stops: [Name], steps: [Int]) {
  require is_loop_free(links) and is_walk(links, stops, steps) and steps.size > 0
  require every j in 0..steps.size {
    every i in 0..j { steps[i] != steps[j] }
  }

  claim stops[0] != stops[steps.size]
  decreases links.size

  earlier = links[..links.size - 1]
  if steps.find(links.size - 1) is some(at) {
    walk_joins(earlier, stops[..at + 1], steps[..at])
    walk_joins(earlier, stops[at + 1..], steps[at + 1..])
  } else {
    no_way_round(earlier, stops, steps)
  }
}

// Returns these parts, and all that are joined to them, however indirectly.
pub fn joined_to(links: [Link], starts: [Name]) -> Set<Name> {
  claim every name: Name {
    result.has(name) == any start in starts { are_joined(links, start, name) }
  }

  neighbors = neighbors_of(links)
  proof links_join(links)
  var reached = Set.of(starts), pending = copy starts
  while pending.pop() is some(name) {
    invariant every start in starts { reached.has(start) }
    invariant every waiting in pending { reached.has(waiting) }
    invariant every found in reached {
      any start in starts { are_joined(links, start, found) }
    }

    invariant every found in reached {
      pending.has(found) or every next in listed(neighbors, found) { reached.has(next) }
    }

    nexts = neighbors.get(name) else continue
    for at, next in nexts {
      invariant every start in starts { reached.has(start) }
      invariant every waiting in pending { reached.has(waiting) }
      invariant every found in reached {
        any start in starts { are_joined(links, start, found) }
      }

      invariant every seen in nexts[..at] { reached.has(seen) }
      invariant every found in reached {
        found == name
          or pending.has(found)
          or every other in listed(neighbors, found) { reached.has(other) }
      }

      if reached.add(next) { pending.push(next) }
    }
  }

  prove every link in links { reached.has(link.part) == reached.has(link.pipe) }
  prove every name: Name {
    every start in starts {
      if are_joined(links, start, name) { reached.has(name) }
    }
  } by {
    piece_is_whole(links, reached, start)
    piece_is_whole(links, reached, name)
  }

  reached
}

fn neighbors_of(links: [Link]) -> Map<Name, List<Name>> {
  claim every link in links {
    listed(result, link.part).has(link.pipe) and listed(result, link.pipe).has(link.part)
  }

  claim every a: Name {
    every b in listed(result, a) {
      any link in links { link.is_between(a, b) }
    }
  }

  var neighbors = Map<Name, List<Name>>()
  for link in links {
    neighbors.get_or_insert(link.part, []).push(link.pipe)
    neighbors.get_or_insert(link.pipe, []).push(link.part)
  }

  neighbors
}
