// How parts are joined. Every connection puts a part on a pipe, so a pipe is never split, and keeps
// its name and its length however many branches it gets.
import ./units { Distance, Name }

// `part` is on `pipe`, `at` metres from the pipe's start.
pub data Link { part: Name, pipe: Name, at: Distance }

// Returns these parts, and all that are joined to them, however indirectly.
pub fn joined_to(links: [Link], starts: [Name]) -> Set<Name> {
  neighbors = neighbors_of(links)
  var reached = Set.of(starts), pending = copy starts
  while pending.pop() is some(name) {
    for next in neighbors.get(name) else continue {
      if reached.add(next) { pending.push(next) }
    }
  }

  reached
}

fn neighbors_of(links: [Link]) -> Map<Name, List<Name>> {
  var neighbors = Map<Name, List<Name>>()
  for link in links {
    neighbors.get_or_insert(link.part, []).push(link.pipe)
    neighbors.get_or_insert(link.pipe, []).push(link.part)
  }

  neighbors
}
