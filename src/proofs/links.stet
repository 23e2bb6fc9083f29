// Lemmas about links.
part of links

spec fn listed(neighbors: Map<Name, List<Name>>, name: Name) -> [Name] {
  neighbors.get(name) else []
}

proof fn links_join(links: [Link]) {
  claim every link in links { are_joined(links, link.part, link.pipe) }

  if links.size > 0 { links_join(links[..links.size - 1]) }
}

proof fn walk_joins(links: [Link], stops: [Name], steps: [Int]) {
  require is_walk(links, stops, steps)
  claim are_joined(links, stops[0], stops[steps.size])
  decreases steps.size

  links_join(links)
  if steps.size > 0 {
    walk_joins(links, stops[..steps.size], steps[..steps.size - 1])
  }
}

// A set that no link leaves has all of a piece or none of it.
proof fn piece_is_whole(links: [Link], names: Set<Name>, name: Name) {
  require every link in links { names.has(link.part) == names.has(link.pipe) }
  claim names.has(piece(links, name)) == names.has(name)
  decreases links.size

  if links.last() is some(last) {
    earlier = links[..links.size - 1]
    piece_is_whole(earlier, names, name)
    piece_is_whole(earlier, names, last.part)
    piece_is_whole(earlier, names, last.pipe)
  }
}
