// Lemmas about links.
part of links

spec fn listed(neighbors: Map<Name, List<Name>>, name: Name) -> [Name] {
  neighbors.get(name) else []
}

pub proof fn links_join(links: [Link]) {
  claim every link in links { are_joined(links, link.part, link.pipe) }

  if links.size > 0 { links_join(links[..links.size - 1]) }
}

proof fn walk_joins(links: [Link], stops: [Name], steps: [Int]) {
  require is_walk(links, stops, steps)
  claim are_joined(links, stops[0], stops[steps.size])
  decreases steps.size

  links_join(links)
  if steps.size > 0 {
    walk_joins(links, stops[..steps.size], steps[..steps.size - 1])
  }
}

// A set that no link leaves has all of a piece or none of it.
proof fn piece_is_whole(links: [Link], names: Set<Name>, name: Name) {
  require every link in links { names.has(link.part) == names.has(link.pipe) }
  claim names.has(piece(links, name)) == names.has(name)
  decreases links.size

  if links.last() is some(last) {
    earlier = links[..links.size - 1]
    piece_is_whole(earlier, names, name)
    piece_is_whole(earlier, names, last.part)
    piece_is_whole(earlier, names, last.pipe)
  }
}

pub proof fn unlinked_is_alone(links: [Link], name: Name, other: Name) {
  require every link in links { link.part != name and link.pipe != name }
  claim are_joined(links, name, other) == (other == name)
}

proof fn piece_within(few: [Link], many: [Link], name: Name) {
  require every link in few { are_joined(many, link.part, link.pipe) }
  claim are_joined(many, piece(few, name), name)
  decreases few.size

  if few.last() is some(last) {
    earlier = few[..few.size - 1]
    piece_within(earlier, many, name)
    piece_within(earlier, many, last.part)
    piece_within(earlier, many, last.pipe)
  }
}

proof fn fewer_links_join_less(few: [Link], many: [Link], a: Name, b: Name) {
  require every link in few { many.has(link) }
  claim if are_joined(few, a, b) { are_joined(many, a, b) }

  links_join(many)
  piece_within(few, many, a)
}

pub proof fn filter_is_loop_free(links: [Link], keep: fn(Link) -> Bool) {
  claim if is_loop_free(links) { is_loop_free(links.filter(keep)) }
  decreases links.size

  if links.last() is some(last) {
    earlier = links[..links.size - 1]
    filter_is_loop_free(earlier, keep)
    fewer_links_join_less(earlier.filter(keep), earlier, last.part, last.pipe)
  }
}

pub proof fn without_is_loop_free(links: [Link], index: Int) {
  require 0 <= index < links.size
  claim if is_loop_free(links) { is_loop_free(links.without(index)) }
  decreases links.size

  earlier = links[..links.size - 1]
  last = links[links.size - 1]
  if index < earlier.size {
    without_is_loop_free(earlier, index)
    fewer_links_join_less(earlier.without(index), earlier, last.part, last.pipe)
  }
}

pub proof fn distances_are_ignored(a: [Link], b: [Link]) {
  require a.size == b.size
  require every i in 0..a.size { a[i].part == b[i].part and a[i].pipe == b[i].pipe }
  claim every name: Name { piece(a, name) == piece(b, name) }
  claim is_loop_free(a) == is_loop_free(b)
  decreases a.size

  if a.size > 0 { distances_are_ignored(a[..a.size - 1], b[..b.size - 1]) }
}

// Renaming a part joins its piece to that of its new name, and joins nothing else.
proof fn renaming_joins(links: [Link], from: Name, to: Name, a: Name, b: Name) {
  require every link in links { link.pipe != from }
  claim are_joined(
    renamed(links, from, to),
    if a == from { to } else { a },
    if b == from { to } else { b },
  )
    == (are_joined(links, a, b)
      or (are_joined(links, a, from) and are_joined(links, b, to))
      or (are_joined(links, a, to) and are_joined(links, b, from)))
  decreases links.size

  if links.last() is some(last) {
    earlier = links[..links.size - 1]
    prove renamed(links, from, to)[..links.size - 1] == renamed(earlier, from, to)
    renaming_joins(earlier, from, to, a, b)
    renaming_joins(earlier, from, to, a, last.part)
    renaming_joins(earlier, from, to, a, last.pipe)
    renaming_joins(earlier, from, to, b, last.part)
    renaming_joins(earlier, from, to, b, last.pipe)
  }
}

pub proof fn renamed_is_loop_free(links: [Link], from: Name, to: Name) {
  require from != to and every link in links { link.pipe != from }
  claim is_loop_free(renamed(links, from, to))
    == (is_loop_free(links) and not are_joined(links, from, to))
  decreases links.size

  if links.last() is some(last) {
    earlier = links[..links.size - 1]
    renamed_is_loop_free(earlier, from, to)
    renaming_joins(earlier, from, to, last.part, last.pipe)
  }
}

pub proof fn renaming_leaves_others(links: [Link], from: Name, to: Name, keep: fn(Link) -> Bool) {
  require every link in links { keep(link) or link.part == from }
  claim renamed(links.filter(keep), from, to).filter(link => link.part != to and link.part != from)
    == links.filter(link => link.part != to and link.part != from)
  decreases links.size

  if links.size > 0 {
    renaming_leaves_others(links[..links.size - 1], from, to, keep)
  }
}
