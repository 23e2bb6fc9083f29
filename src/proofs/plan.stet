// Lemmas about removing and merging parts.
part of plan

// Dropping the removed parts' links leaves just those whose parts remain, and makes no loop.
proof fn removal_keeps_rules(before: Plan, after: Plan, removed: Set<Name>) {
  require after.links == before.links.filter(link => link.avoids(removed))
  require every name: Name {
    after.parts.has(name) == (before.parts.has(name) and not removed.has(name))
  }

  claim after.links == before.links.filter(link => after.has_parts_of(link))
  claim if is_loop_free(before.links) { is_loop_free(after.links) }

  links.filter_is_loop_free(before.links, link => link.avoids(removed))
  filter_same(before.links, link => link.avoids(removed), link => after.has_parts_of(link))
}

// What holds of the links that a merge would leave.
proof fn merge_keeps_rules(plan: Plan, keep: Name, other: Name) {
  require plan.can_merge(keep, other)

  spec merging = plan.links_to_merge(keep, other)
  spec merged = links.renamed(merging, other, keep)
  claim if is_loop_free(plan.links) { is_loop_free(merged) == not are_joined(merging, keep, other) }
  claim every link in merged {
    link.part != other and plan.parts.has(link.part) and plan.has_spot(link.pipe, link.at)
  }

  claim merged.filter(link => link.part != keep and link.part != other)
    == plan.links_of_others(keep, other)

  links.filter_is_loop_free(plan.links, link => plan.survives_merge(link, keep, other))
  links.renamed_is_loop_free(merging, other, keep)
  links.renaming_leaves_others(
    plan.links,
    other,
    keep,
    link => plan.survives_merge(link, keep, other),
  )
}
