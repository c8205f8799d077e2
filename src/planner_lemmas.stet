// What the planner has done for an assembly stays done as more pieces are added.
part of planner

proof fn copies_stay(member: Member, earlier: Draft, later: Draft) {
  about is_built_on(later, earlier), has_every_copy(member, earlier.pieces)
  claim if is_built_on(later, earlier) and has_every_copy(member, earlier.pieces) {
    has_every_copy(member, later.pieces)
  }
}

proof fn share_stays(member: Member, earlier: Draft, later: Draft) {
  about is_built_on(later, earlier), has_its_share(member, earlier)
  claim if is_built_on(later, earlier) and has_its_share(member, earlier) {
    has_its_share(member, later)
  }
}

proof fn stays_completed(
  assemblies: [Assembly],
  queue: [Assembly],
  earlier: Draft,
  later: Draft,
  minutes: Int,
) {
  require is_built_on(later, earlier), completes_one(earlier.pieces, queue, minutes)
  require every entry in queue {
    any assembly in assemblies { entry == waiting_parts(assembly) }
  }

  claim completes_one(later.pieces, assemblies, minutes)
}

proof fn turn_comes(
  assembly: Assembly,
  assemblies: [Assembly],
  groups: [List<Assembly>],
  at: Size,
  start: Draft,
  stage: Draft,
) {
  require are_groups_of(groups, assemblies), at < groups.size, groups[at].has(assembly)
  require is_built_on(stage, start), is_served(assembly, stage)
  require every piece in added_to(start, stage) {
    any i in 0..=at { is_wanted(piece, groups[i]) }
  }

  claim is_turn_of(assembly, assemblies, start, stage)

  prove every i in 0..=at {
    every other in groups[i] {
      assemblies.has(other) and is_no_later(other.due, assembly.due)
    }
  }
}

proof fn earliest_is_first(assembly: Assembly, assemblies: [Assembly], groups: [List<Assembly>]) {
  require are_groups_of(groups, assemblies), assemblies.has(assembly)
  require is_due_first(assembly, assemblies)
  claim groups.size > 0 and groups[0].has(assembly) and groups[0] == group_of(assembly, assemblies)

  prove assemblies.has(groups[0][0])
}
