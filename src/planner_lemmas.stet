// What the planner has done for an assembly stays done as more pieces are added.
part of planner

proof fn copies_stay(member: Member, earlier: Draft, later: Draft) {
  about is_built_on(later, earlier), has_every_copy(member, earlier.pieces)
  claim if is_built_on(later, earlier) and has_every_copy(member, earlier.pieces) {
    has_every_copy(member, later.pieces)
  }
}

proof fn share_stays(member: Member, earlier: Draft, later: Draft) {
  about is_built_on(later, earlier), has_its_share(member, earlier)
  claim if is_built_on(later, earlier) and has_its_share(member, earlier) {
    has_its_share(member, later)
  }
}

proof fn stays_completed(
  assemblies: [Assembly],
  queue: [Assembly],
  earlier: Draft,
  later: Draft,
  minutes: Int,
) {
  require is_built_on(later, earlier), completes_one(earlier.pieces, queue, minutes)
  require every entry in queue {
    any assembly in assemblies { entry == waiting_parts(assembly) }
  }

  claim completes_one(later.pieces, assemblies, minutes)
}
