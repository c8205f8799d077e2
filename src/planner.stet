// Chooses which waiting copies go on a bed. Draft refuses any piece that would break a rule, so the
// choices here can only make a bed more or less useful.
import ./assemblies { Assembly, Member }
import ./beds { Draft }

// First it adds each assembly whose waiting copies can all go on the bed, since that completes it.
// Then it fills what's left with single copies. Both passes begin with the assembly that has the
// least printing left.
pub fn fill(edit draft: Draft, assemblies: [Assembly]) {
  claim draft.setup == old draft.setup
  claim draft.start == old draft.start and draft.unload == old draft.unload

  var incomplete = List<Assembly>()
  for assembly in take nearest_first(assemblies) {
    if with_all_of(draft, assembly) is some(fuller) {
      draft = fuller
    } else {
      incomplete.push(assembly)
    }
  }

  for edit assembly in incomplete {
    // A long print may not fit in the next bed's time, so it goes ahead of the short ones.
    assembly.members.sort_by(member => -member.part.design.minutes)
    for member in assembly.members { _ = add_waiting_copies(edit draft, member) }
  }
}

// Returns the assemblies that have copies waiting, with only those parts, largest first.
fn nearest_first(assemblies: [Assembly]) -> List<Assembly> {
  var queue = List<Assembly>()
  for assembly in assemblies {
    var members = assembly.members.filter(member => member.part.waiting > 0)
    members.sort_by(member => -member.part.design.footprint.area())
    if not members.is_empty() { queue.push(Assembly { name: assembly.name, members }) }
  }

  queue.sort_by(assembly => (waiting_minutes(assembly), oldest_design(assembly)))
  queue
}

fn waiting_minutes(assembly: Assembly) -> Int {
  assembly.members.sum(member => member.part.waiting * member.part.design.minutes)
}

fn oldest_design(assembly: Assembly) -> Int {
  assembly.members.map(member => Int(member.part.design_id)).min() else panic("it has a part")
}

// Returns the draft with all of an assembly's waiting copies added, or none if one doesn't fit.
fn with_all_of(draft: Draft, assembly: Assembly) -> Draft? {
  claim if result is some(fuller) {
    fuller.setup == draft.setup and fuller.start == draft.start and fuller.unload == draft.unload
  }

  // Packing is the slow part, so it isn't tried if it's sure to be wasted.
  copies = assembly.members.sum(member => member.part.waiting)
  if draft.pieces.size + copies > beds.max_pieces { return none }
  if waiting_minutes(assembly) > draft.minutes_left { return none }

  var trial = copy draft
  for member in assembly.members {
    if not add_waiting_copies(edit trial, member) { return none }
  }

  trial
}

// Adds as many as fit, and returns whether they all did.
fn add_waiting_copies(edit draft: Draft, member: Member) -> Bool {
  claim draft.setup == old draft.setup
  claim draft.start == old draft.start and draft.unload == old draft.unload

  for _ in 0..member.part.waiting {
    if not draft.add(member) { return false }
  }

  true
}
