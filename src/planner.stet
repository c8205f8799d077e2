// Chooses which waiting copies go on a bed. Draft refuses any piece that would break a rule, so the
// choices here can only make a bed more or less useful.
import ./assemblies { Assembly, Member }
import ./beds { Draft }

// Every other change waits while a bed is planned. So once assemblies with this many copies in all
// have been packed in vain, the rest are left to the second pass. A club never comes near it.
const max_wasted_copies = 50_000

// First it adds each assembly whose waiting copies can all go on the bed, since that completes it.
// Then it fills what's left with single copies. Both passes begin with the assembly that has the
// least printing left.
pub fn fill(edit draft: Draft, assemblies: [Assembly]) {
  claim draft.setup == old draft.setup
  claim draft.start == old draft.start and draft.unload == old draft.unload

  var incomplete = List<Assembly>(), wasted_copies = 0
  for assembly in take nearest_first(assemblies) {
    if wasted_copies < max_wasted_copies and is_worth_packing(draft, assembly) {
      if with_all_of(draft, assembly) is some(fuller) {
        draft = fuller
        continue
      }

      wasted_copies += waiting_copies(assembly)
    }

    incomplete.push(assembly)
  }

  for edit assembly in incomplete {
    // A long print may not fit in the next bed's time, so it goes ahead of the short ones.
    assembly.members.sort_by(member => -member.part.design.minutes)
    for member in assembly.members { _ = add_waiting_copies(edit draft, member) }
  }
}

// Returns the assemblies that have copies waiting, with only those parts, largest first.
fn nearest_first(assemblies: [Assembly]) -> List<Assembly> {
  var queue = List<Assembly>()
  for assembly in assemblies {
    var members = assembly.members.filter(member => member.part.waiting > 0)
    members.sort_by(member => -member.part.design.footprint.area())
    if not members.is_empty() { queue.push(Assembly { name: assembly.name, members }) }
  }

  queue.sort_by(assembly => (waiting_minutes(assembly), oldest_design(assembly)))
  queue
}

fn waiting_copies(assembly: Assembly) -> Int { assembly.members.sum(member => member.part.waiting) }

fn waiting_minutes(assembly: Assembly) -> Int {
  assembly.members.sum(member => member.part.waiting * member.part.design.minutes)
}

fn oldest_design(assembly: Assembly) -> Int {
  assembly.members.map(member => Int(member.part.design_id)).min() else panic("it has a part")
}

// Whether only a lack of room could keep the assembly off the bed.
fn is_worth_packing(draft: Draft, assembly: Assembly) -> Bool {
  assembly.members.all(member => member.part.design.material == draft.setup.material)
    and waiting_minutes(assembly) <= draft.minutes_left
    and draft.pieces.size + waiting_copies(assembly) <= beds.max_pieces
}

// Returns the draft with all of an assembly's waiting copies added, or none if one doesn't fit.
fn with_all_of(draft: Draft, assembly: Assembly) -> Draft? {
  claim if result is some(fuller) {
    fuller.setup == draft.setup and fuller.start == draft.start and fuller.unload == draft.unload
  }

  var trial = copy draft
  for member in assembly.members {
    if not add_waiting_copies(edit trial, member) { return none }
  }

  trial
}

// Adds as many as fit, and returns whether they all did.
fn add_waiting_copies(edit draft: Draft, member: Member) -> Bool {
  claim draft.setup == old draft.setup
  claim draft.start == old draft.start and draft.unload == old draft.unload

  for _ in 0..member.part.waiting {
    if not draft.add(member) { return false }
  }

  true
}
