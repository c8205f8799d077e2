// Chooses which waiting copies go on a bed. Draft refuses any piece that would break a rule, so the
// choices here can only make a bed more or less useful.
part planner_lemmas

import ./assemblies { Assembly, is_no_later, Member }
import ./beds { Draft, Piece }
import ./packing { Turning }

// Every other change waits while a bed is planned. So once this many of a group's copies have been
// packed in vain, its other assemblies are left to the second pass. A club never comes near it.
// It has to be at least `promised_copies`.
const max_wasted_copies = 50_000

// Serves the assemblies in groups that share a date, earliest first, and the undated ones last.
pub fn fill(edit draft: Draft, assemblies: [Assembly]) {
  claim is_built_on(draft, old draft)
  claim every piece in added_to(old draft, draft) { is_wanted(piece, assemblies) }

  // A copy is left waiting only if the bed couldn't take it, even before any later piece went on.
  claim every assembly in assemblies { is_served(assembly, draft) }
  claim every assembly in assemblies { had_its_turn(assembly, assemblies, old draft, draft) }

  // The first group gets the promise about whole assemblies.
  claim every assembly in assemblies {
    if is_due_first(assembly, assemblies) {
      favors_whole_assemblies(old draft, draft, group_of(assembly, assemblies))
    }
  }

  groups = earliest_first(assemblies)
  for done, group in groups {
    invariant is_built_on(draft, old draft)
    invariant if done == 0 { identical(draft, old draft) }

    invariant every i in 0..done {
      every assembly in groups[i] { had_its_turn(assembly, assemblies, old draft, draft) }
    }

    invariant if done > 0 { favors_whole_assemblies(old draft, draft, groups[0]) }

    add_group(edit draft, group)
    prove every assembly in group { is_turn_of(assembly, assemblies, old draft, draft) } by {
      turn_comes(assembly, assemblies, groups, done, old draft, draft)
    }
  }

  prove every assembly in assemblies {
    if is_due_first(assembly, assemblies) {
      groups.size > 0 and groups[0] == group_of(assembly, assemblies)
    }
  } by {
    earliest_is_first(assembly, assemblies, groups)
  }
}

// First it adds each assembly whose waiting copies can all go on the bed, since that completes it.
// Then it fills what's left with single copies. Both passes begin with the assembly that has the
// least printing left.
fn add_group(edit draft: Draft, assemblies: [Assembly]) {
  claim is_built_on(draft, old draft)
  claim every piece in added_to(old draft, draft) { is_wanted(piece, assemblies) }

  // A copy is left waiting only if the bed couldn't take it.
  claim every assembly in assemblies { is_served(assembly, draft) }
  claim favors_whole_assemblies(old draft, draft, assemblies)

  queue = nearest_first(assemblies)
  incomplete = add_whole_assemblies(edit draft, queue)
  spec with_wholes = draft
  add_single_copies(edit draft, incomplete)
  prove every entry in queue { is_served(entry, draft) }
  prove every assembly in assemblies {
    if completes_one(with_wholes.pieces, queue, minutes_to_go(assembly)) {
      completes_one(draft.pieces, assemblies, minutes_to_go(assembly))
    }
  } by {
    stays_completed(assemblies, queue, with_wholes, draft, minutes_to_go(assembly))
  }

  prove every assembly in assemblies {
    copies_to_go(assembly) == 0 or queue.has(waiting_parts(assembly))
  }
}

// ## The first pass: whole assemblies

// Returns the assemblies that it left out.
fn add_whole_assemblies(edit draft: Draft, queue: [Assembly]) -> List<Assembly> {
  claim is_built_on(draft, old draft)
  claim every piece in added_to(old draft, draft) { is_wanted(piece, queue) }
  claim every assembly in result { queue.has(assembly) }
  claim every assembly in queue { result.has(assembly) or is_all_on(assembly, draft.pieces) }
  claim if is_nearest_first(queue)
      and queue.sum(assembly => copies_to_go(assembly)) < max_wasted_copies {
    every assembly in queue {
      if with_all_of(old draft, assembly) is not none {
        completes_one(draft.pieces, queue, minutes_to_go(assembly))
      }
    }
  }

  var incomplete = List<Assembly>(), wasted_copies = 0
  spec is_favored =
    is_nearest_first(queue) and queue.sum(assembly => copies_to_go(assembly)) < max_wasted_copies
  for done, assembly in queue {
    invariant wasted_copies <= queue[..done].sum(tried => copies_to_go(tried))
    invariant if is_favored {
      (identical(draft, old draft)
          and every tried in queue[..done] { with_all_of(old draft, tried) is none })
        or any first in 0..done {
          is_all_on(queue[first], draft.pieces)
            and every tried in queue[..first] { with_all_of(old draft, tried) is none }
        }
    }

    invariant every tried in queue[..done] {
      incomplete.has(tried) or is_all_on(tried, draft.pieces)
    }

    if wasted_copies < max_wasted_copies and is_worth_packing(draft, assembly) {
      if with_all_of(draft, assembly) is some(fuller) {
        draft = fuller
        continue
      }

      wasted_copies += waiting_copies(assembly)
    }

    incomplete.push(assembly)
  }

  incomplete
}

// Whether only a lack of room could keep the assembly off the bed.
fn is_worth_packing(draft: Draft, assembly: Assembly) -> Bool {
  assembly.members.all(member => member.part.design.material == draft.setup.material)
    and waiting_minutes(assembly) <= draft.minutes_left
    and draft.pieces.size + waiting_copies(assembly) <= beds.max_pieces
}

// Returns the draft with all of an assembly's waiting copies added, or none if one doesn't fit.
fn with_all_of(draft: Draft, assembly: Assembly) -> Draft? {
  // `favors_whole_assemblies` asks this function what fits, so it mustn't turn everything down.
  claim if needs_one_that_fits(assembly, draft) { result is not none }

  // A snug fit for one piece can spoil the rows that would have held them all.
  with_all_turned(draft, assembly, :snug)
    else with_all_turned(draft, assembly, :wide)
    else with_all_turned(draft, assembly, :deep)
}

fn with_all_turned(draft: Draft, assembly: Assembly, turning: Turning) -> Draft? {
  claim if result is some(fuller) {
    is_built_on(fuller, draft)
      and every piece in added_to(draft, fuller) { is_wanted_by(piece, assembly) }
  }

  claim if needs_one_that_fits(assembly, draft) { result is not none }
  claim if result is some(fuller) { is_all_on(assembly, fuller.pieces) }
  claim if result is some(fuller) {
    fuller.pieces.size == draft.pieces.size + copies_to_go(assembly)
      and fuller.minutes_left == draft.minutes_left - minutes_to_go(assembly)
      and every member in assembly.members {
        member.part.waiting == 0 or member.part.design.material == draft.setup.material
      }
  }

  var trial = copy draft
  for done, member in assembly.members {
    invariant every earlier in assembly.members[..done] { has_every_copy(earlier, trial.pieces) }

    if not add_part(edit trial, member, turning) { return none }
  }

  trial
}

// ## The second pass: single copies

// Each part in turn gets as many copies as still fit.
fn add_single_copies(edit draft: Draft, take queue: List<Assembly>) {
  claim is_built_on(draft, old draft)
  claim every piece in added_to(old draft, draft) { is_wanted(piece, queue) }
  claim every assembly in queue { is_served(assembly, draft) }

  for assembly in take queue { add_each_part(edit draft, assembly) }
}

fn add_each_part(edit draft: Draft, take assembly: Assembly) {
  claim is_built_on(draft, old draft)
  claim every piece in added_to(old draft, draft) { is_wanted_by(piece, assembly) }
  claim is_served(assembly, draft)

  members = longest_first(assembly.members)
  for done, member in members {
    invariant every earlier in members[..done] { has_its_share(earlier, draft) }

    if draft.pieces.is_empty() {
      add_part_to_empty_plate(edit draft, member)
    } else {
      _ = add_part(edit draft, member, :snug)
    }
  }
}

// Putting each copy at its snuggest mixes the ways round, which often fits more than plain rows.
// But if it fits fewer, the part gets the rows.
fn add_part_to_empty_plate(edit draft: Draft, member: Member) {
  require draft.pieces.is_empty()
  claim is_built_on(draft, old draft)
  claim every piece in added_to(old draft, draft) { piece.is_new_copy_of(member) }
  claim has_its_share(member, draft)

  _ = add_part(edit draft, member, :snug)
  rows = packing.fullest_rows(member.part.design.footprint, draft.setup.plate)
  if 0 < draft.pieces.size < min(rows.count, member.part.waiting) {
    var in_rows = Draft(draft.setup, draft.start, draft.unload)
    _ = add_part(edit in_rows, member, rows.turning)

    // The rows are no better if it was the time or the limit on pieces that ran out.
    if in_rows.pieces.size > draft.pieces.size { draft = in_rows }
  }
}

// Adds as many of the part's waiting copies as fit, and returns whether they all did.
fn add_part(edit draft: Draft, member: Member, turning: Turning) -> Bool {
  claim is_built_on(draft, old draft)
  claim every piece in added_to(old draft, draft) { piece.is_new_copy_of(member) }
  claim if result {
    has_every_copy(member, draft.pieces)
  } else {
    not draft.could_add(member.part.design)
  }

  claim if result {
    draft.pieces.size == (old draft).pieces.size + member.part.waiting
      and draft.minutes_left
        == (old draft).minutes_left - member.part.waiting * member.part.design.minutes
      and (member.part.waiting == 0 or member.part.design.material == draft.setup.material)
  }

  for added in 0..member.part.waiting {
    invariant draft.pieces.count(piece => piece.name == member.name) >= added

    if not draft.add(member, turning) { return false }
  }

  true
}

// ## What goes first

// The order of the groups.
fn earliest_first(assemblies: [Assembly]) -> List<List<Assembly>> {
  claim are_groups_of(result, assemblies)
  claim if not assemblies.is_empty() and every assembly in assemblies { assembly.due is none } {
    result.size == 1 and result[0] == assemblies
  }

  groups = assemblies.group_by(assembly => assembly.rank())
  groups.keys().sorted().map(rank => groups[rank])
}

// The order of a group's assemblies. Returns those that have copies waiting, with only those parts.
fn nearest_first(assemblies: [Assembly]) -> List<Assembly> {
  claim every entry in result {
    any assembly in assemblies { entry == waiting_parts(assembly) }
  }

  claim every assembly in assemblies {
    waiting_parts(assembly).members.is_empty() or result.has(waiting_parts(assembly))
  }

  claim is_nearest_first(result)
  claim result.sum(entry => copies_to_go(entry))
    == assemblies.sum(assembly => copies_to_go(assembly))

  var queue = assemblies.map(assembly => waiting_parts(assembly))
  queue.retain(assembly => not assembly.members.is_empty())
  queue.sort_by(assembly => (waiting_minutes(assembly), oldest_design(assembly)))
  queue
}

// The order in which a whole assembly is packed. Returns it with its waiting parts, largest first.
fn waiting_parts(assembly: Assembly) -> Assembly {
  claim never panics
  claim every member in result.members { assembly.members.has(member) }
  claim every member in assembly.members { member.part.waiting == 0 or result.members.has(member) }
  claim every member in result.members { member.part.waiting > 0 }
  claim copies_to_go(result) == copies_to_go(assembly)
    and minutes_to_go(result) == minutes_to_go(assembly)

  var members = assembly.members.filter(member => member.part.waiting > 0)
  members.sort_by(member => -member.part.design.footprint.area())
  Assembly { name: assembly.name, members, due: assembly.due }
}

// The order of an assembly's single copies. A long print may not fit in the next bed's time, so it
// goes ahead of the short ones. The name settles any tie, so no earlier sort matters.
fn longest_first(take members: List<Member>) -> List<Member> {
  members.sort_by(member => {
    design = member.part.design
    (-design.minutes, -design.footprint.area(), member.name.part[..])
  })

  members
}

fn waiting_copies(assembly: Assembly) -> Int { assembly.members.sum(member => member.part.waiting) }

fn waiting_minutes(assembly: Assembly) -> Int {
  assembly.members.sum(member => member.part.waiting * member.part.design.minutes)
}

fn oldest_design(assembly: Assembly) -> Int {
  assembly.members.map(member => Int(member.part.design_id)).min() else panic("it has a part")
}

// ## The terms that the claims are stated in

// Whether it's the same bed as the earlier draft, with any further pieces at the end.
pub spec fn is_built_on(later: Draft, earlier: Draft) -> Bool {
  later.setup == earlier.setup
    and later.start == earlier.start
    and later.unload == earlier.unload
    and earlier.pieces.is_prefix_of(later.pieces)
}

pub spec fn added_to(earlier: Draft, later: Draft) -> [Piece] {
  later.pieces[min(earlier.pieces.size, later.pieces.size)..]
}

pub spec fn is_wanted(piece: Piece, assemblies: [Assembly]) -> Bool {
  any assembly in assemblies { is_wanted_by(piece, assembly) }
}

pub spec fn is_wanted_by(piece: Piece, assembly: Assembly) -> Bool {
  any member in assembly.members { piece.is_new_copy_of(member) }
}

pub spec fn has_every_copy(member: Member, pieces: [Piece]) -> Bool {
  pieces.count(piece => piece.name == member.name) >= member.part.waiting
}

pub spec fn is_all_on(assembly: Assembly, pieces: [Piece]) -> Bool {
  every member in assembly.members { has_every_copy(member, pieces) }
}

// Whether the draft has all of the member's waiting copies, or couldn't take another.
pub spec fn has_its_share(member: Member, draft: Draft) -> Bool {
  has_every_copy(member, draft.pieces) or not draft.could_add(member.part.design)
}

pub spec fn is_served(assembly: Assembly, draft: Draft) -> Bool {
  every member in assembly.members { has_its_share(member, draft) }
}

spec fn is_due_first(assembly: Assembly, assemblies: [Assembly]) -> Bool {
  every other in assemblies { is_no_later(assembly.due, other.due) }
}

spec fn group_of(assembly: Assembly, assemblies: [Assembly]) -> [Assembly] {
  assemblies.filter(other => other.due == assembly.due)
}

// Whether there's one group for each date, in order, and then one for the undated assemblies.
spec fn are_groups_of(groups: [List<Assembly>], assemblies: [Assembly]) -> Bool {
  (every assembly in assemblies {
    any group in groups { group.has(assembly) }
  })
    and (every group in groups {
      not group.is_empty() and every assembly in group { group == group_of(assembly, assemblies) }
    })
    and every j in 0..groups.size {
      every i in 0..j {
        every earlier in groups[i] {
          every later in groups[j] { not is_no_later(later.due, earlier.due) }
        }
      }
    }
}

// Whether the assembly has been served at this stage, and nothing that's due later has been added.
pub spec fn is_turn_of(
  assembly: Assembly,
  assemblies: [Assembly],
  start: Draft,
  stage: Draft,
) -> Bool {
  is_built_on(stage, start)
    and is_served(assembly, stage)
    and every piece in added_to(start, stage) {
      any other in assemblies {
        is_wanted_by(piece, other) and is_no_later(other.due, assembly.due)
      }
    }
}

pub spec fn had_its_turn(
  assembly: Assembly,
  assemblies: [Assembly],
  start: Draft,
  end: Draft,
) -> Bool {
  any stage: Draft {
    is_turn_of(assembly, assemblies, start, stage) and is_built_on(end, stage)
  }
}

pub spec fn copies_to_go(assembly: Assembly) -> Int {
  claim result >= 0

  assembly.members.sum(member => member.part.waiting)
}

pub spec fn minutes_to_go(assembly: Assembly) -> Int {
  assembly.members.sum(member => member.part.waiting * member.part.design.minutes)
}

// The promise below is for a group with fewer waiting copies than this, since such a group can't
// use up `max_wasted_copies`. They're two constants so that lowering that one fails the proof, and
// doesn't quietly shrink the promise.
const promised_copies = 50_000

// The promise about whole assemblies. If one of the group would fit whole by itself at the start,
// then the bed ends up completing it, or another of the group that's no further from done.
spec fn favors_whole_assemblies(start: Draft, end: Draft, group: [Assembly]) -> Bool {
  if group.sum(assembly => copies_to_go(assembly)) >= promised_copies { return true }
  every assembly in group {
    if copies_to_go(assembly) > 0 and with_all_of(start, waiting_parts(assembly)) is not none {
      completes_one(end.pieces, group, minutes_to_go(assembly))
    }
  }
}

// Whether the pieces complete an assembly that had no more than these minutes of printing left.
pub spec fn completes_one(pieces: [Piece], assemblies: [Assembly], minutes: Int) -> Bool {
  any assembly in assemblies {
    copies_to_go(assembly) > 0
      and minutes_to_go(assembly) <= minutes
      and is_all_on(assembly, pieces)
  }
}

// Whether the assembly is waiting for just one copy, and the draft could take it.
spec fn needs_one_that_fits(assembly: Assembly, draft: Draft) -> Bool {
  copies_to_go(assembly) == 1 and every member in assembly.members {
    member.part.waiting == 0 or draft.could_add(member.part.design)
  }
}

spec fn is_nearest_first(queue: [Assembly]) -> Bool {
  every assembly in queue {
    copies_to_go(assembly) > 0 and every member in assembly.members { member.part.waiting > 0 }
  }
    and every j in 0..queue.size {
      every i in 0..j { minutes_to_go(queue[i]) <= minutes_to_go(queue[j]) }
    }
}
