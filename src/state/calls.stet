// Giving a bed to a printer that calls in. planner.stet chooses its pieces.
part of state

// What a printer is told when it calls in.
pub type Assignment = print(Bed) | not_unloaded(BedId) | no_visit | nothing_fits(next_visit: Moment)

pub fn State.call_in(edit self, printer: Name, setup: Setup, now: Moment) -> Assignment {
  claim keeps_designs(old self, self)
  claim if (old self).is_balanced() { @is_balanced() }

  // The bed is for the plate and the material that the printer reported, and for the next visit.
  claim if result is :print(bed) {
    bed.setup == setup
      and bed.start == now
      and (old self).next_visit(now) == bed.unload
      and @beds.row(printer) == bed
  }

  // Each piece is of its part's saved design, so Bed's claims are about what was ordered.
  claim if result is :print(bed) {
    every piece in bed.pieces { (old self).is_new_copy(piece) }
  }

  // One copy goes from waiting to printing for each piece, and no other count changes.
  claim if result is :print(bed) {
    have_started(old @parts, @parts, bed.pieces) and @beds.differs_only_at(old @beds, printer)
  } else {
    identical(@beds, old @beds) and identical(@parts, old @parts)
  }

  // A printer is idle only for the reason that it's given, and a copy is left waiting only if the
  // bed couldn't take it.
  claim match result {
    :not_unloaded(id) => (old @beds).row(printer) is some(bed)
      and bed.id == id
      and bed.pieces.any(piece => piece.verdict is none)
    :no_visit => (old self).next_visit(now) is none
    :nothing_fits(unload) =>
      (old self).next_visit(now) == unload and @has_none_to_add([], setup, now, unload)
    :print(bed) => @has_none_to_add(bed.pieces, setup, now, bed.unload)
  }

  // No copy is left off for the sake of a piece that's due later, or is undated.
  claim if result is :print(bed) {
    every key: PartKey {
      if @parts.row(key) is some(part) and part.waiting > 0 {
        (old self).is_shut_out(part.design, (old self).saved_due(key.0), bed)
      }
    }
  }

  // Nothing is printed on top of a piece that nobody has acknowledged.
  claim if (old @beds).row(printer) is some(bed)
      and bed.pieces.any(piece => piece.verdict is none) {
    result is :not_unloaded(_) and identical(@beds, old @beds) and identical(@parts, old @parts)
  }

  if @setups.get(printer) != setup { @setups.put(printer, setup) }
  if @occupying_bed(printer) is some(bed) { return :not_unloaded(bed.id) }
  unload = @next_visit(now) else return :no_visit

  var draft = Draft(setup, now, unload)
  spec empty = draft
  candidates = @assemblies()
  planner.fill(edit draft, candidates)
  prove every key: PartKey {
    if @parts.row(key) is some(part) {
      planner.has_its_share(Member { name: name_of(key), part }, draft)
    }
  }

  bed = draft.to_bed(BedId(@beds_made + 1)) else return :nothing_fits(unload)

  prove every key: PartKey {
    if @parts.row(key) is some(part)
        and not planner.has_every_copy(Member { name: name_of(key), part }, bed.pieces) {
      @is_shut_out(part.design, @saved_due(key.0), bed)
    }
  } by {
    @turns_follow_dates(key, candidates, empty, draft, bed)
  }

  start_copies(edit @parts, bed.pieces)
  @beds_made += 1
  @beds.put(printer, bed)
  prove if (old self).is_balanced() { @is_balanced() } by {
    call_keeps_balance(old self, self, printer, bed)
  }

  :print(bed)
}

fn start_copies(edit parts: PartTable, pieces: [Piece]) {
  claim have_started(old parts, parts, pieces)

  for piece in pieces {
    is_found = parts.update(key_of(piece.name), part => part.start_copy())
    if not is_found { panic("the planner only places the parts that it's given") }
  }
}

// ## The terms that the claims are stated in

// Whether any bed that has changed is this printer's, is for this setup, and runs from now until
// the next visit.
pub spec fn State.has_answered(
  self,
  earlier: State,
  printer: Name,
  setup: Setup,
  now: Moment,
) -> Bool {
  every name: Name {
    if @beds.row(name) is some(bed) and earlier.beds.row(name) != bed {
      name == printer and bed.setup == setup and bed.start == now and every key: (Moment, Name) {
        if earlier.visits.row(key) is not none and key.0 > now { bed.unload <= key.0 }
      }
    }
  }
}

// Whether it's an unacknowledged copy of a saved part's current design.
spec fn State.is_new_copy(self, piece: Piece) -> Bool {
  @parts.row(key_of(piece.name)) is some(part)
    and piece.is_new_copy_of(Member { name: piece.name, part })
}

// Whether no waiting copy could join these pieces.
spec fn State.has_none_to_add(
  self,
  pieces: [Piece],
  setup: Setup,
  start: Moment,
  unload: Moment,
) -> Bool {
  every key: PartKey {
    if @parts.row(key) is some(part) and part.waiting > 0 {
      not beds.could_join(part.design, pieces, setup, start, unload)
    }
  }
}

// Whether a copy already couldn't join the bed, while it only had pieces that are due no later.
spec fn State.is_shut_out(self, design: Design, due: Moment?, bed: Bed) -> Bool {
  any count in 0..=bed.pieces.size {
    not beds.could_join(design, bed.pieces[..count], bed.setup, bed.start, bed.unload)
      and every piece in bed.pieces[..count] { is_no_later(@saved_due(piece.name.assembly), due) }
  }
}

spec fn have_started(before: PartTable, after: PartTable, pieces: [Piece]) -> Bool {
  after.has_same_origin(before) and every key: PartKey {
    match (before.row(key), after.row(key)) {
      (some(was), some(part)) => part.is_same_order(was)
        and part.good == was.good
        and part.printing == was.printing + pieces.count(piece => key_of(piece.name) == key)
      (none, none) => true
      else => false
    }
  }
}

// ## Lemmas

// Restates the planner's claim about turns in terms of the saved parts and dates.
proof fn State.turns_follow_dates(
  self,
  key: PartKey,
  all: [Assembly],
  empty: Draft,
  full: Draft,
  bed: Bed,
) {
  require empty.pieces.is_empty(), bed.pieces == full.pieces
  require bed.setup == full.setup, bed.start == full.start, bed.unload == full.unload
  require every assembly in all {
    @is_whole(assembly) and planner.had_its_turn(assembly, all, empty, full)
  }

  require any assembly in all { assembly.name == key.0 }
  claim if @parts.row(key) is some(part) {
    planner.has_every_copy(Member { name: name_of(key), part }, bed.pieces)
      or @is_shut_out(part.design, @saved_due(key.0), bed)
  }

  part = @parts.row(key) else return
  assembly = all.first_where(each => each.name == key.0) else return
  member = Member { name: name_of(key), part }
  prove assembly.members.has(member)
  prove every stage: Draft {
    if planner.is_turn_of(assembly, all, empty, stage) and planner.is_built_on(full, stage) {
      planner.has_every_copy(member, bed.pieces) or @is_shut_out(part.design, assembly.due, bed)
    }
  } by {
    prove every piece in stage.pieces { is_no_later(@saved_due(piece.name.assembly), assembly.due) }
  }
}
