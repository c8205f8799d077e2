// Giving a bed to a printer that calls in. planner.stet chooses its pieces.
part of state

// What a printer is told when it calls in.
pub type Assignment = print(Bed) | not_unloaded(BedId) | no_visit | nothing_fits(next_visit: Moment)

pub fn State.call_in(edit self, printer: Name, setup: Setup, now: Moment) -> Assignment {
  claim keeps_designs(old self, self)
  claim if (old self).is_balanced() { @is_balanced() }
  claim if result is :print(bed) { @is_bed_for_call(old self, bed, printer, setup, now) }
  claim if result is :print(bed) { (old self).are_new_copies(bed.pieces) }
  claim if result is :print(bed) { @has_followed_dates(old self, bed) }
  claim @has_started_only(old self, printer, result)
  claim @has_withheld_nothing(old self, result, printer, setup, now)
  claim if (old self).is_occupied(printer) {
    result is :not_unloaded(_) and @has_started_nothing(old self)
  }

  if @setups.get(printer) != setup { @setups.put(printer, setup) }
  if @occupying_bed(printer) is some(bed) { return :not_unloaded(bed.id) }
  unload = @next_visit(now) else return :no_visit
  bed = @plan_bed(setup, now, unload) else return :nothing_fits(unload)

  start_copies(edit @parts, bed.pieces)
  @beds_made += 1
  @beds.put(printer, bed)
  prove if (old self).is_balanced() { @is_balanced() } by {
    call_keeps_balance(old self, self, printer, bed)
  }

  :print(bed)
}

// Returns none if no waiting copy fits.
fn State.plan_bed(self, setup: Setup, start: Moment, unload: Moment) -> Bed? {
  claim if result is none { @has_none_to_add([], setup, start, unload) }
  claim if result is some(bed) {
    every key: PartKey { @is_fair_to(key, bed) }
  }

  var draft = Draft(setup, start, unload)
  spec empty = draft
  candidates = @assemblies()
  planner.fill(edit draft, candidates)
  proof @parts_have_their_shares(candidates, draft)

  bed = try draft.to_bed(BedId(@beds_made + 1))
  prove every key: PartKey { @is_fair_to(key, bed) } by {
    @turns_follow_dates(key, candidates, empty, draft, bed)
  }

  bed
}

fn start_copies(edit parts: PartTable, pieces: [Piece]) {
  claim have_started(old parts, parts, pieces)

  for piece in pieces {
    is_found = parts.update(key_of(piece.name), part => part.start_copy())
    if not is_found { panic("the planner only places the parts that it's given") }
  }
}

// ## The terms that the claims are stated in

// Whether the bed is saved as the printer's, and is for the plate and the material that it
// reported, and for the next visit.
spec fn State.is_bed_for_call(
  self,
  earlier: State,
  bed: Bed,
  printer: Name,
  setup: Setup,
  now: Moment,
) -> Bool {
  bed.setup == setup
    and bed.start == now
    and earlier.next_visit(now) == bed.unload
    and @beds.row(printer) == bed
}

// Whether no copy was left off for the sake of a piece that's due later, or is undated.
spec fn State.has_followed_dates(self, earlier: State, bed: Bed) -> Bool {
  every key: PartKey {
    if @parts.row(key) is some(part) and part.waiting > 0 {
      earlier.is_shut_out(part.design, earlier.saved_due(key.0), bed)
    }
  }
}

// Whether one copy went from waiting to printing for each piece, and no other count or bed changed.
spec fn State.has_started_only(self, earlier: State, printer: Name, given: Assignment) -> Bool {
  if given is :print(bed) {
    have_started(earlier.parts, @parts, bed.pieces) and @beds.differs_only_at(earlier.beds, printer)
  } else {
    @has_started_nothing(earlier)
  }
}

spec fn State.has_started_nothing(self, earlier: State) -> Bool {
  identical(@beds, earlier.beds) and identical(@parts, earlier.parts)
}

// Whether the printer is idle only for the reason that it's given, and a copy is left waiting only
// if the bed couldn't take it.
spec fn State.has_withheld_nothing(
  self,
  earlier: State,
  given: Assignment,
  printer: Name,
  setup: Setup,
  now: Moment,
) -> Bool {
  match given {
    :not_unloaded(id) => earlier.beds.row(printer) is some(bed)
      and bed.id == id
      and bed.pieces.any(piece => piece.verdict is none)
    :no_visit => earlier.next_visit(now) is none
    :nothing_fits(unload) =>
      earlier.next_visit(now) == unload and @has_none_to_add([], setup, now, unload)
    :print(bed) => @has_none_to_add(bed.pieces, setup, now, bed.unload)
  }
}

// Whether the printer's plate holds a piece that nobody has acknowledged.
spec fn State.is_occupied(self, printer: Name) -> Bool {
  @beds.row(printer) is some(bed) and bed.pieces.any(piece => piece.verdict is none)
}

// Whether any bed that has changed is this printer's, is for this setup, and runs from now until
// the next visit.
pub spec fn State.has_answered(
  self,
  earlier: State,
  printer: Name,
  setup: Setup,
  now: Moment,
) -> Bool {
  every name: Name {
    if @beds.row(name) is some(bed) and earlier.beds.row(name) != bed {
      name == printer and bed.setup == setup and bed.start == now and every key: (Moment, Name) {
        if earlier.visits.row(key) is not none and key.0 > now { bed.unload <= key.0 }
      }
    }
  }
}

// Whether each is an unacknowledged copy of a saved part's current design, so that Bed's claims are
// about what was ordered.
spec fn State.are_new_copies(self, pieces: [Piece]) -> Bool {
  every piece in pieces {
    @parts.row(key_of(piece.name)) is some(part)
      and piece.is_new_copy_of(Member { name: piece.name, part })
  }
}

// Whether no waiting copy could join these pieces.
spec fn State.has_none_to_add(
  self,
  pieces: [Piece],
  setup: Setup,
  start: Moment,
  unload: Moment,
) -> Bool {
  every key: PartKey {
    if @parts.row(key) is some(part) and part.waiting > 0 {
      not beds.could_join(part.design, pieces, setup, start, unload)
    }
  }
}

// Whether the bed has all of the part's waiting copies, or the rest were shut out.
spec fn State.is_fair_to(self, key: PartKey, bed: Bed) -> Bool {
  part = @parts.row(key) else return true
  planner.has_every_copy(Member { name: name_of(key), part }, bed.pieces)
    or @is_shut_out(part.design, @saved_due(key.0), bed)
}

// Whether a copy already couldn't join the bed, while it only had pieces that are due no later.
spec fn State.is_shut_out(self, design: Design, due: Moment?, bed: Bed) -> Bool {
  any count in 0..=bed.pieces.size {
    not beds.could_join(design, bed.pieces[..count], bed.setup, bed.start, bed.unload)
      and every piece in bed.pieces[..count] { is_no_later(@saved_due(piece.name.assembly), due) }
  }
}

spec fn have_started(before: PartTable, after: PartTable, pieces: [Piece]) -> Bool {
  after.has_same_origin(before) and every key: PartKey {
    match (before.row(key), after.row(key)) {
      (some(was), some(part)) => part.is_same_order(was)
        and part.good == was.good
        and part.printing == was.printing + pieces.count(piece => key_of(piece.name) == key)
      (none, none) => true
      else => false
    }
  }
}

// ## Lemmas

// Restates the planner's claim about shares in terms of the saved parts.
proof fn State.parts_have_their_shares(self, all: [Assembly], full: Draft) {
  require every assembly in all { @is_whole(assembly) and planner.is_served(assembly, full) }
  require every key: PartKey {
    if @parts.row(key) is not none {
      any assembly in all { assembly.name == key.0 }
    }
  }

  claim every key: PartKey {
    if @parts.row(key) is some(part) {
      planner.has_its_share(Member { name: name_of(key), part }, full)
    }
  }
}

// Restates the planner's claim about turns in terms of the saved parts and dates.
proof fn State.turns_follow_dates(
  self,
  key: PartKey,
  all: [Assembly],
  empty: Draft,
  full: Draft,
  bed: Bed,
) {
  require empty.pieces.is_empty(), bed.pieces == full.pieces
  require bed.setup == full.setup, bed.start == full.start, bed.unload == full.unload
  require every assembly in all {
    @is_whole(assembly) and planner.had_its_turn(assembly, all, empty, full)
  }

  require any assembly in all { assembly.name == key.0 }
  claim @is_fair_to(key, bed)

  part = @parts.row(key) else return
  assembly = all.first_where(each => each.name == key.0) else return
  member = Member { name: name_of(key), part }
  prove assembly.members.has(member)
  prove every stage: Draft {
    if planner.is_turn_of(assembly, all, empty, stage) and planner.is_built_on(full, stage) {
      planner.has_every_copy(member, bed.pieces) or @is_shut_out(part.design, assembly.due, bed)
    }
  } by {
    prove every piece in stage.pieces { is_no_later(@saved_due(piece.name.assembly), assembly.due) }
  }
}
