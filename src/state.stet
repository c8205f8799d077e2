// The saved data, and the changes that can be made to it. A change that fails is discarded whole,
// so a method doesn't have to undo its earlier edits.
part state/parts        // SUBMIT, REVISE, ORDER, SCRAP and REMOVE
part state/moves        // MOVE
part state/assemblies   // Gathering parts into assemblies, READY and RETIRE
part state/dates        // DUE
part state/visits       // VISIT and CANCEL
part state/bookkeeping  // The rules that every change has to keep
part state/balance      // The proof that the parts' counts agree with the beds

import server/saved_state
import server/store
import ./assemblies { Assembly, by_assembly, is_no_later, Member }
import ./beds { Bed, BedId, Draft, Piece, Selection, Setup }
import ./parts { Copies, Design, DesignId, Name, Part, PartName, Verdict }
import ./planner
import ./rejection { Rejection }

pub const max_parts = 5_000
pub const max_visits = 2_000

// The assembly's name comes first, so that its parts are next to each other.
type PartKey = (Name, Name)

type PartTable = store.Table<PartKey, Part>
type BedTable = store.Table<Name, Bed>

fn key_of(name: PartName) -> PartKey { (name.assembly, name.part) }
fn name_of(key: PartKey) -> PartName { PartName { assembly: key.0, part: key.1 } }

// A student's promise to be at the printers.
pub data Visit { at: Moment, student: Name }

// A visit's key says all that there is to know about it.
data Planned {}

// When an assembly is needed.
data Due { at: Moment }

pub type State {
  parts: store.Table<PartKey, Part> = store.Table(max_rows: max_parts),
  visits: store.Table<(Moment, Name), Planned> = store.Table(max_rows: max_visits),
  setups: store.Table<Name, Setup> = store.Table(),  // What each printer last reported.
  beds: store.Table<Name, Bed> = store.Table(),  // Each printer's latest, by the printer's name.
  dues: store.Table<Name, Due> = store.Table(),  // By the assembly's name.
  designs_made: Int = 0,
  beds_made: Int = 0,
}

pub State is store.Tables

pub const database = saved_state.Database<State>.new()

pub fn State.new() -> State { State {} }

// ## Printers

// What a printer is told when it calls in.
pub type Assignment = print(Bed) | not_unloaded(BedId) | no_visit | nothing_fits(next_visit: Moment)

pub fn State.call_in(edit self, printer: Name, setup: Setup, now: Moment) -> Assignment {
  claim keeps_designs(old self, self)
  claim if (old self).is_balanced() { @is_balanced() }

  // The bed is for the plate and the material that the printer reported, and for the next visit.
  claim if result is :print(bed) {
    bed.setup == setup
      and bed.start == now
      and (old self).next_visit(now) == bed.unload
      and @beds.row(printer) == bed
  }

  // Each piece is of its part's saved design, so Bed's claims are about what was ordered.
  claim if result is :print(bed) {
    every piece in bed.pieces { (old self).is_new_copy(piece) }
  }

  // One copy goes from waiting to printing for each piece, and no other count changes.
  claim if result is :print(bed) {
    have_started(old @parts, @parts, bed.pieces) and @beds.differs_only_at(old @beds, printer)
  } else {
    identical(@beds, old @beds) and identical(@parts, old @parts)
  }

  // A printer is idle only for the reason that it's given, and a copy is left waiting only if the
  // bed couldn't take it.
  claim match result {
    :not_unloaded(id) => (old @beds).row(printer) is some(bed)
      and bed.id == id
      and bed.pieces.any(piece => piece.verdict is none)
    :no_visit => (old self).next_visit(now) is none
    :nothing_fits(unload) =>
      (old self).next_visit(now) == unload and @has_none_to_add([], setup, now, unload)
    :print(bed) => @has_none_to_add(bed.pieces, setup, now, bed.unload)
  }

  // No copy is left off for the sake of a piece that's due later, or is undated.
  claim if result is :print(bed) {
    every key: PartKey {
      if @parts.row(key) is some(part) and part.waiting > 0 {
        (old self).is_shut_out(part.design, (old self).saved_due(key.0), bed)
      }
    }
  }

  // Nothing is printed on top of a piece that nobody has acknowledged.
  claim if (old @beds).row(printer) is some(bed)
      and bed.pieces.any(piece => piece.verdict is none) {
    result is :not_unloaded(_) and identical(@beds, old @beds) and identical(@parts, old @parts)
  }

  if @setups.get(printer) != setup { @setups.put(printer, setup) }
  if @occupying_bed(printer) is some(bed) { return :not_unloaded(bed.id) }
  unload = @next_visit(now) else return :no_visit

  var draft = Draft(setup, now, unload)
  spec empty = draft
  candidates = @assemblies()
  planner.fill(edit draft, candidates)
  prove every key: PartKey {
    if @parts.row(key) is some(part) {
      planner.has_its_share(Member { name: name_of(key), part }, draft)
    }
  }

  bed = draft.to_bed(BedId(@beds_made + 1)) else return :nothing_fits(unload)

  prove every key: PartKey {
    if @parts.row(key) is some(part)
        and not planner.has_every_copy(Member { name: name_of(key), part }, bed.pieces) {
      @is_shut_out(part.design, @saved_due(key.0), bed)
    }
  } by {
    @turns_follow_dates(key, candidates, empty, draft, bed)
  }

  start_copies(edit @parts, bed.pieces)
  @beds_made += 1
  @beds.put(printer, bed)
  prove if (old self).is_balanced() { @is_balanced() } by {
    call_keeps_balance(old self, self, printer, bed)
  }

  :print(bed)
}

// Whether any bed that has changed is this printer's, is for this setup, and runs from now until
// the next visit.
pub spec fn State.has_answered(
  self,
  earlier: State,
  printer: Name,
  setup: Setup,
  now: Moment,
) -> Bool {
  every name: Name {
    if @beds.row(name) is some(bed) and earlier.beds.row(name) != bed {
      name == printer and bed.setup == setup and bed.start == now and every key: (Moment, Name) {
        if earlier.visits.row(key) is not none and key.0 > now { bed.unload <= key.0 }
      }
    }
  }
}

// Whether it's an unacknowledged copy of a saved part's current design.
spec fn State.is_new_copy(self, piece: Piece) -> Bool {
  @parts.row(key_of(piece.name)) is some(part)
    and piece.is_new_copy_of(Member { name: piece.name, part })
}

// Whether no waiting copy could join these pieces.
spec fn State.has_none_to_add(
  self,
  pieces: [Piece],
  setup: Setup,
  start: Moment,
  unload: Moment,
) -> Bool {
  every key: PartKey {
    if @parts.row(key) is some(part) and part.waiting > 0 {
      not beds.could_join(part.design, pieces, setup, start, unload)
    }
  }
}

// Whether a copy already couldn't join the bed, while it only had pieces that are due no later.
spec fn State.is_shut_out(self, design: Design, due: Moment?, bed: Bed) -> Bool {
  any count in 0..=bed.pieces.size {
    not beds.could_join(design, bed.pieces[..count], bed.setup, bed.start, bed.unload)
      and every piece in bed.pieces[..count] { is_no_later(@saved_due(piece.name.assembly), due) }
  }
}

// Restates the planner's claim about turns in terms of the saved parts and dates.
proof fn State.turns_follow_dates(
  self,
  key: PartKey,
  all: [Assembly],
  empty: Draft,
  full: Draft,
  bed: Bed,
) {
  require empty.pieces.is_empty(), bed.pieces == full.pieces
  require bed.setup == full.setup, bed.start == full.start, bed.unload == full.unload
  require every assembly in all {
    @is_whole(assembly) and planner.had_its_turn(assembly, all, empty, full)
  }

  require any assembly in all { assembly.name == key.0 }
  claim if @parts.row(key) is some(part) {
    planner.has_every_copy(Member { name: name_of(key), part }, bed.pieces)
      or @is_shut_out(part.design, @saved_due(key.0), bed)
  }

  part = @parts.row(key) else return
  assembly = all.first_where(each => each.name == key.0) else return
  member = Member { name: name_of(key), part }
  prove assembly.members.has(member)
  prove every stage: Draft {
    if planner.is_turn_of(assembly, all, empty, stage) and planner.is_built_on(full, stage) {
      planner.has_every_copy(member, bed.pieces) or @is_shut_out(part.design, assembly.due, bed)
    }
  } by {
    prove every piece in stage.pieces { is_no_later(@saved_due(piece.name.assembly), assembly.due) }
  }
}

fn start_copies(edit parts: PartTable, pieces: [Piece]) {
  claim have_started(old parts, parts, pieces)

  for piece in pieces {
    is_found = parts.update(key_of(piece.name), part => part.start_copy())
    if not is_found { panic("the planner only places the parts that it's given") }
  }
}

spec fn have_started(before: PartTable, after: PartTable, pieces: [Piece]) -> Bool {
  after.has_same_origin(before) and every key: PartKey {
    match (before.row(key), after.row(key)) {
      (some(was), some(part)) => part.is_same_order(was)
        and part.good == was.good
        and part.printing == was.printing + pieces.count(piece => key_of(piece.name) == key)
      (none, none) => true
      else => false
    }
  }
}

// `bed` is the one that it's printing, or that's waiting to be unloaded.
pub data Printer { name: Name, setup: Setup, bed: Bed? }

// Returns those that have ever called in, in order of their names.
pub fn State.printers(self) -> List<Printer> {
  @setups.all().to_list().map(((name, setup)) => Printer { name, setup, bed: @occupying_bed(name) })
}

pub fn State.printers_among(self, names: [Text]) -> List<Printer> {
  @printers().filter(printer => names.has(printer.name))
}

fn State.occupying_bed(self, printer: Name) -> Bed? {
  bed = try @beds.get(printer)
  if bed.is_unloaded() { none } else { bed }
}

pub fn State.bed_of(self, printer: Name) -> Bed {
  @beds.get(printer) else fail Rejection.missing("bed")
}

// ## Unloading

pub data NumberedPiece { number: Int, piece: Piece }

// Gives a verdict on some of a bed's pieces, and returns them. A bed is named by its number and not
// by its printer, so that a late request can't land on the printer's next bed.
pub fn State.acknowledge(
  edit self,
  id: BedId,
  selection: Selection,
  verdict: Verdict,
) -> List<NumberedPiece> {
  claim keeps_designs(old self, self)
  claim if succeeds and (old self).is_balanced() { @is_balanced() }
  claim if succeeds { @has_taken(old self, id, selection, verdict) }
  claim if fails { (old self).cannot_take(id, selection, verdict) }

  (printer, found) = @find_bed(id) else fail Rejection.missing("bed")
  var bed = copy found
  acknowledged = settle(edit @parts, edit bed, selection, verdict)
  spec settled = bed
  @beds.put(printer, bed)
  prove if (old self).is_balanced() { @is_balanced() } by {
    verdict_keeps_balance(old self, self, printer, found, settled)
  }

  acknowledged
}

// Whether the selected pieces got the verdict, their parts' counts followed, and no other piece or
// part changed.
pub spec fn State.has_taken(
  self,
  earlier: State,
  id: BedId,
  selection: Selection,
  verdict: Verdict,
) -> Bool {
  any printer: Name {
    earlier.beds.row(printer) is some(was)
      and @beds.row(printer) is some(bed)
      and was.id == id
      and was.can_take(selection, verdict)
      and bed.has_taken(was, selection, verdict)
      and @beds.differs_only_at(earlier.beds, printer)
      and follow_verdicts(earlier.parts, @parts, was, bed)
  }
}

// Whether the bed isn't there, or can't take the verdict.
pub spec fn State.cannot_take(self, id: BedId, selection: Selection, verdict: Verdict) -> Bool {
  (every printer: Name { @beds.row(printer)?.id != id }) or any printer: Name {
    @beds.row(printer) is some(bed) and bed.id == id and not bed.can_take(selection, verdict)
  }
}

fn State.find_bed(self, id: BedId) -> (Name, Bed)? {
  claim match result {
    some((printer, bed)) => @beds.row(printer) == bed and bed.id == id
    none => every printer: Name { @beds.row(printer)?.id != id }
  }

  @beds.all().to_list().first_where(((_, bed)) => bed.id == id)
}

fn settle(
  edit parts: PartTable,
  edit bed: Bed,
  selection: Selection,
  verdict: Verdict,
) -> List<NumberedPiece> {
  claim succeeds == (old bed).can_take(selection, verdict)
  claim if succeeds { bed.has_taken(old bed, selection, verdict) }
  claim follow_verdicts(old parts, parts, old bed, bed)

  indexes = bed.indexes_of(selection)
  var acknowledged = List<NumberedPiece>()
  for done, index in indexes {
    invariant every i, piece in (old bed).pieces {
      if indexes[..done].has(i) {
        bed.pieces[i] == Piece { ..piece, verdict }
          and (piece.verdict is none or piece.verdict == verdict)
      } else {
        bed.pieces[i] == piece
      }
    }

    invariant follow_verdicts(old parts, parts, old bed, bed)

    is_new = bed.acknowledge(index, verdict)
    piece = bed.pieces[index]
    if is_new {
      // This does nothing if the part has been removed.
      _ = parts.update(key_of(piece.name), part => part.finish_copy(piece.design_id, verdict))
    }

    acknowledged.push(NumberedPiece { number: index + 1, piece })
  }

  acknowledged
}

// Whether each part gained a good copy for each newly good piece of its current design, and a
// waiting one for each newly failed piece of it, and is otherwise as it was.
spec fn follow_verdicts(before: PartTable, after: PartTable, earlier: Bed, later: Bed) -> Bool {
  after.has_same_origin(before) and every key: PartKey {
    match (before.row(key), after.row(key)) {
      (some(was), some(part)) => {
        (name, id) = (name_of(key), part.design_id)
        part.is_same_order(was)
          and part.printing - was.printing
            == later.tally(name, id, none) - earlier.tally(name, id, none)
          and part.good - was.good == later.tally(name, id, :good) - earlier.tally(name, id, :good)
          and part.waiting - was.waiting
            == later.tally(name, id, :failed) - earlier.tally(name, id, :failed)
      }
      (none, none) => true
      else => false
    }
  }
}
