// These tests break each rule in bookkeeping.stet on purpose, which the commands never do.
import ./helpers { Spool, spool_after }

const claw: PartKey = ("arm", "claw")
const hook: PartKey = ("lift", "hook")

const bed_stays = "a bed stays until all of its pieces are acknowledged"
const designs_are_new = "a new design has a new number and no good copies"
const printing_matches = "the printing copies are those on the beds"
const good_follows = "good copies follow the good pieces of that design"
const verdicts_are_final = "a bed only gains verdicts or follows a move, or is new"

// Puts two of three claws on the Prusa's bed, and then sends the requests.
fn claws_after(requests: [Str]) -> Spool {
  var spool = spool_after(["SUBMIT arm/claw 40x30 pla 1h 3", "VISIT +3h"])
  _ = spool.call("prusa")
  spool.run(requests)
  spool
}

// Returns the first rule that this edit breaks, if it's made after those requests.
fn broken_rule(requests: [Str], make_edit: fn(edit State)) -> Text? {
  spool = claws_after(requests)
  var after = copy spool.state, tx = saved_state.fake_tx("", spool.now)
  make_edit(edit after)
  saved_state.run_rules(spool.state, after, edit tx)
  tx.broken_rule.map(failure => "{failure.text()}")
}

fn State.prusa_bed(self) -> Bed { @beds.get("prusa") else panic("it has a bed") }

fn bed_after(requests: [Str]) -> Bed { claws_after(requests).state.prusa_bed() }

test "a copy can't be printing without a piece, or have two" {
  expect broken_rule([], _ => {}) is none
  expect broken_rule([], state => { _ = state.parts.update(claw, part => part.start_copy()) })
    == printing_matches
  expect broken_rule([], state => state.beds.put("ender", state.prusa_bed())) == printing_matches
}

test "a bed can't go before it's unloaded" {
  expect broken_rule([], state => {
    state.parts.remove(claw)
    state.beds.remove("prusa")
  }) == bed_stays
}

test "a failed piece can't count as a good copy, and a good one can't be queued again" {
  (marked, counted) = (each(Verdict.all), each(Verdict.all))
  bed = bed_after(["{marked.name} 1 1"])
  broken = broken_rule([], state => {
    state.beds.put("prusa", bed)
    _ = state.parts.update(claw, part => part.finish_copy(part.design_id, counted))
  })

  if marked == counted { expect broken is none } else { expect broken == good_follows }
}

test "a verdict can't be changed or taken back, even on a bed that's been unloaded" {
  bed = bed_after([each("FAILED 1 rest", "GOOD 1 1")])
  expect broken_rule(["GOOD 1 rest", "REMOVE arm/claw"], state => state.beds.put("prusa", bed))
    == verdicts_are_final
  expect broken_rule(["GOOD 1 2", "REMOVE arm/claw"], state => state.beds.put("prusa", bed))
    == bed_stays
}

test "a bed's number can't be used again" {
  bed = bed_after([])
  expect broken_rule(["REMOVE arm/claw"], state => state.beds.put("ender", bed))
    == verdicts_are_final
  expect broken_rule([], state => state.beds_made = 0) == verdicts_are_final
}

test "a design can't change and keep its number" {
  expect broken_rule([], state => {
    part = state.parts.get(claw) else panic("it was submitted")
    var changed = Part(part.design_id, Design { ..part.design, minutes: 5 }, part.ordered)
    for _ in 0..part.printing { changed.start_copy() }
    state.parts.put(claw, changed)
  }) == designs_are_new
}

fn State.move_claw(edit self) {
  _ = @move_part(name_of(claw), name_of(hook)) catch _ { panic("the name is free") }
}

test "a part can change its name, but can't be copied or change its counts on the way" {
  expect broken_rule(["GOOD 1 1"], state => state.move_claw()) is none
  expect broken_rule(["GOOD 1 rest"], state => {
    state.parts.put(hook, state.parts.get(claw) else panic("it was submitted"))
  }) == designs_are_new

  expect broken_rule(["GOOD 1 1"], state => {
    state.move_claw()
    _ = state.parts.update(hook, part => part.scrap(1)) catch _ { panic("one is good") }
  }) == designs_are_new
}

test "a piece can't change its name without its part" {
  (request, rule) = each(
    ("GOOD 1 1", bed_stays),
    ("GOOD 1 rest", verdicts_are_final),
    ("REVISE arm/claw 40x30 pla 1h", bed_stays),
    ("SUBMIT lift/hook 40x30 pla 1h 3", bed_stays),
  )
  expect broken_rule([request], state => {
    rename_pieces(edit state.beds, DesignId(1), name_of(claw), name_of(hook))
  }) == rule
}
