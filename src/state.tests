// These tests break each rule in bookkeeping.stet on purpose, which the commands never do.
import ./helpers { spool_after }

const claw: PartKey = ("arm", "claw")

// Returns whether the rules allow this edit, when two of three claws are on the Prusa's bed.
fn is_allowed(make_edit: fn(edit State)) -> Bool {
  var spool = spool_after(["SUBMIT arm/claw 40x30 pla 1h 3", "VISIT +3h"])
  _ = spool.call("prusa")

  var after = copy spool.state, tx = saved_state.fake_tx("", spool.now)
  make_edit(edit after)
  saved_state.run_rules(spool.state, after, edit tx)
  tx.broken_rule is none
}

test "a copy can't be printing without a piece, or have two" {
  expect is_allowed(_ => {})
  expect not is_allowed(state => { _ = state.parts.update(claw, part => part.start_copy()) })
  expect not is_allowed(state => {
    state.beds.put("ender", state.beds.get("prusa") else panic("it has a bed"))
  })
}

test "a bed can't go before it's unloaded" {
  expect not is_allowed(state => {
    state.parts.remove(claw)
    state.beds.remove("prusa")
  })
}

test "a failed piece can't count as a good copy" {
  verdict = each(Verdict.all)
  is_saved = is_allowed(state => {
    var bed = state.beds.get("prusa") else panic("it has a bed")
    _ = bed.acknowledge(0, verdict) catch _ { panic("it had no verdict") }
    state.beds.put("prusa", bed)
    _ = state.parts.update(claw, part => part.finish_copy(part.design_id, :good))
  })

  expect is_saved == (verdict is :good)
}

test "a design can't change and keep its number" {
  expect not is_allowed(state => {
    part = state.parts.get(claw) else panic("it was submitted")
    var changed = Part(part.design_id, Design { ..part.design, minutes: 5 }, part.ordered)
    for _ in 0..part.printing { changed.start_copy() }
    state.parts.put(claw, changed)
  })
}
