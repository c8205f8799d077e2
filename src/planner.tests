import ./beds { Setup }
import ./geometry { Footprint, Plate }
import ./helpers { spool_after }

// Returns the names of the pieces that go on a 100 mm square plate, which takes 10 minutes to warm
// up and has PLA loaded.
fn plan(time: Duration, submissions: [Str]) -> List<Text> {
  var spool = spool_after([])
  for submission in submissions { spool.run(["SUBMIT {submission}"]) }

  plate = Plate { size: Footprint { width: 100, depth: 100 }, margin: 0, gap: 0 }
  var draft = Draft(Setup { plate, warm_up: 10, material: "pla" }, spool.now, spool.now + time)
  fill(edit draft, spool.state.assemblies())
  draft.pieces.map(piece => piece.name.text())
}

test "a bed may finish just as someone arrives, but no later" {
  expect plan(70m, ["arm/pin 5x5 pla 20m 9"]).size == 3
  expect plan(70m - 1us, ["arm/pin 5x5 pla 20m 9"]).size == 2
  expect plan(each(29m, 5m, 0s), ["arm/pin 5x5 pla 20m 9"]).is_empty()
}

test "other materials and oversized parts wait, and don't hold up the rest" {
  expect plan(9h, ["arm/tire 9x9 tpu 5m 1", "arm/beam 101x9 pla 5m 1", "arm/pin 5x5 pla 5m 1"])
    == ["arm/pin"]
}

test "an assembly that this bed completes goes ahead of a nearer one that it can't" {
  blocked = each("arm/tire 9x9 tpu 1m 1", "arm/beam 60x60 pla 1m 1")
  expect plan(9h, ["arm/hub 60x60 pla 2m 1", blocked, "lift/drum 100x50 pla 2h 2"])
    == ["lift/drum", "lift/drum"]
}

test "two quick assemblies go ahead of a slow one, which gets the time that's left" {
  expect plan(130m, ["slow/a 9x9 pla 30m 4", "quick/a 9x9 pla 50m 1", "quicker/a 9x9 pla 20m 2"])
    == ["quicker/a", "quicker/a", "quick/a", "slow/a"]
}

test "a tie goes to the assembly that has waited longer" {
  expect plan(9h, ["zebra/a 60x60 pla 1h 1", "ant/a 60x60 pla 1h 1"]) == ["zebra/a"]
}

test "an assembly that needs several beds starts with its longest print" {
  expect plan(9h, ["arm/plate 50x50 pla 3h 2", "arm/tower 9x9 pla 8h 1"]) == ["arm/tower"]
}

test "a bed has at most 500 pieces" { expect plan(100h, ["arm/bead 1x1 pla 1m 1000"]).size == 500 }
