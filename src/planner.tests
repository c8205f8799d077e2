import random
import ./beds { Setup }
import ./geometry { Footprint, Plate }
import ./helpers { field, printer, Spool, spool_after }
import ./packing { Layout }

// Returns the names of the pieces that go on a 100 mm square plate, which takes 10 minutes to warm
// up and has PLA loaded.
fn plan(time: Duration, submissions: [Str], dates: [Str] = []) -> List<Text> {
  var spool = spool_after([])
  for submission in submissions { spool.run(["SUBMIT {submission}"]) }
  for date in dates { spool.run(["DUE {date}"]) }

  plate = Plate { size: Footprint { width: 100, depth: 100 }, margin: 0, gap: 0 }
  var draft = Draft(Setup { plate, warm_up: 10, material: "pla" }, spool.now, spool.now + time)
  fill(edit draft, spool.state.assemblies())
  draft.pieces.map(piece => piece.name.text())
}

test "a bed may finish just as someone arrives, but no later" {
  expect plan(70m, ["arm/pin 5x5 pla 20m 9"]).size == 3
  expect plan(70m - 1us, ["arm/pin 5x5 pla 20m 9"]).size == 2
  expect plan(each(29m, 5m, 0s), ["arm/pin 5x5 pla 20m 9"]).is_empty()
}

test "other materials and oversized parts wait, and don't hold up the rest" {
  expect plan(9h, ["arm/tire 9x9 tpu 5m 1", "arm/beam 101x9 pla 5m 1", "arm/pin 5x5 pla 5m 1"])
    == ["arm/pin"]
}

test "an assembly that this bed completes goes ahead of a nearer one that it can't" {
  blocked = each("arm/tire 9x9 tpu 1m 1", "arm/beam 60x60 pla 1m 1")
  expect plan(9h, ["arm/hub 60x60 pla 2m 1", blocked, "lift/drum 100x50 pla 2h 2"])
    == ["lift/drum", "lift/drum"]
}

test "two quick assemblies go ahead of a slow one, which gets the time that's left" {
  expect plan(130m, ["slow/a 9x9 pla 30m 4", "quick/a 9x9 pla 50m 1", "quicker/a 9x9 pla 20m 2"])
    == ["quicker/a", "quicker/a", "quick/a", "slow/a"]
}

test "a tie goes to the assembly that has waited longer" {
  expect plan(9h, ["zebra/a 60x60 pla 1h 1", "ant/a 60x60 pla 1h 1"]) == ["zebra/a"]
}

test "an assembly that needs several beds starts with its longest print" {
  expect plan(9h, ["arm/plate 50x50 pla 3h 2", "arm/tower 9x9 pla 8h 1"]) == ["arm/tower"]
}

test "four wheel guards that fit two by two are completed on one bed" {
  var spool = spool_after(["SUBMIT drive/guard 115x85 pla 1h 4", "VISIT +9h"])
  _ = spool.send_as(printer("prusa"), "CALL 250x210 5 3 10m pla")
  expect spool.send("PARTS drive").ends_with("printing=4 waiting=0")
}

// Orders as many pieces of one size as go on a plate in rows and columns, as parts that are
// submitted either way round.
fn check_rows(seed: u64) {
  var rng = random.new(seed), spool = spool_after(["VISIT +9h"])
  (width, depth) = (1 + rng.below(120), 1 + rng.below(120))
  (columns, rows, margin, gap) = (1 + rng.below(5), 1 + rng.below(5), rng.below(6), rng.below(4))
  for row in 0..rows {
    size = if rng.below(2) == 0 { "{width}x{depth}" } else { "{depth}x{width}" }
    spool.run(["SUBMIT arm/{row} {size} pla 1m {columns}"])
  }

  across = 2 * margin + columns * (width + gap) - gap + rng.below(width)
  along = 2 * margin + rows * (depth + gap) - gap + rng.below(depth)
  _ = spool.send_as(printer("prusa"), "CALL {across}x{along} {margin} {gap} 10m pla")
  expect spool.send("ASSEMBLIES").ends_with("printing={rows * columns} waiting=0")
}

test "an assembly whose pieces fit in rows and columns is completed on one bed" {
  check_rows(u64(each(0..500)))
}

test "a bed has at most 500 pieces" { expect plan(100h, ["arm/bead 1x1 pla 1m 1000"]).size == 500 }

// ## Single copies on an empty plate

// Returns the name, place and size of each piece that a 250x210 plate gets.
fn call_wide_printer(edit spool: Spool) -> List<Text> {
  reply = spool.send_as(printer("prusa"), "CALL 250x210 5 3 10m pla")
  reply.lines()[2..]
    .map(line => ["part", "at", "size"].map(key => "{key}={field(line, key)}").join(" "))
}

fn eight_plates() -> Spool {
  spool_after(["SUBMIT drive/plate 115x95 pla 1h 8", "VISIT +24h", "VISIT +48h", "VISIT +72h"])
}

test "eight plates that fit two by two take two beds" {
  var spool = eight_plates()
  expect call_wide_printer(edit spool).size == 4
  expect spool.list("FORECAST") == ["forecast drive expected=2027-01-10T15:00:00-05:00 left=0"]
  expect spool.send("ORDER drive/plate 3").starts_with("ERR started")
  expect spool.send("ORDER drive/plate 4").ends_with("ordered=4 good=0 printing=4 waiting=0")
}

test "a dated part's rows leave no room for an undated one" {
  var spool = eight_plates()
  spool.run(["SUBMIT hook/tip 40x40 pla 10m 1", "DUE drive +50h"])
  pieces = call_wide_printer(edit spool)
  expect pieces.size == 4 and pieces.all(piece => piece.starts_with("part=drive/plate "))
  expect spool.list("FORECAST") == [
    "forecast drive expected=2027-01-10T15:00:00-05:00 left=0 due=2027-01-10T17:00:00-05:00 on-time=yes",
    "forecast hook expected=2027-01-11T15:00:00-05:00 left=0",
  ]
}

test "a later part goes in the strip that the rows leave, and isn't printed again with them" {
  var spool = spool_after([
    "SUBMIT drive/plate 115x95 pla 1h 8",
    "SUBMIT drive/shim 100x4 pla 10m 1",
    "VISIT +24h",
  ])
  plates: List<Text> = [
    "part=drive/plate at=5,5 size=115x95",
    "part=drive/plate at=123,5 size=115x95",
    "part=drive/plate at=5,103 size=115x95",
    "part=drive/plate at=123,103 size=115x95",
  ]
  expect call_wide_printer(edit spool) == plates + ["part=drive/shim at=241,5 size=4x100"]

  spool.run(["FAILED 1 2"])
  expect spool.send("GOOD 1 rest")
    .ends_with("\nassembly drive ready=no ordered=9 good=4 printing=0 waiting=5")
  expect call_wide_printer(edit spool) == plates
}

test "a large order gets three rows of three" {
  var spool = spool_after(["SUBMIT a/b 75x60 pla 10m 20", "VISIT +24h"])
  expect call_wide_printer(edit spool).size >= 9
}

test "the ways round stay mixed where rows would give no more, for lack of room or of time" {
  var roomy = spool_after(["SUBMIT a/b 120x80 pla 10m 20", "VISIT +24h"])
  expect call_wide_printer(edit roomy) == [
    "part=a/b at=5,5 size=80x120",
    "part=a/b at=88,5 size=120x80",
    "part=a/b at=88,88 size=120x80",
  ]

  var hurried = spool_after(["SUBMIT a/b 115x95 pla 1h 8", "VISIT +200m"])
  expect call_wide_printer(edit hurried) == [
    "part=a/b at=5,5 size=95x115",
    "part=a/b at=103,5 size=115x95",
    "part=a/b at=103,103 size=115x95",
  ]
}

// Lays pieces side by side from one margin, and counts those that end inside the other.
fn count_in_line(side: Int, length: Int, plate: Plate) -> Int {
  var count = 0
  while plate.margin + count * (side + plate.gap) + side <= length - plate.margin { count += 1 }
  count
}

fn count_in_plain_rows(size: Footprint, plate: Plate) -> Int {
  count_in_line(size.width, plate.size.width, plate)
    * count_in_line(size.depth, plate.size.depth, plate)
}

// The arm can't be completed, and its hub is the first part that can go on. The base is served
// earlier but has nothing that can be printed, and the lift's pins come later.
fn spool_with_hubs(size: Footprint, copies: Int, edit rng: random.Rng) -> Spool {
  unprintable = ["9x9 tpu 2m", "9999x9 pla 2m", "9x9 pla 700h"]
  var spool = spool_after([
    "SUBMIT base/frame {unprintable[rng.below(3)]} 1",
    "SUBMIT arm/beam {unprintable[rng.below(3)]} 1",
    "SUBMIT arm/hub {size.width}x{size.depth} pla 1m {copies}",
    "SUBMIT lift/pin 2x3 pla 720h 1",
    "SUBMIT lift/cap 2x3 pla 1m 3",
  ])
  for request in ["DUE base +1h", "DUE arm +2h"] {
    if rng.below(2) == 0 { spool.run([request]) }
  }

  spool
}

// The copies and the time are each either plentiful or close to what rows would hold.
fn check_first_part(seed: u64) {
  var rng = random.new(seed)
  longest = [10, 40, 120][rng.below(3)]
  size = Footprint { width: 1 + rng.below(longest), depth: 1 + rng.below(longest) }
  plate = Plate {
    size: Footprint { width: 130 + rng.below(130), depth: 130 + rng.below(130) },
    margin: rng.below(6),
    gap: rng.below(4),
  }

  in_rows = max(count_in_plain_rows(size, plate), count_in_plain_rows(size.turned(), plate))
  limits =
    List.filled_by(2, _ => if rng.below(3) == 0 { min(in_rows, 500) - rng.below(3) } else { 1_000 })
  (copies, minutes) = (max(limits[0], 1), max(limits[1], 1))

  var spool = spool_with_hubs(size, copies, edit rng)
  spool.run(["VISIT +{10 + minutes}m"])
  setup = "{plate.size.width}x{plate.size.depth} {plate.margin} {plate.gap} 10m pla"
  _ = spool.send_as(printer("prusa"), "CALL {setup}")
  pieces = spool.state.bed_of("prusa").pieces
  hubs = pieces.filter(piece => piece.name.part == "hub").map(piece => piece.rect)
  allowed = min(min(copies, minutes), 500)
  expect pieces[0].name.part == "hub"
  expect hubs.size >= min(in_rows, allowed)

  // If putting each at its snuggest gives that many, then that's the bed.
  var snug = Layout(plate)
  while snug.placed.size < allowed and snug.place(size, :snug) is not none {}
  if snug.placed.size >= min(in_rows, allowed) { expect hubs == snug.placed }
}

test "the first part on an empty plate gets at least what plain rows would give it" {
  set_time_limit(120s)
  check_first_part(u64(each(0..2_000)))
}

// ## Due dates

fn plan_three_hours(dates: [Str]) -> List<Text> {
  plan(
    3h,
    ["drive/gear 20x20 pla 1h 4", "badge/tag 20x20 pla 30m 1", "hook/tip 20x20 pla 1h 1"],
    dates,
  )
}

test "a dated assembly's single copies go ahead of completing a later one" {
  expect plan_three_hours([]) == ["badge/tag", "hook/tip", "drive/gear"]
  expect plan_three_hours(["badge +3h"]) == ["badge/tag", "hook/tip", "drive/gear"]
  expect plan_three_hours(["drive +7h"]) == ["drive/gear", "drive/gear", "badge/tag"]
  expect plan_three_hours(["drive +6h", "hook +9h"]) == ["drive/gear", "drive/gear", "badge/tag"]
}

test "among assemblies that are due together, a whole one goes first" {
  expect plan_three_hours(["drive +6h", "hook +6h"]) == ["hook/tip", "drive/gear", "badge/tag"]
}

test "even the most distant date goes ahead of none" {
  expect plan_three_hours(["drive 9998-12-31T23:59"]) == ["drive/gear", "drive/gear", "badge/tag"]
}

test "copies that one group tried in vain don't cost the next its whole assemblies" {
  var spool = spool_after([
    "SUBMIT arm/hub 150x150 pla 1m 2",
    "SUBMIT lift/drum 150x150 pla 1h 1",
    "VISIT +9h",
  ])
  for i in 0..100 {
    spool.run(["SUBMIT {i}/beam 300x9 pla 1m 500", "DUE {i} +1h"])
  }

  expect spool.call("prusa").contains("piece 1 part=lift/drum")
}

// ## The order, against a plain planner
// Every part here is a strip as wide as the plate, and too long to be turned. Strips fit exactly
// when their depths add up to no more than the plate's, so the plain planner needs no packer, and
// can say just what NOTES.md puts on each bed.

const plate_depth = 40

data Strip {
  assembly: Text,
  name: Text,
  design: Int,
  depth: Int,
  is_pla: Bool,
  minutes: Int,
  waiting: Int,
}

// What a bed has left.
data Room { depth: Int, minutes: Int }

// Adds each of the copies that fits, and returns their names.
fn Room.fill(edit self, copies: [Strip]) -> List<Text> {
  var names = List<Text>()
  for strip in copies {
    if strip.is_pla and strip.depth <= @depth and strip.minutes <= @minutes {
      @depth -= strip.depth
      @minutes -= strip.minutes
      names.push(strip.name)
    }
  }

  names
}

// Returns each assembly's waiting copies, in the order that assemblies are favored.
fn plain_queue(strips: [Strip]) -> List<List<Strip>> {
  copies = strips.flat_map(strip => List.filled(strip.waiting, strip))
  copies
    .group_by(strip => strip.assembly)
    .values()
    .sorted_by(
      group => (
        group.sum(strip => strip.minutes),
        group.min_by(strip => strip.design)?.design else 0,
      )
    )
}

// Returns the names of a bed's pieces.
fn plain_plan(strips: [Strip], due_years: Map<Text, Int>, minutes: Int) -> List<Text> {
  var room = Room { depth: plate_depth, minutes }, names = List<Text>()
  for year in [some(2030), some(2031), some(2032), none] {
    names += plain_group(edit room, strips.filter(strip => due_years.get(strip.assembly) == year))
  }

  names
}

fn plain_group(edit room: Room, strips: [Strip]) -> List<Text> {
  var names = List<Text>(), singles = List<Strip>()
  for copies in plain_queue(strips) {
    var trial = copy room
    added = trial.fill(copies)
    if added.size == copies.size {
      room = copy trial
      names += added
    } else {
      singles += copies.sorted_by(strip => (-strip.minutes, -strip.depth, strip.name))
    }
  }

  names + room.fill(singles)
}

// Submits a part, or revises it. Its numbers come from few values, so that ties are common.
fn design_strip(
  edit spool: Spool,
  edit strips: Map<Text, Strip>,
  edit rng: random.Rng,
  design: Int,
) {
  assembly = ["arm", "base", "claw", "drum", "lift", "wheel"][rng.below(6)]
  name = "{assembly}/{rng.below(3)}"
  (depth, minutes, copies) = (1 + rng.below(12), 10 * (1 + rng.below(3)), 1 + rng.below(3))
  is_pla = rng.below(8) > 0
  words = "{name} 100x{depth} {if is_pla { "pla" } else { "tpu" }} {minutes}m"
  if strips.has(name) {
    spool.run(["REVISE {words}", "ORDER {name} {copies}"])
  } else {
    spool.run(["SUBMIT {words} {copies}"])
  }

  strips[name] = Strip { assembly, name, design, depth, is_pla, minutes, waiting: copies }
}

// Makes an assembly due at the start of one of three years, or clears its date.
fn change_date(
  edit spool: Spool,
  edit due_years: Map<Text, Int>,
  edit rng: random.Rng,
  assembly: Str,
) {
  if rng.below(4) == 0 {
    spool.run(["DUE {assembly} none"])
    due_years.swap_remove(assembly)
  } else {
    year = 2030 + rng.below(3)
    spool.run(["DUE {assembly} {year}-01-01T00:00"])
    due_years[assembly] = year
  }
}

// Plans ten beds. Each has new parts and failed pieces to choose from, in assemblies that may be
// partly good or printing.
fn compare_beds(seed: u64, has_dates: Bool) {
  var spool = Spool {}, strips = Map<Text, Strip>(), rng = random.new(seed), designs = 0, beds = 0
  var due_years = Map<Text, Int>()
  for round in 0..10 {
    for _ in 0..rng.below(7) {
      designs += 1
      design_strip(edit spool, edit strips, edit rng, designs)
    }

    for _, strip in strips {
      if has_dates and rng.below(4) == 0 {
        change_date(edit spool, edit due_years, edit rng, strip.assembly)
      }
    }

    minutes = 10 * (1 + rng.below(24))
    spool.run(["VISIT +{5 + minutes}m"])
    reply = spool.send_as(printer("printer-{round}"), "CALL 100x{plate_depth} 0 0 5m pla")
    names = reply.lines()[2..].map(line => field(line, "part"))
    expect names.sorted() == plain_plan(strips.values(), due_years, minutes).sorted()

    if not names.is_empty() { beds += 1 }
    for index, name in names {
      verdict = ["GOOD", "FAILED", ""][rng.below(3)]
      if verdict != "" { spool.run(["{verdict} {beds} {index + 1}"]) }
      if verdict != "FAILED" { strips[name].waiting -= 1 }
    }

    spool.now += 1m * (5 + minutes)
  }
}

test "each bed has just the pieces that a plain planner would choose" {
  compare_beds(u64(each(0..200)), has_dates: each(false, true))
}
