import ./helpers { club_after, printer, Spool, spool_after, v1, v2, v3 }

// The drive's hub was submitted under a misspelled assembly.
fn club_with_typo(requests: [Str]) -> Spool { club_after(requests, quick_part: "drvie/hub") }

test "a part joins another assembly, and the one that it emptied is gone" {
  var spool = club_with_typo([])
  expect spool.send("MOVE drvie/hub drive/hub") == """
    OK 1
    part drive/hub design=2 size=20x20 material=pla time=30m ordered=1 good=0 printing=0 waiting=1
    """
  expect spool.list("ASSEMBLIES") == [
    "assembly drive ready=no ordered=5 good=0 printing=0 waiting=5",
    "assembly hook ready=no ordered=1 good=0 printing=0 waiting=1",
  ]
  expect spool.send("PARTS drvie").starts_with("ERR missing")
}

test "a part takes its good copies along, and its old name starts afresh" {
  var spool = club_with_typo([])
  expect spool.call("prusa").starts_with("OK 4\nbed 1 ")
  spool.run(["GOOD 1 rest", "MOVE drvie/hub drive/hub"])
  hook = "assembly hook ready=yes ordered=1 good=1 printing=0 waiting=0"
  expect spool.list("ASSEMBLIES")
    == ["assembly drive ready=no ordered=5 good=2 printing=0 waiting=3", hook]
  expect spool.list("READY") == [hook]

  spool.run(["MOVE drive/gear spares/cog"])
  expect spool.list("READY")
    == ["assembly drive ready=yes ordered=1 good=1 printing=0 waiting=0", hook]
  expect spool.list("ASSEMBLIES")[2]
    == "assembly spares ready=no ordered=4 good=1 printing=0 waiting=3"
  expect spool.list("SUBMIT drive/gear 20x20 pla 1h 2") == [
    "part drive/gear design=4 size=20x20 material=pla time=60m ordered=2 good=0 printing=0 waiting=2",
  ]
}

test "a move that's refused changes nothing" {
  var spool = club_with_typo([])
  before = spool.send("ASSEMBLIES")
  for (request, refusal) in [
    ("MOVE wing/rib drive/gear", "ERR missing"),
    ("MOVE wing/rib wing/rib", "ERR missing"),
    ("MOVE hook/tip drive/gear", "ERR exists"),
    ("MOVE hook/tip HOOK/TIP", "ERR exists"),
    ("MOVE hook/tip drive", "ERR bad"),
    ("MOVE hook/tip", "ERR usage"),
  ] {
    expect spool.send(request).starts_with(refusal)
  }

  expect spool.send_as(printer("prusa"), "MOVE hook/tip hook/point").starts_with("ERR forbidden")
  expect spool.send("ASSEMBLIES") == before
}

test "HELP lists MOVE" {
  var spool = spool_after([])
  expect spool.list("HELP").has("MOVE assembly/part assembly/part")
}

// ## Dates

test "a date outlasts a renaming, but goes when its last part moves away" {
  var spool = club_with_typo(["DUE hook {v2}"])
  others = spool.list("ASSEMBLIES")[..2]
  counts = "ready=no ordered=1 good=0 printing=0 waiting=1"
  for (request, line) in [
    ("MOVE hook/tip hook/point", "assembly hook {counts} due={v2}"),
    ("MOVE hook/point claw/point", "assembly claw {counts}"),
    ("MOVE claw/point hook/tip", "assembly hook {counts}"),
  ] {
    spool.run([request])
    expect spool.list("ASSEMBLIES") == (others + [line]).sorted()
  }
}

test "a part is served by the date of the assembly that it joins" {
  var spool = club_with_typo(["DUE drive {v2}"])
  expect spool.list("FORECAST")[0] == "forecast drive expected={v2} left=0 due={v2} on-time=yes"
  spool.run(["MOVE hook/tip drive/tip"])
  expect spool.list("FORECAST") == [
    "forecast drive expected={v3} left=0 due={v2} on-time=no",
    "forecast drvie expected={v1} left=0",
  ]
}

// ## Pieces on beds

// Bed 1, on the Prusa, has the hub, the tip and a gear. Bed 2, on the Ender, has two more gears.
fn club_with_gears_printing() -> Spool {
  var spool = club_with_typo([])
  expect spool.call("prusa").contains("piece 3 part=drive/gear ")
  expect spool.call("ender").count("part=drive/gear ") == 2
  spool
}

test "a part's pieces take its new name on every bed, whatever their verdicts" {
  var spool = club_with_gears_printing()
  spool.run([each("GOOD 2 1", "FAILED 2 rest")])
  query = "BED {each("prusa", "ender")}"
  before = spool.send(query)
  spool.run(["MOVE drive/gear spares/cog"])
  expect spool.send(query) == before.replace("drive/gear", "spares/cog")
}

test "verdicts count for the part that moved, and not for one that took its old name" {
  var spool = club_with_gears_printing()
  spool.run(["MOVE drive/gear spares/cog", "SUBMIT drive/gear 20x20 pla 1h 2", "FAILED 2 1"])
  expect spool.list("GOOD 1 3")[1..]
    == ["assembly spares ready=no ordered=4 good=1 printing=1 waiting=2"]
  expect spool.send("PARTS drive").ends_with("ordered=2 good=0 printing=0 waiting=2")
}

test "a superseded piece keeps its name, and doesn't count for a part that moves there or away" {
  var spool = club_with_gears_printing()
  spool.run(
    if each(true, false) {
      ["REVISE drive/gear 20x20 pla 1h", "MOVE drive/gear spares/cog"]
    } else {
      ["REMOVE drive/gear", "MOVE hook/tip drive/gear"]
    }
  )
  before = spool.send("ASSEMBLIES")
  reply = spool.send("GOOD 2 rest")
  expect reply.count("part=drive/gear ") == 2 and reply.count("superseded=yes") == 2
  expect spool.send("ASSEMBLIES") == before
}
