import ./helpers { field, Spool, spool_after, subject }

test "parts are listed by assembly, even if one assembly's name begins with another's" {
  var spool = spool_after([
    "SUBMIT arm/pin 5x5 pla 5m 4",
    "SUBMIT arm2/base 90x90 petg 2h 1",
    "SUBMIT arm/claw 40x30 pla 45m 2",
  ])
  expect spool.send("PARTS arm") == """
    OK 2
    part arm/claw design=3 size=40x30 material=pla time=45m ordered=2 good=0 printing=0 waiting=2
    part arm/pin design=1 size=5x5 material=pla time=5m ordered=4 good=0 printing=0 waiting=4
    """
  expect spool.send("ASSEMBLIES") == """
    OK 2
    assembly arm ready=no ordered=6 good=0 printing=0 waiting=6
    assembly arm2 ready=no ordered=1 good=0 printing=0 waiting=1
    """
  expect spool.send("READY") == "OK 0"
  expect spool.send("PARTS ar").starts_with("ERR missing")
}

test "HELP gives each command's form" {
  var spool = spool_after([])
  expect spool.send("help")
    .lines()
    .has(each("PARTS assembly", "DUE assembly when|none", "FORECAST"))
}

test "printers are listed as they last called in, with any bed that's still on them" {
  var spool = spool_after(["SUBMIT arm/pin 5x5 pla 5m 1", "VISIT +1h"])
  for (name, material) in [("prusa", "pla"), ("ender", "pla"), ("ender", "tpu")] {
    _ = spool.call(name, material)
  }

  expect spool.send("PRINTERS") == """
    OK 2
    printer ender size=220x220 margin=5 gap=3 warm-up=10m material=tpu
    printer prusa size=220x220 margin=5 gap=3 warm-up=10m material=pla bed=1
    """
  spool.run(["GOOD 1 rest"])
  expect spool.send("PRINTERS").ends_with("material=pla")
}

// Returns each stuck part's name and reason.
fn stuck(edit spool: Spool) -> List<Text> {
  spool.list("STUCK").map(line => "{subject(line)} reason={field(line, "reason")}")
}

test "STUCK says what stands in each part's way, until it's dealt with" {
  var spool = spool_after(["SUBMIT arm/beam 211x9 pla 5m 1"])
  expect stuck(edit spool) == ["arm/beam reason=no-printer"]

  _ = spool.call("prusa")
  spool.run([
    "SUBMIT arm/hub 210x210 pla 7h49m 1",
    "SUBMIT arm/tire 9x9 tpu 5m 1",
    "SUBMIT arm/tower 9x9 pla 7h50m 1",
    "VISIT +1h",
    "VISIT +9h",
  ])
  expect stuck(edit spool)
    == ["arm/beam reason=too-big", "arm/tire reason=not-loaded", "arm/tower reason=no-time"]

  spool.run(["CANCEL +1h", "REVISE arm/beam 210x9 pla 5m"])
  _ = spool.call("ender", "tpu")
  expect stuck(edit spool).is_empty()
}

test "STUCK doesn't count time in which a printer is taken up by another bed" {
  var spool = spool_after([
    "SUBMIT arm/tower 50x50 pla 15h 1",
    "SUBMIT lift/pin 5x5 pla 2h 1",
    "VISIT +16h",
    "VISIT +18h",
  ])
  expect spool.call("prusa").starts_with("OK 2\nbed 1")  // The pin takes the only long gap.
  expect stuck(edit spool) == ["arm/tower reason=no-time"]

  spool.run(["FAILED 1 rest"])
  expect stuck(edit spool).is_empty()
}

test "STUCK lists a part that would need every last instant between two visits" {
  var spool = spool_after(["SUBMIT arm/tower 50x50 pla 23h50m 1", "VISIT +1h", "VISIT +25h"])
  _ = spool.call("prusa")
  listed = stuck(edit spool)

  spool.now += 1h + each(-1ms, 1ms)
  expect spool.call("prusa").contains("reason=nothing-fits")
  expect listed == ["arm/tower reason=no-time"]
}
