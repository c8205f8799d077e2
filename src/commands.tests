import ./helpers { field, printer, Spool, spool_after, student }

// ## Visits

test "a student can cancel only their own visit" {
  var spool = spool_after(["VISIT +1h", "VISIT +1h"])
  expect spool.send_as(student("bo"), "CANCEL 2027-01-08T16:00").starts_with("ERR missing")
  expect spool.send_as(student("bo"), "VISIT 2027-01-08T16:00").starts_with("OK")
  expect spool.send("CANCEL 2027-01-08T16:00:00-05:00") == "OK 0"
  expect spool.send("VISITS") == "OK 1\nvisit 2027-01-08T16:00:00-05:00 student=bo"
}

test "visits that have passed don't count toward the quota" {
  var spool = spool_after([])
  for minutes in 1..=state.max_visits { spool.run(["VISIT +{minutes}m"]) }
  expect spool.send("VISIT +700h").starts_with("ERR full")
  spool.run(["VISIT +5m"])  // This one is already planned.

  spool.now += 1m
  spool.run(["VISIT +700h"])
}

// ## Calling in

test "a printer is given a bed for the next visit, and can ask for it again" {
  var spool = spool_after([
    "SUBMIT arm/beam 210x40 PLA 1h 1",
    "SUBMIT arm/claw 30x167 pla 45m 3",
    "VISIT +24h",
    "VISIT +3h",
  ])
  bed = """
    OK 4
    bed 1 printer=prusa material=pla start=2027-01-08T15:00:00-05:00 finish=2027-01-08T17:40:00-05:00 unload=2027-01-08T18:00:00-05:00
    piece 1 part=arm/beam design=1 at=5,5 size=210x40 turned=no state=printing
    piece 2 part=arm/claw design=2 at=5,48 size=30x167 turned=no state=printing
    piece 3 part=arm/claw design=2 at=38,48 size=30x167 turned=no state=printing
    """
  expect spool.call("prusa", "Pla") == bed
  expect spool.call("prusa") == "OK 1\nidle prusa reason=not-unloaded bed=1"
  expect spool.send_as(printer("prusa"), "BED prusa") == bed
  expect spool.send("ASSEMBLIES")
    == "OK 1\nassembly arm ready=no ordered=4 good=0 printing=3 waiting=1"

  expect spool.send_as(printer("ender"), "CALL 180x40 5 3 0m pla")
    .ends_with("\npiece 1 part=arm/claw design=2 at=5,5 size=167x30 turned=yes state=printing")
}

test "a bed stays as it was given out, after its visit is canceled and its printer changes" {
  var spool = spool_after(["SUBMIT arm/claw 40x30 pla 45m 2", "VISIT +3h"])
  bed = spool.call("prusa")
  expect bed.starts_with("OK 3\nbed 1 printer=prusa material=pla ")

  spool.run(["CANCEL {field(bed, "unload")}"])
  expect spool.send_as(printer("prusa"), "CALL 180x180 2 1 5m tpu")
    == "OK 1\nidle prusa reason=not-unloaded bed=1"
  expect spool.send("BED prusa") == bed
  expect spool.list("PRINTERS")
    == ["printer prusa size=180x180 margin=2 gap=1 warm-up=5m material=tpu bed=1"]
  expect spool.list("FORECAST") == ["forecast arm expected=none left=2"]
}

test "a call that comes partway through a second has only the rest of it" {
  var spool = spool_after(["SUBMIT arm/beam 210x40 pla 1h 1", "VISIT +70m"])
  spool.now += 1us
  expect spool.call("prusa").contains("reason=nothing-fits")
}

test "a printer is told why it has to stay idle" {
  var spool = spool_after(["SUBMIT arm/claw 40x30 pla 2h 1"])
  expect spool.call("prusa") == "OK 1\nidle prusa reason=no-visit"

  spool.run(["VISIT +1h", "VISIT +9h"])
  expect spool.call("prusa")
    == "OK 1\nidle prusa reason=nothing-fits visit=2027-01-08T16:00:00-05:00"
  expect spool.send("BED prusa").starts_with("ERR missing")

  spool.now += 1h
  expect spool.call("prusa").contains("unload=2027-01-09T00:00:00-05:00")
}

test "a student can't call in as a printer" {
  var spool = spool_after([])
  expect spool.send("CALL 220x220 5 3 10m pla") == "ERR forbidden only a printer may do that"
}

// ## Unloading

// Bed 1, on the Prusa, has a beam and then two claws.
fn spool_with_arm_printing() -> Spool {
  var spool = spool_after([
    "SUBMIT arm/beam 210x40 pla 1h 1",
    "SUBMIT arm/claw 30x167 pla 45m 2",
    "VISIT +3h",
  ])
  expect spool.call("prusa").starts_with("OK 4\nbed 1")
  spool
}

test "only the failed piece is printed again, and it goes ahead of new work" {
  var spool = spool_with_arm_printing()
  spool.now += 3h
  expect spool.send("FAILED 1 3") == """
    OK 2
    piece 3 part=arm/claw design=2 at=38,48 size=30x167 turned=no state=failed
    assembly arm ready=no ordered=3 good=0 printing=2 waiting=1
    """
  expect spool.call("prusa") == "OK 1\nidle prusa reason=not-unloaded bed=1"

  spool.run(["GOOD 1 rest", "SUBMIT lift/pin 5x5 pla 10m 9", "VISIT +1h"])
  expect spool.send("READY") == "OK 0"
  expect spool.call("prusa").lines()[2..]
    == ["piece 1 part=arm/claw design=2 at=5,5 size=30x167 turned=no state=printing"]

  ready = "assembly arm ready=yes ordered=3 good=3 printing=0 waiting=0"
  expect spool.send("GOOD 2 1").ends_with(ready)
  expect spool.send("READY") == "OK 1\n{ready}"
}

test "a verdict that's repeated counts once, and one that's contradicted is refused whole" {
  var spool = spool_with_arm_printing()
  spool.run(["FAILED 1 2 2", "FAILED 1 2"])
  expect spool.send("GOOD 1 1 2") == "ERR settled piece 2 is already marked failed"
  expect spool.send("ASSEMBLIES").ends_with("good=0 printing=2 waiting=1")

  spool.run(["GOOD 1 rest", "GOOD 1 1 3"])
  expect spool.send("FAILED 1 rest") == "OK 0"
  expect spool.send("ASSEMBLIES").ends_with("good=2 printing=0 waiting=1")
}

test "a late verdict doesn't land on the printer's next bed" {
  var spool = spool_with_arm_printing()
  spool.run(["FAILED 1 rest"])
  expect spool.call("prusa").starts_with("OK 4\nbed 2")
  expect spool.send("FAILED 1 rest") == "ERR missing there's no such bed"
}

test "a verdict has to come from a student, and name real pieces" {
  var spool = spool_with_arm_printing()
  expect spool.send_as(printer("prusa"), "GOOD 1 rest").starts_with("ERR forbidden")
  expect spool.send("GOOD 1 {each(0, 4)}") == "ERR missing there's no such piece"
  expect spool.send("GOOD 1").starts_with("ERR usage")
  expect spool.send("GOOD 1 2 rest").starts_with("ERR bad")
}

// ## Changing an order

test "a revision makes a ready assembly wait for that part alone" {
  var spool = spool_with_arm_printing()
  spool.run(["GOOD 1 rest"])
  expect spool.send("READY").starts_with("OK 1")

  expect spool.send("REVISE arm/claw 32x160 petg 50m") == """
    OK 1
    part arm/claw design=3 size=32x160 material=petg time=50m ordered=2 good=0 printing=0 waiting=2
    """
  expect spool.send("ASSEMBLIES")
    == "OK 1\nassembly arm ready=no ordered=3 good=1 printing=0 waiting=2"
  expect spool.send("REVISE arm/tail 32x160 petg 50m") == "ERR missing there's no such part"
}

test "a piece that's superseded while it prints neither counts nor is queued again" {
  var spool = spool_with_arm_printing()
  spool.run(["REVISE arm/claw 30x167 pla 45m"])  // Only the inside has changed.
  expect spool.call("ender").starts_with("OK 3\nbed 2")
  expect spool.send("BED prusa").count("superseded=yes") == 2

  spool.run(["GOOD 1 1", "FAILED 1 2"])
  expect spool.send("GOOD 1 3") == """
    OK 2
    piece 3 part=arm/claw design=2 at=38,48 size=30x167 turned=no state=good superseded=yes
    assembly arm ready=no ordered=3 good=1 printing=2 waiting=0
    """
  expect spool.send("GOOD 2 rest").ends_with("ready=yes ordered=3 good=3 printing=0 waiting=0")
}

test "an order can't drop below the copies that are good or printing" {
  var spool = spool_with_arm_printing()
  spool.run(["GOOD 1 2"])
  expect spool.send("ORDER arm/claw 5").ends_with("ordered=5 good=1 printing=1 waiting=3")
  expect spool.send("ORDER arm/claw 1") == "ERR started good and printing copies already come to 2"
  expect spool.send("ORDER arm/claw 2").ends_with("ordered=2 good=1 printing=1 waiting=0")
}

test "a good copy that breaks is queued again, and its old verdict doesn't bring it back" {
  var spool = spool_with_arm_printing()
  spool.run(["GOOD 1 rest"])
  expect spool.send("SCRAP arm/claw 3") == "ERR fewer good copies only come to 2"
  expect spool.send("SCRAP arm/claw 1").ends_with("ordered=2 good=1 printing=0 waiting=1")
  spool.run(["GOOD 1 1 2 3"])
  expect spool.send("READY") == "OK 0"
}

test "SCRAP and REVISE act each time that they're sent" {
  var spool = spool_after(["SUBMIT arm/claw 40x30 pla 45m 2", "VISIT +3h"])
  _ = spool.call("prusa")
  spool.run(["GOOD 1 rest", "SCRAP arm/claw 1"])
  expect spool.send("SCRAP arm/claw 1").ends_with("ordered=2 good=0 printing=0 waiting=2")
  expect spool.send("SCRAP arm/claw 1") == "ERR fewer good copies only come to 0"
  for design in ["2", "3"] {
    expect field(spool.send("REVISE arm/claw 40x30 pla 45m"), "design") == design
  }
}

test "the pieces of a removed part don't count toward a new one of the same name" {
  var spool = spool_with_arm_printing()
  spool.run([each("REMOVE arm/claw", "RETIRE arm"), "SUBMIT arm/claw 30x167 pla 45m 2"])
  expect spool.send("GOOD 1 2 3").count("superseded=yes") == 2
  expect spool.send("PARTS arm").ends_with("ordered=2 good=0 printing=0 waiting=2")
}

test "a retired assembly is gone, but its bed still has to be unloaded" {
  var spool = spool_with_arm_printing()
  spool.run(["SUBMIT arm2/pin 5x5 pla 5m 1", "RETIRE arm"])
  for request in ["PARTS arm", "RETIRE arm", "REMOVE arm/claw", "ORDER arm/claw 1"] {
    expect spool.send(request).starts_with("ERR missing")
  }

  expect spool.call("prusa") == "OK 1\nidle prusa reason=not-unloaded bed=1"
  expect spool.send("GOOD 1 rest").count("superseded=yes") == 3
  expect spool.call("prusa").contains("part=arm2/pin")
}

// ## Due dates

test "a date ends its assembly's line, until it's replaced or cleared" {
  var spool = spool_after(["SUBMIT drive/gear 20x20 pla 1h 4"])
  undated = "OK 1\nassembly drive ready=no ordered=4 good=0 printing=0 waiting=4"
  for (when, ending) in [
    ("none", ""),
    ("+7h", " due=2027-01-08T22:00:00-05:00"),
    ("2027-07-01T13:00Z", " due=2027-07-01T09:00:00-04:00"),
    ("NONE", ""),
  ] {
    expect spool.send("DUE drive {when}") == undated + ending
    expect spool.send("ASSEMBLIES") == undated + ending
  }
}

test "a date has to come from a student, be for a real assembly and be in the future" {
  var spool = spool_after(["SUBMIT drive/gear 20x20 pla 1h 4"])
  for request in ["DUE wing +1h", "DUE wing none", "DUE wing 2020-01-01T09:00", "DUE driv +1h"] {
    expect spool.send(request) == "ERR missing there's no such assembly"
  }

  for when in ["2020-01-01T09:00", "+0m", "2027-01-08T15:00:00.5"] {
    expect spool.send("DUE drive {when}") == "ERR past a due date has to be in the future"
  }

  for when in ["soon", "2027-01-09", "2027-01-09T15:30-17:00", "9999-12-31T23:59"] {
    expect spool.send("DUE drive {when}").starts_with("ERR bad")
  }

  expect spool.send("DUE drive") == "ERR usage DUE assembly when|none"
  expect spool.send_as(printer("prusa"), "DUE drive +1h").starts_with("ERR forbidden")
}

test "a date stays after it passes, after its assembly is ready, and through a revision" {
  var spool = spool_with_arm_printing()
  spool.run(["DUE arm +1h"])
  spool.now += 3h
  ready = "assembly arm ready=yes ordered=3 good=3 printing=0 waiting=0"
  ending = " due=2027-01-08T16:00:00-05:00"
  expect spool.send("GOOD 1 rest").ends_with(ready + ending)
  expect spool.list("READY") == [ready + ending]

  spool.run(["REVISE arm/claw 30x167 pla 45m"])
  expect spool.send("ASSEMBLIES").ends_with(ending)
}

test "a date goes with its assembly's last part, and doesn't come back" {
  var spool = spool_with_arm_printing()
  spool.run(["SUBMIT arm2/pin 5x5 pla 5m 1", "DUE arm +1h", "DUE arm2 +1h", "REMOVE arm/beam"])
  expect spool.list("ASSEMBLIES").map(line => line.contains("due=")) == [true, true]

  spool.run([each("REMOVE arm/claw", "RETIRE arm"), "SUBMIT arm/claw 30x167 pla 45m 2"])
  expect spool.list("ASSEMBLIES").map(line => line.contains("due=")) == [false, true]
}

// ## Odd input

test "a request with any one word replaced gets a well-formed reply" (word: Text, position: u8) {
  (caller, request) = each(
    (student("ann"), "SUBMIT arm/pin 5x5 pla 1h5m 2"),
    (student("ann"), "ORDER arm/claw 3"),
    (student("ann"), "MOVE arm/claw lift/hook"),
    (student("ann"), "VISIT 2027-01-09T08:00"),
    (student("ann"), "DUE arm 2027-01-09T08:00"),
    (student("ann"), "FAILED 1 2"),
    (printer("ender"), "CALL 220x220 5 3 10m pla"),
  )
  var spool = spool_with_arm_printing(), words = request.words().map(original => "{original}")
  words[position % words.size] = word

  reply = spool.send_as(caller, words.join(" "))
  lines = reply.lines()
  expect lines[0] == "OK {lines.size - 1}" or (reply.starts_with("ERR ") and lines.size == 1)
}
