import ./helpers { club_after, field, printer, Spool, spool_after, student, v1, v2, v3 }

const in_seven_hours = "2027-01-08T22:00:00-05:00"

test "with no dates a forecast goes by name, and anyone can ask for it" {
  var spool = club_after([])
  expect spool.send_as(each(student("bo"), printer("prusa")), "FORECAST") == """
    OK 3
    forecast badge expected={v1} left=0
    forecast drive expected={v3} left=0
    forecast hook expected={v1} left=0
    """
  expect spool.call("prusa").starts_with("OK 4\nbed 1 ")
}

test "a date brings an assembly forward, and the call that was supposed changes nothing" {
  var spool = club_after(["DUE drive +7h"])
  expected = """
    OK 3
    forecast drive expected={v2} left=0 due={in_seven_hours} on-time=yes
    forecast badge expected={v1} left=0
    forecast hook expected={v3} left=0
    """
  expect spool.send("FORECAST") == expected
  expect spool.call("prusa").starts_with("OK 4\nbed 1 ")
  expect spool.send("FORECAST") == expected
}

test "a failed piece makes an assembly late, but one that's ready just at its date is on time" {
  var spool = club_after(["DUE drive +7h"])
  _ = spool.call("prusa")
  for (request, ending) in [
    ("FAILED 1 1", "due={in_seven_hours} on-time=no"),
    ("DUE drive {v3}", "due={v3} on-time=yes"),
  ] {
    spool.run([request])
    expect spool.list("FORECAST") == [
      "forecast drive expected={v3} left=0 {ending}",
      "forecast badge expected={v1} left=0",
      "forecast hook expected={v3} left=0",
    ]
  }
}

test "superseded pieces take up their printer, and don't count" {
  var spool = club_after(["DUE drive +7h"])
  _ = spool.call("prusa")
  spool.run(["REVISE drive/gear 20x20 pla 1h"])
  expect spool.list("FORECAST") == [
    "forecast drive expected={v3} left=0 due={in_seven_hours} on-time=no",
    "forecast badge expected={v1} left=0",
    "forecast hook expected=none left=1",
  ]
}

test "an assembly with a part that nobody can print is never expected" {
  var spool = club_after(["SUBMIT drive/belt 20x20 tpu 1h 2", "DUE drive +7h"])
  expect spool.list("FORECAST") == [
    "forecast drive expected=none left=2 due={in_seven_hours} on-time=no",
    "forecast badge expected={v1} left=0",
    "forecast hook expected={v3} left=0",
  ]
}

test "a ready assembly is on time even if its date has passed" {
  var spool = club_after(["DUE badge +1m"])
  _ = spool.call("prusa")
  spool.now += 10h
  spool.run(["GOOD 1 1"])
  expect spool.list("FORECAST") == [
    "forecast badge expected=now left=0 due=2027-01-08T15:01:00-05:00 on-time=yes",
    "forecast drive expected=none left=4",
    "forecast hook expected=none left=1",
  ]
}

test "a bed is unloaded at the first visit by which it has finished" {
  var spool = club_after([])
  expect spool.call("prusa").contains("finish=2027-01-08T17:40:00-05:00")
  for (request, visit) in [
    ("VISIT +2h39m", v1),
    ("CANCEL {v1}", v2),
    ("VISIT +2h40m", "2027-01-08T17:40:00-05:00"),
  ] {
    spool.run([request])
    expect spool.list("FORECAST")[0] == "forecast badge expected={visit} left=0"
  }
}

const next_day = "2027-01-09T15:00:00-05:00"

// The arm's bed is given out this long after 15:00:00. Then a visit is planned, and a hook ordered.
fn arm_and_hook(delay: Duration, visit: Str) -> Spool {
  var spool = spool_after(["SUBMIT arm/beam 210x40 pla 1h 1", "VISIT +24h"])
  spool.now += delay
  expect spool.call("prusa").contains("finish=2027-01-08T16:10:00-05:00")
  spool.run(["VISIT {visit}", "DUE arm +2h", "SUBMIT hook/tip 20x20 pla 1h 1"])
  spool
}

test "a visit at a bed's stated finish unloads it, even if the call came partway through a second" {
  var spool = arm_and_hook(each(0s, 1us, 500ms, 1s - 1us), "2027-01-08T16:10:00-05:00")
  expect spool.list("FORECAST") == [
    "forecast arm expected=2027-01-08T16:10:00-05:00 left=0 due=2027-01-08T17:00:00-05:00 on-time=yes",
    "forecast hook expected={next_day} left=0",
  ]
  expect spool.send("STUCK") == "OK 0"
}

test "a visit one second before a bed's stated finish is too early" {
  var spool = arm_and_hook(each(0s, 1us, 500ms, 1s - 1us), "2027-01-08T16:09:59-05:00")
  expect spool.list("FORECAST") == [
    "forecast arm expected={next_day} left=0 due=2027-01-08T17:00:00-05:00 on-time=no",
    "forecast hook expected=none left=1",
  ]
  expect spool.list("STUCK") == [
    "part hook/tip design=2 size=20x20 material=pla time=60m ordered=1 good=0 printing=0 waiting=1 reason=no-time",
  ]
}

test "a printer that can no longer log in is neither unloaded nor given a bed" {
  var spool = club_after([])
  expect spool.call("ender").starts_with("OK 4\nbed 1 ")
  spool.printer_names = ["prusa"]
  expect spool.list("FORECAST")
    == ["badge", "drive", "hook"].map(name => "forecast {name} expected=none left=1")

  spool.printer_names = ["voron"]  // It has never called.
  expect spool.list("FORECAST")[1] == "forecast drive expected=none left=4"
}

test "the first call has all of its gap, and later ones have a second less" {
  var spool = club_after(["RETIRE badge", "RETIRE hook", "REVISE drive/gear 20x20 pla 2h50m"])
  expect spool.list("FORECAST") == ["forecast drive expected=none left=3"]
}

test "a second visit at the same moment, or a second later, changes nothing" {
  var spool = club_after([])
  before = spool.send("FORECAST")
  expect spool.send_as(student("bo"), "VISIT 2027-01-08T18:00:0{each(0, 1)}").starts_with("OK")
  expect spool.send("FORECAST") == before
}

test "printers call in order of name, whichever called first" {
  var spool = spool_after(["SUBMIT arm/beam 200x9 pla 2h 1", "SUBMIT lift/pin 5x5 pla 1h 1"])
  (small, beam) = each((printer("ender"), "{v1} left=0"), (printer("voron"), "none left=1"))
  _ = spool.call("prusa")
  _ = spool.send_as(small, "CALL 100x100 5 3 10m pla")
  spool.run(["VISIT +3h"])
  expect spool.list("FORECAST")[0] == "forecast arm expected={beam}"
}

test "a large printer can take the part that a small one could have printed, and cost a visit" {
  var spool = spool_after([
    "SUBMIT arm/base 300x300 pla 2h 1",
    "SUBMIT arm/claw 40x40 pla 150m 1",
    "VISIT +3h",
    "VISIT +27h",
  ])
  bed = spool.send_as(printer("ender"), "CALL 350x350 5 3 10m pla")
  expect bed.starts_with("OK 2\nbed 1 ") and field(bed, "part") == "arm/claw"
  expect field(spool.call("prusa"), "reason") == "nothing-fits"
  expect spool.list("FORECAST") == ["forecast arm expected=2027-01-09T18:00:00-05:00 left=0"]
}

test "an empty spool has an empty forecast" {
  var spool = spool_after(["VISIT +1h"])
  expect spool.send("FORECAST") == "OK 0"
}

test "only a forecast that's larger than a season has a time limit" {
  var spool = spool_after([])
  spool.printer_names.push("bambu")
  for name in ["prusa", "ender", "voron", "sold"] { _ = spool.call(name) }
  for i in 0..500 { spool.run(["SUBMIT {i}/pin 5x5 pla 5m 4"]) }
  for hours in 1..=200 {
    for name in ["ann", "bo"] {
      expect spool.send_as(student(name), "VISIT +{hours}h").starts_with("OK")
    }
  }

  expect time_limit(spool.state, spool.printer_names, spool.now) == forever
  match each(0..4) {
    0 => spool.run(["ORDER 0/pin 3", "SUBMIT 0/cap 5x5 pla 5m 1"])
    1 => spool.run(["ORDER 0/pin 5"])
    2 => spool.run(["VISIT +201h"])
    else => _ = spool.call("bambu")
  }

  expect time_limit(spool.state, spool.printer_names, spool.now) == 4s
}
