import ./helpers { spool_after }

test "parts are listed by assembly, even if one assembly's name begins with another's" {
  var spool = spool_after([
    "SUBMIT arm/pin 5x5 pla 5m 4",
    "SUBMIT arm2/base 90x90 petg 2h 1",
    "SUBMIT arm/claw 40x30 pla 45m 2",
  ])
  expect spool.send("PARTS arm") == """
    OK 2
    part arm/claw design=3 size=40x30 material=pla time=45m ordered=2 good=0 printing=0 waiting=2
    part arm/pin design=1 size=5x5 material=pla time=5m ordered=4 good=0 printing=0 waiting=4
    """
  expect spool.send("ASSEMBLIES") == """
    OK 2
    assembly arm ready=no ordered=6 good=0 printing=0 waiting=6
    assembly arm2 ready=no ordered=1 good=0 printing=0 waiting=1
    """
  expect spool.send("READY") == "OK 0"
  expect spool.send("PARTS ar").starts_with("ERR missing")
}

test "HELP gives each command's form" {
  var spool = spool_after([])
  expect spool.send("help").lines().has("PARTS assembly")
}
