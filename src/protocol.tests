test "a time is in hours, minutes or both" {
  for (word, minutes) in [("0m", 0), ("45m", 45), ("2h", 120), ("1h30m", 90), ("720h", 43_200)] {
    expect parse_minutes(word) == minutes
  }

  for word in ["", "45", "m", "h", "h5m", "1h30", "1.5h", "-5m", "720h1m", "9223372036854775807h"] {
    expect parse_minutes(word) fails :bad(_)
  }
}

test "a size is two whole numbers of millimeters" {
  expect parse_footprint("1x10000") == Footprint { width: 1, depth: 10_000 }
  for word in ["40", "40x", "x40", "0x5", "5x10001", "4.5x3", "1x2x3", "-1x2"] {
    expect parse_footprint(word) fails :bad(_)
  }
}

test "a malformed request is told what was expected" {
  expect parse("PRINT it") fails :unknown
  expect parse("submit arm/claw") fails :usage(
    "SUBMIT assembly/part WIDTHxDEPTH material time copies"
  )
  for arguments in [
    "claw 4x3 pla 5m 1",
    "arm/ 4x3 pla 5m 1",
    "arm/claw/tip 4x3 pla 5m 1",
    "arm/claw 4x3 plä 5m 1",
    "arm/claw 4x3 pla 0m 1",
    "arm/claw 4x3 pla 5m 0",
    "arm/claw 4x3 pla 5m 1001",
  ] {
    expect parse("SUBMIT {arguments}") fails :bad(_)
  }
}
