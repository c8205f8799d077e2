import ./helpers { spool_after, student }

// ## Visits

test "a visit is given in local time, with an offset, or from now" {
  var spool = spool_after(["VISIT 2027-01-09t08:00", "VISIT 2027-01-08T23:00:00.5Z"])
  expect spool.send("VISIT +1h30m") == "OK 1\nvisit 2027-01-08T16:30:00-05:00 student=ann"
  expect spool.send("VISITS") == """
    OK 3
    visit 2027-01-08T16:30:00-05:00 student=ann
    visit 2027-01-08T18:00:00-05:00 student=ann
    visit 2027-01-09T08:00:00-05:00 student=ann
    """

  spool.now += 3h
  expect spool.send("VISITS") == "OK 1\nvisit 2027-01-09T08:00:00-05:00 student=ann"
}

test "a visit has to be at one definite time in the future" {
  var spool = spool_after([])
  for time in ["+0m", "2027-01-08T15:00", "0000-01-01T00:00+23:00"] {
    expect spool.send("VISIT {time}").starts_with("ERR past")
  }

  for time in [
    "soon",
    "+5",
    "2027-01-09",
    "2027-02-30T10:00",
    "2027-03-14T02:30",
    "2027-11-07T01:30",
    "9999-12-31T23:59",
  ] {
    expect spool.send("VISIT {time}").starts_with("ERR bad")
  }

  spool.run(["VISIT 2027-11-07T01:30-04:00", "VISIT 9998-12-31T23:59"])
}

test "a student can cancel only their own visit" {
  var spool = spool_after(["VISIT +1h", "VISIT +1h"])
  expect spool.send_as(student("bo"), "CANCEL 2027-01-08T16:00").starts_with("ERR missing")
  expect spool.send_as(student("bo"), "VISIT 2027-01-08T16:00").starts_with("OK")
  expect spool.send("CANCEL 2027-01-08T16:00:00-05:00") == "OK 0"
  expect spool.send("VISITS") == "OK 1\nvisit 2027-01-08T16:00:00-05:00 student=bo"
}

test "visits that have passed don't count toward the quota" {
  var spool = spool_after([])
  for minutes in 1..=state.max_visits { spool.run(["VISIT +{minutes}m"]) }
  expect spool.send("VISIT +700h").starts_with("ERR full")
  spool.run(["VISIT +5m"])  // This one is already planned.

  spool.now += 1m
  spool.run(["VISIT +700h"])
}
