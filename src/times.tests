// How a time in a request is read.
import ./helpers { Spool, spool_after, subject }

// Returns the time of day after this many half hours.
fn half_hour(count: Int) -> Text { "{(count / 2).zero_pad(2)}:{(count % 2 * 30).zero_pad(2)}" }

// ## In New York

test "a visit is given in local time, with an offset, or from now" {
  var spool = spool_after(["VISIT 2027-01-09t08:00", "VISIT 2027-01-08T23:00:00.5Z"])
  expect spool.send("VISIT +1h30m") == "OK 1\nvisit 2027-01-08T16:30:00-05:00 student=ann"
  expect spool.send("VISITS") == """
    OK 3
    visit 2027-01-08T16:30:00-05:00 student=ann
    visit 2027-01-08T18:00:00-05:00 student=ann
    visit 2027-01-09T08:00:00-05:00 student=ann
    """

  spool.now += 3h
  expect spool.send("VISITS") == "OK 1\nvisit 2027-01-09T08:00:00-05:00 student=ann"
}

test "a visit has to be at one definite time in the future" {
  var spool = spool_after([])
  for time in ["+0m", "2027-01-08T15:00", "0000-01-01T00:00+23:00"] {
    expect spool.send("VISIT {time}").starts_with("ERR past")
  }

  for time in [
    "soon",
    "+5",
    "2027-01-09",
    "2027-02-30T10:00",
    "2027-03-14T02:30",
    "2027-11-07T01:30",
    "9999-12-31T23:59",
  ] {
    expect spool.send("VISIT {time}").starts_with("ERR bad")
  }

  spool.run(["VISIT 2027-11-07T01:30-04:00", "VISIT 9998-12-31T23:59"])
}

test "a meeting from 15:30 to 17:00 isn't saved as a visit in the middle of the night" {
  var spool = spool_after([])
  reply = spool.send("VISIT 2027-01-09T15:30-17:00")
  expect spool.send("VISITS") == "OK 0"
  expect reply.starts_with("ERR bad")
}

test "no range within a day plans a visit at any time but its start" {
  start = each(0..48)
  end = each(start + 1..=48)
  var spool = spool_after([])
  _ = spool.send("VISIT 2027-01-09T{half_hour(start)}-{half_hour(end)}")
  for line in spool.list("VISITS") {
    expect line.starts_with("visit 2027-01-09T{half_hour(start)}")
  }
}

test "a visit's time can always be sent back as it's listed" {
  var spool = spool_after([])
  day = each("2027-01-10", "2027-03-14", "2027-07-01", "2027-11-07")
  spool.run(["VISIT {day}T{half_hour(each(0..48))}Z"])
  listed = spool.list("VISITS")[0]
  expect spool.send("CANCEL {subject(listed)}") == "OK 0"
}

test "a visit can be given in another zone's time, unless its offset has a minus sign" {
  var spool = spool_after([])
  expect spool.send("VISIT 2027-01-09T{each("12:30-08:00", "20:30-00:00")}").starts_with("ERR bad")
  expect spool.send("VISIT 2027-01-09T21:30+01:00")
    == "OK 1\nvisit 2027-01-09T15:30:00-05:00 student=ann"
}

test "a range or a slip isn't taken for a time with an offset" {
  var spool = spool_after(["SUBMIT arm/beam 210x40 pla 1h 1"])
  time = each(
    "2030-01-09T11:00-01:00",
    "2030-01-09T18:00-00:00",
    "2030-01-09T18-15",
    "2030-01-09T22:00-01:00",
    "2030-07-09T15:30-05:00",
  )
  expect spool.send("{each("VISIT", "CANCEL", "DUE arm")} {time}").starts_with("ERR bad")
  expect spool.send("VISITS") == "OK 0"
  expect spool.send("ASSEMBLIES").ends_with("waiting=1")
}

test "a slip is taken for a time only when it ends in the server's own offset" {
  var spool = spool_after([])
  expect spool.send("VISIT 2030-01-09T18-05") == "OK 1\nvisit 2030-01-09T18:00:00-05:00 student=ann"
  expect spool.send("VISIT 2030-07-09T18-05").starts_with("ERR bad")
}

test "a time can have the server's own offset, a Z or a plus sign" {
  var spool = spool_after([])
  time = each("15:30-05:00", "20:30Z", "21:30+01:00", "20:30+00:00", "20:30Z[Etc/GMT-0]")
  expect spool.send("VISIT 2030-01-09T{time}")
    == "OK 1\nvisit 2030-01-09T15:30:00-05:00 student=ann"
}

test "a time that the clocks skip isn't told to add an offset" {
  var spool = spool_after(["SUBMIT arm/beam 210x40 pla 1h 1"])
  expect spool.send("{each("VISIT", "CANCEL", "DUE arm")} 2030-03-10T02:30")
    == "ERR bad expected another time, since the clocks skip that time"
}

test "a time that comes twice needs an offset, and can have either" {
  var spool = spool_after(["VISIT 2030-11-03T01:30-05:00", "VISIT 2030-11-03T01:30-04:00"])
  expect spool.send("VISIT 2030-11-03T01:30")
    == "ERR bad expected an offset such as -05:00, since the clocks change at that time"
  expect spool.list("VISITS") == [
    "visit 2030-11-03T01:30:00-04:00 student=ann",
    "visit 2030-11-03T01:30:00-05:00 student=ann",
  ]
}

// ## In five zones
// These tests try each half hour of the days on which the clocks change, in clubs on both sides of
// Greenwich.

fn each_club() -> Spool {
  rule = each(
    "EST5EDT,M3.2.0,M11.1.0",
    "PST8PDT,M3.2.0,M11.1.0",
    "NST3:30NDT,M3.2.0,M11.1.0",
    "GMT0BST,M3.5.0/1,M10.5.0",
    "CET-1CEST,M3.5.0,M10.5.0/3",
  )
  Spool { zone: zone.parse_posix(rule) else panic("the rule is valid") }
}

fn each_date_and_time() -> Text {
  "2030-{each("03-10", "03-31", "10-27", "11-03")}T{half_hour(each(0..48))}"
}

// Returns what VISIT says of that moment, when it's written in UTC.
fn reply_in_utc(edit spool: Spool, written: Str, offset: Str) -> Text {
  spool.send("VISIT {time.parse("{written}:00{offset}") else panic("the time is valid")}")
}

test "a time with a minus sign is accepted exactly when the club's clock will show what's written" {
  set_time_limit(120s)
  var spool = each_club()
  written = each_date_and_time()
  for count in 0..48 {
    ending = half_hour(count)
    meant = reply_in_utc(edit spool, written, "-{ending}")
    for spelling in [ending, ending.replace(":", ""), ending.trim_suffix(":00")] {
      reply = spool.send("VISIT {written}-{spelling}")
      if meant.starts_with("OK 1\nvisit {written}:00") {
        expect reply == meant
      } else {
        expect reply.starts_with("ERR bad")
      }
    }
  }
}

test "a time with a plus sign is always accepted" {
  set_time_limit(120s)
  var spool = each_club()
  written = each_date_and_time()
  for offset in ["+00:00", "+01:00", "+05:30", "+23:30"] {
    reply = spool.send("VISIT {written}{offset}")
    expect reply.starts_with("OK") and reply == reply_in_utc(edit spool, written, offset)
  }
}

test "a local time is accepted, or is told an offset that works, or never shows on the clock" {
  set_time_limit(120s)
  var spool = each_club()
  written = each_date_and_time()
  accepted = "OK 1\nvisit {written}:00"
  reply = spool.send("VISIT {written}")
  if reply.strip_prefix("ERR bad expected an offset such as ") is some(advice) {
    expect spool.send("VISIT {written}{advice.cut(',').0}").starts_with(accepted)
  } else if reply.ends_with("the clocks skip that time") {
    for count in 0..48 {
      ending = half_hour(count)
      for sign in ["-", "+"] {
        expect not reply_in_utc(edit spool, written, "{sign}{ending}").starts_with(accepted)
      }
    }
  } else {
    expect reply.starts_with(accepted)
  }
}
