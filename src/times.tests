// These tests try each half hour of the days on which the clocks change, in clubs on both sides of
// Greenwich.
import ./helpers { Spool }

fn each_club() -> Spool {
  rule = each(
    "EST5EDT,M3.2.0,M11.1.0",
    "PST8PDT,M3.2.0,M11.1.0",
    "NST3:30NDT,M3.2.0,M11.1.0",
    "GMT0BST,M3.5.0/1,M10.5.0",
    "CET-1CEST,M3.5.0,M10.5.0/3",
  )
  Spool { zone: zone.parse_posix(rule) else panic("the rule is valid") }
}

// From "00:00" to "23:30".
fn half_hours() -> List<Text> {
  List.filled_by(48, count => "{(count / 2).zero_pad(2)}:{(count % 2 * 30).zero_pad(2)}")
}

fn each_date_and_time() -> Text {
  "2030-{each("03-10", "03-31", "10-27", "11-03")}T{half_hours()[each(0..48)]}"
}

// Returns what VISIT says of that moment, when it's written in UTC.
fn reply_in_utc(edit spool: Spool, written: Str, offset: Str) -> Text {
  spool.send("VISIT {time.parse("{written}:00{offset}") else panic("the time is valid")}")
}

test "a time with a minus sign is accepted exactly when the club's clock will show what's written" {
  set_time_limit(120s)
  var spool = each_club()
  written = each_date_and_time()
  for ending in half_hours() {
    meant = reply_in_utc(edit spool, written, "-{ending}")
    for spelling in [ending, ending.replace(":", ""), ending.trim_suffix(":00")] {
      reply = spool.send("VISIT {written}-{spelling}")
      if meant.starts_with("OK 1\nvisit {written}:00") {
        expect reply == meant
      } else {
        expect reply.starts_with("ERR bad")
      }
    }
  }
}

test "a time with a plus sign is always accepted" {
  set_time_limit(120s)
  var spool = each_club()
  written = each_date_and_time()
  for offset in ["+00:00", "+01:00", "+05:30", "+23:30"] {
    reply = spool.send("VISIT {written}{offset}")
    expect reply.starts_with("OK") and reply == reply_in_utc(edit spool, written, offset)
  }
}

test "a local time is accepted, or is told an offset that works, or never shows on the clock" {
  set_time_limit(120s)
  var spool = each_club()
  written = each_date_and_time()
  accepted = "OK 1\nvisit {written}:00"
  reply = spool.send("VISIT {written}")
  if reply.strip_prefix("ERR bad expected an offset such as ") is some(advice) {
    expect spool.send("VISIT {written}{advice.cut(',').0}").starts_with(accepted)
  } else if reply.ends_with("the clocks skip that time") {
    for ending in half_hours() {
      for sign in ["-", "+"] {
        expect not reply_in_utc(edit spool, written, "{sign}{ending}").starts_with(accepted)
      }
    }
  } else {
    expect reply.starts_with(accepted)
  }
}
