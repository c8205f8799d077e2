// Times as people in the club write and read them. They're in the server's time zone unless they
// have an offset.
import time
import zone { Zone }
import ./parts { Minutes }
import ./rejection { Rejection }

// A time in a request. The sign of its offset is kept, since -00:00 is parsed just as Z is.
pub type When = after(Minutes) | at(written: zone.ParsedTime, has_minus: Bool)

// A date alone would mean midnight, which is never what a visitor means.
pub fn read_date_and_time(word: Str) -> When? {
  text = word.upper_ascii()
  (_, some(ending)) = text.cut('T') else return none
  (time_and_offset, _) = ending.cut('[')  // A zone's name may follow, as in [Etc/GMT-1].
  :at(try zone.parse_iso8601(text), time_and_offset.has('-'))
}

// Returns a whole number of seconds, so that a time in a reply can be sent back as it is.
pub fn When.moment(self, now: Moment, local: Zone) -> Moment {
  exact = match self {
    :after(minutes) => now + 1m * minutes
    :at(written, has_minus) => definite_moment(written, has_minus, local)
  }

  // A time is shown with a year of four digits, whatever the zone's offset.
  if exact > Moment.from_ms(time.max_millis) - 24h * 8 { fail Rejection.bad("an earlier year") }
  Moment.from_seconds(exact.ms().floor_div(1_000))
}

// Fails unless what's written can be read in just one way.
fn definite_moment(written: zone.ParsedTime, has_minus: Bool, local: Zone) -> Moment {
  moment = match written.moment_in(local) {
    :unique(only) => only
    :skipped(..) => fail Rejection.bad("another time, since the clocks skip that time")
    :ambiguous(_, later) => fail Rejection.bad(
      "an offset such as {local.format("%:z", later)}, since the clocks change at that time"
    )
  }

  // A range such as 11:00-01:00, or a slip such as 18-15, is parsed as a time with an offset.
  if has_minus and written.offset != local.offset_at(moment).seconds {
    fail Rejection.bad("one time and not a range, or if that's an offset, the time in UTC with a Z")
  }

  moment
}

pub fn text(moment: Moment, local: Zone) -> Text { local.format("%Y-%m-%dT%H:%M:%S%:z", moment) }
