// Times as people in the club write and read them. They're in the server's time zone unless they
// have an offset.
import time
import zone { Zone }
import ./parts { Minutes }
import ./rejection { Rejection }

// A time in a request.
pub type When = after(Minutes) | at(zone.ParsedTime)

// A date alone would mean midnight, which is never what a visitor means.
pub fn read_date_and_time(word: Str) -> When? {
  text = word.upper_ascii()
  if text.has('T') { :at(try zone.parse_iso8601(text)) } else { none }
}

// Returns a whole number of seconds, so that a time in a reply can be sent back as it is.
pub fn When.moment(self, now: Moment, local: Zone) -> Moment {
  exact = match self {
    :after(minutes) => now + 1m * minutes
    :at(written) => definite_moment(written, local)
  }

  // A time is shown with a year of four digits, whatever the zone's offset.
  if exact > Moment.from_ms(time.max_millis) - 24h * 8 { fail Rejection.bad("an earlier year") }
  Moment.from_seconds(exact.ms().floor_div(1_000))
}

// Fails if what's written could be read in two ways.
fn definite_moment(written: zone.ParsedTime, local: Zone) -> Moment {
  :unique(moment) = written.moment_in(local)
    else fail Rejection.bad("an offset such as -05:00, since the clocks change at that time")
  if could_be_range(written) and written.offset != local.offset_at(moment).seconds {
    fail Rejection.bad("one time and not a range, or if that's an offset, the time in UTC with a Z")
  }

  moment
}

// The end of a range such as 09:00-11:00 is parsed as an offset.
fn could_be_range(written: zone.ParsedTime) -> Bool {
  offset = written.offset else return false
  -offset > written.local_time().time.ms_since_midnight() / 1_000
}

pub fn text(moment: Moment, local: Zone) -> Text { local.format("%Y-%m-%dT%H:%M:%S%:z", moment) }
