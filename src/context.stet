import zone { Zone }
import ./access { Caller }

// What a request depends on, apart from its words and the saved data.
pub data Context {
  caller: Caller,
  now: Moment,
  zone: Zone,
  printer_names: List<Text>,  // Those that can log in.
}
