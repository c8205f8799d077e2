// Every error that a client can get. It's sent as "ERR", the case's name and an explanation, and
// README.md says what each means.
pub type Rejection =
  // The request was refused.
  | unknown
  | usage(Text)      // The words don't match the command's form, which this holds.
  | bad(Text)        // An argument is malformed or out of range. This says what was expected.
  | missing(Text)    // This says what kind of thing wasn't found.
  | forbidden(Text)  // This is the role that the command is for.
  | exists
  | settled(piece: Int, verdict: Text)
  | started(copies: Int)
  | fewer(good: Int)
  | past(Text)  // This says what the time was for.
  | full
  | large
  // Saving a change failed.
  | unsaved
  | unsure
  // The connection is then closed.
  | login
  | unfinished
  | long(max_bytes: Int)
  | crowded

// Like `replies.ok`, it leaves the final newline to the sender.
pub fn Rejection.reply(self) -> Text {
  match self {
    :unknown => "ERR unknown there's no such command, and HELP lists them"
    :usage(form) => "ERR usage {form}"
    :bad(expected) => "ERR bad expected {expected}"
    :missing(kind) => "ERR missing there's no such {kind}"
    :forbidden(role) => "ERR forbidden only a {role} may do that"
    :exists => "ERR exists that part has been submitted already"
    :settled(piece, verdict) => "ERR settled piece {piece} is already marked {verdict}"
    :started(copies) => "ERR started good and printing copies already come to {copies}"
    :fewer(good) => "ERR fewer good copies only come to {good}"
    :past(kind) => "ERR past a {kind} has to be in the future"
    :full => "ERR full the spool has no room for more of those"
    :large =>
      "ERR large the forecast takes too long, so retire some assemblies or cancel some visits"
    :unsaved => "ERR unsaved nothing was changed"
    :unsure => "ERR unsure the change may have been saved, so look before you send it again"
    :login => "ERR login begin with LOGIN, student or printer, and your token"
    :unfinished => "ERR unfinished a line has to end with a newline"
    :long(max_bytes) => "ERR long a line may have {max_bytes} bytes"
    :crowded => "ERR crowded the server has too many connections"
  }
}
