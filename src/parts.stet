// A part's design, and the count of its copies. Other modules can't write a Part's fields.
import server/store
import ./geometry { Footprint }
import ./rejection { Rejection }

pub const max_copies = 1_000
pub const max_minutes = 30 * 24 * 60

pub type Name = Text where is_name(it)
pub type Copies = Int where 1 <= it <= max_copies
pub type Count = Int where 0 <= it <= max_copies
pub type Minutes = Int where 0 <= it <= max_minutes
pub type PrintTime = Int where 1 <= it <= max_minutes  // In minutes.

// No two designs ever have the same number, even if they're for different parts.
pub type DesignId = distinct Int

fn is_name(text: Str) -> Bool {
  1 <= text.size <= 40 and text.bytes.all(c => c is 'a'..='z' | '0'..='9' | '-' | '_' | '.' | '+')
}

pub data PartName { assembly: Name, part: Name }

pub fn PartName.text(self) -> Text { "{@assembly}/{@part}" }

pub type Verdict = good | failed

// What it takes to print one copy.
pub data Design { footprint: Footprint, material: Name, minutes: PrintTime }

// The counts are all of the current design.
pub type Part {
  pub readonly design_id: DesignId,
  pub readonly design: Design,
  pub readonly ordered: Copies,
  pub readonly good: Count = 0,
  pub readonly printing: Count = 0,
  pub readonly waiting: Count,
}
  claim @good + @printing + @waiting == @ordered

pub Part is store.Row

// Whether they differ only in how far along their copies are.
pub spec fn Part.is_same_order(self, other: Part) -> Bool {
  @design_id == other.design_id and @design == other.design and @ordered == other.ordered
}

pub fn Part.new(design_id: DesignId, design: Design, ordered: Copies) -> Part {
  claim result.design_id == design_id and result.design == design
  claim result.ordered == ordered and result.waiting == ordered

  Part { design_id, design, ordered, waiting: ordered }
}

pub fn Part.start_copy(edit self) {
  require @waiting > 0
  claim @printing == old @printing + 1 and @good == old @good and @ordered == old @ordered
  claim @design_id == old @design_id and @design == old @design

  @waiting -= 1
  @printing += 1
}

// Records how a copy that was printed from the given design came out.
pub fn Part.finish_copy(edit self, printed: DesignId, verdict: Verdict) {
  require printed != @design_id or @printing > 0
  claim @design_id == old @design_id and @design == old @design and @ordered == old @ordered

  // A copy of any other design changes nothing, whether it's good or not.
  claim if printed != @design_id { self == old self }

  // Otherwise a failed copy is queued again, and a good one isn't.
  claim if printed == @design_id {
    match verdict {
      :good => @good == old @good + 1 and @waiting == old @waiting
      :failed => @good == old @good and @waiting == old @waiting + 1
    }
  }

  if printed != @design_id { return }
  @printing -= 1
  match verdict {
    :good => @good += 1
    :failed => @waiting += 1
  }
}

// Changes the number ordered. Only waiting copies can be called off.
pub fn Part.reorder(edit self, ordered: Copies) {
  claim fails == (ordered < old @good + old @printing)
  claim if succeeds { @ordered == ordered }
  claim @good == old @good and @printing == old @printing
  claim @design_id == old @design_id and @design == old @design

  started = @good + @printing
  if ordered < started { fail Rejection.started(started) }
  @ordered = ordered
  @waiting = ordered - started
}

// Queues good copies again, after they've been broken or lost.
pub fn Part.scrap(edit self, copies: Copies) {
  claim fails == (copies > old @good)
  claim if succeeds { @good == old @good - copies }
  claim @ordered == old @ordered and @printing == old @printing
  claim @design_id == old @design_id and @design == old @design

  if copies > @good { fail Rejection.fewer(@good) }
  @good -= copies
  @waiting += copies
}
