# Notes

## Open questions
- **What if nothing can finish before the next visit?** The spec says that a bed finishes before
  someone is *next* there, so the printer stays idle until that visit has passed, and with no visit
  planned it prints nothing. A part that's longer than every gap between visits waits until someone
  cancels one. Would the club rather let such a bed run on to a later visit?
- **Can two assemblies share a part?** For now a part belongs to one assembly. A bracket that two
  assemblies use is submitted under each, and a spare of one doesn't count for the other.
- **Should a student be able to cancel someone else's visit?** For now they can't. The visits of one
  who has left STUDENTS still cut beds short, until the owner gives that name a new token and
  cancels them. The alternative is to let anyone cancel those, or to ignore them.
- **Should one account have a quota?** For now all limits are shared. One student can take all 2,000
  visits, and one client that leaks logged-in connections can shut the rest out until those time
  out. The alternative is a limit for each name.
- **Should an assembly that has waited long go first?** For now a one-hour assembly always takes the
  overnight gap that a 15-hour part needed. The alternative is to favor age, or to keep long gaps
  for the parts that need them.
- **Should a printer confirm that it has started and finished a bed?** For now the spool doesn't
  know. BED still shows a bed after the printer reports another material or it's too late to start,
  and a mistyped GOOD can make an assembly ready while it's printing. With confirmations, it could
  requeue such a bed and refuse such a verdict.

## Rules that must always hold
1. Parts on a bed never overlap, and never cross its margins.
2. Every part on a bed uses the material that the printer has loaded.
3. A bed finishes by the time that someone is next there to unload it.
4. Good, printing and waiting copies add up to the number ordered. A verdict queues only a failed
   piece again, and only once.
5. A superseded design never counts toward a finished assembly.
6. A printer never gets a new bed while a piece on its last one hasn't been acknowledged.
7. What the server has confirmed isn't lost, even if the power fails.

## Other rules
- A bed first takes each assembly whose waiting copies can all go on it, starting with the one that
  has the least print time left, and in a tie the one with the oldest waiting design. What's left is
  filled in the same order, with each assembly's longest prints first, then its largest, and then by
  name. So a steady flow of small assemblies keeps a large one waiting.
- The packing is greedy, so it can miss an arrangement that would have fitted. A whole assembly is
  tried with each piece at its snuggest, then with the long sides left to right, and then front to
  back. It stops looking for whole assemblies once it has tried 50,000 copies in vain.
- A bed takes its warm-up plus the sum of its pieces' times, and may finish exactly at the visit.
- A visit is one moment. For a long meeting, enter one for each time that a bed could be unloaded.
- Adding or canceling a visit doesn't change a bed that has been given out. A student can cancel
  only their own visits, but any student can change any part or acknowledge any piece.
- A local time that a clock change skips or repeats is refused unless it has an offset.
- A time that could be a range within one day, such as `T09:00-11:00`, is refused, unless its ending
  is the server's own offset. One such as `T22:00-01:00` is read as a time with an offset.
- A piece can be acknowledged before its bed is due to finish. Acknowledging the last one tells the
  spool that the plate is clear.
- A verdict is final. The same one can be sent again until the printer gets its next bed. To undo a
  mistaken GOOD, use SCRAP. REVISE and SCRAP act again if they're sent again.
- A piece whose part was revised or removed is marked `superseded=yes`, and still has to be
  acknowledged. Every REVISE supersedes, even if the numbers are the same.
- ORDER can't go below the copies that are good or printing.
- An assembly is the parts submitted so far, so submit them all before trusting READY.
- PRINTERS and STUCK go by each printer's last call, however long ago that was. STUCK ignores a
  printer that can no longer log in. PRINTERS still lists it, so that its last bed can be found.
- For STUCK, a printer with unacknowledged pieces is taken up until the first coming visit by which
  its bed has finished. A part whose time and warm-up would fill a gap exactly is `no-time`.
- Limits: 5,000 parts, 1,000 copies of each, 500 pieces on a bed, 2,000 coming visits, lengths of
  10,000 mm, times of 720 hours, names of 40 letters, digits and `- _ . +`, and lines of 4,096
  bytes. A connection that's silent for 30 minutes is closed.
