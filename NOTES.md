# Notes

## Open questions
None.

## Rules that must always hold
1. Parts on a bed never overlap, and never cross its margins.
2. Every part on a bed uses the material that the printer has loaded.
3. A bed finishes by the time that someone is next there to unload it.
4. Good, printing and waiting copies add up to the number ordered. A verdict queues only a failed
   piece again, and only once.
5. A superseded design never counts toward a finished assembly.
6. A printer never gets a new bed while a piece on its last one hasn't been acknowledged.
7. What the server has confirmed isn't lost, even if the power fails.
8. A dated assembly's copy is never left off a bed to make room or time for a piece that's due
   later, or is undated.
9. If the club does just what a forecast supposes, each assembly becomes ready exactly when it said.
10. A move never costs a part its good copies, and changes no other part.
11. A move that's refused changes nothing, and nor does an unfinished line.
12. For FORECAST and STUCK, a bed is finished exactly when it says.
13. The first part on an empty plate never gets fewer single copies than plain rows would give it.

## Other rules

### Filling a bed
- Within a group, the assembly with the least print time left goes first, and in a tie the one with
  the oldest waiting design. That order holds for whole assemblies, and again for single copies. An
  assembly's single copies go longest print first, then largest, and then by name.
- Nothing else earns priority. A steady flow of small assemblies keeps a large one waiting, unless
  it's given an earlier date. A large printer can spend its time on a part that a small one could
  have printed, and make an assembly late.
- The packing is greedy, so it can miss a fit of mixed sizes, even of three pieces, or a better mix
  of the ways round. A whole assembly is tried with each piece at its snuggest, then with the long
  sides left to right, and then front to back. It stops looking for a group's whole assemblies once
  it has tried 50,000 of that group's copies in vain.
- Single copies each go at their snuggest. If that gives the first part on an empty plate fewer than
  plain rows would, within its waiting copies, the time and the limit of 500, it's laid in rows
  instead, whichever way round holds more. Later parts aren't tried in rows.
- A bed aims only for the next visit, so a part that's longer than every gap waits until someone
  cancels a visit.
- A bed takes its warm-up plus the sum of its pieces' times, and may finish exactly at the visit.
  Its time runs from the instant of the call, but its `finish` is rounded down to a whole second.
- A bed that has been given out isn't planned again, and its printer confirms nothing. BED still
  shows it after a visit is added or canceled, a part is moved to another date, the printer reports
  another setup, or it's too late to start.

### Visits and dates
- For a long meeting, enter a visit for each time that a bed could be unloaded.
- A student can cancel only their own visits, even if another has left STUDENTS. But any student can
  change any part or date, or acknowledge any piece.
- A local time that the clocks skip is refused. One that comes twice needs an offset.

### Parts and verdicts
- An assembly is the parts submitted so far, so submit them all before trusting READY.
- Assemblies share no parts. A bracket that two of them use is submitted under each, and a spare of
  one doesn't count for the other.
- A piece can be acknowledged before its bed is due to finish. Acknowledging the last one tells the
  spool that the plate is clear.
- The same verdict can be sent again until the printer gets its next bed. To undo a mistaken GOOD,
  use SCRAP. Nothing undoes a FAILED or a SCRAP.
- REVISE and SCRAP act each time that they're sent, so a REVISE supersedes even if its numbers are
  the same.
- A piece whose part was revised or removed is marked `superseded=yes`, and still has to be
  acknowledged.
- A part can be moved while it's printing. Its pieces on every printer's latest bed take the new
  name, acknowledged or not, and verdicts count for it there. A superseded piece keeps the name
  that it had.

### PRINTERS, STUCK and FORECAST
- All three go by each printer's last call, however long ago that was.
- A printer that can no longer log in stays in PRINTERS, so that its last bed can be found. STUCK
  and FORECAST leave it out. Its unacknowledged pieces are still printing, so STUCK doesn't list
  them, and they stay in a forecast's `left`.
- For STUCK and FORECAST, a printer with unacknowledged pieces is taken up until the first coming
  visit by which its bed has finished, whichever visit it was planned for. STUCK counts only the
  gaps from then on, and a part whose time and warm-up would fill one exactly is `no-time`.
- If two visits are a second apart, a forecast has the calls that follow the first come before the
  second's unloading. Like real calls at that moment, they aim for the visit after the second.

### Limits
- The limits are 5,000 parts, 1,000 copies of each, 500 pieces on a bed, 2,000 coming visits, lengths
  of 10,000 mm, times of 720 hours, names of 40 letters, digits and `- _ . +`, and lines of 4,096
  bytes. There are no quotas, so one account can take every visit or connection.
- A connection that's silent for 30 minutes is closed. When the server closes one, for silence or to
  shut down, an unfinished line is dropped with no reply.
