# Notes

## Open questions
None.

## Rules that must always hold
1. Parts on a bed never overlap, and never cross its margins.
2. Every part on a bed uses the material that the printer has loaded.
3. A bed finishes by the time that someone is next there to unload it.
4. Good, printing and waiting copies add up to the number ordered. A verdict queues only a failed
   piece again, and only once.
5. A superseded design never counts toward a finished assembly.
6. A printer never gets a new bed while a piece on its last one hasn't been acknowledged.
7. What the server has confirmed isn't lost, even if the power fails.
8. A dated assembly's copy is never left off a bed to make room or time for a piece that's due
   later, or is undated.
9. If the club does just what a forecast supposes, each assembly becomes ready exactly when it said.
10. With no dates set, all assemblies are one group, so dates play no part in any bed.
11. A move never costs a part its good copies, and changes no other part.
12. A move that's refused changes nothing.
13. For FORECAST and STUCK, a bed is finished exactly when it says.
14. The first part on an empty plate never gets fewer single copies than plain rows would give it.
15. An unfinished line changes nothing.

## Other rules
- Assemblies due at the same moment form a group, and the undated ones form the last. A bed serves
  the groups earliest first, and gives each its whole assemblies and single copies before the next.
- From a group, a bed first takes each assembly whose waiting copies can all go on it, starting with
  the one that has the least print time left, and in a tie the one with the oldest waiting design.
  Single copies follow in the same order, with each assembly's longest prints first, then its
  largest, and then by name.
- Beyond that tie, age earns no priority. A steady flow of small assemblies keeps a large one
  waiting, unless it's given an earlier date.
- A date stays in force after it passes, and after its assembly is ready. It goes when it's cleared,
  or the assembly is retired or loses its last part. It doesn't follow parts that are moved, even if
  they all go to one new assembly.
- The packing is greedy, so it can miss a fit of mixed sizes, even of three pieces, or a better mix
  of the ways round. A whole assembly is tried with each piece at its snuggest, then with the long
  sides left to right, and then front to back. It stops looking for a group's whole assemblies once
  it has tried 50,000 of that group's copies in vain.
- Single copies each go at their snuggest. If that gives the first part on an empty plate fewer than
  plain rows would, within its waiting copies, the time and the limit of 500, it's laid in rows
  instead, whichever way round holds more. Later parts aren't tried in rows.
- A bed doesn't favor parts that only its printer can take. So a large printer can spend its time
  on a part that a small one could have printed, and make an assembly late.
- A bed aims only for the next visit. If nothing can finish by then, or no visit is planned, the
  printer stays idle. A part that's longer than every gap waits until someone cancels a visit.
- A bed takes its warm-up plus the sum of its pieces' times, and may finish exactly at the visit.
  Its time runs from the instant of the call, but its `finish` is rounded down to a whole second.
- A visit is one moment. For a long meeting, enter one for each time that a bed could be unloaded.
- Adding or canceling a visit doesn't change a bed that has been given out. A student can cancel
  only their own visits, even if another has left STUDENTS. But any student can change any part or
  date, or acknowledge any piece.
- A local time that the clocks skip is refused. One that comes twice needs an offset.
- An offset with a minus sign, even `-00:00`, is refused unless it's the server's own at that
  moment.
- Printers confirm nothing. BED still shows a bed after its printer reports another material, or
  it's too late to start.
- A piece can be acknowledged before its bed is due to finish. Acknowledging the last one tells the
  spool that the plate is clear.
- A verdict is final. The same one can be sent again until the printer gets its next bed. To undo a
  mistaken GOOD, use SCRAP. Nothing undoes a FAILED or a SCRAP. REVISE and SCRAP act again if
  they're sent again.
- A piece whose part was revised or removed is marked `superseded=yes`, and still has to be
  acknowledged. Every REVISE supersedes, even if the numbers are the same.
- A part can be moved while it's printing. Its pieces on every printer's latest bed take the new
  name, acknowledged or not, and verdicts count for it there. A superseded piece keeps the name
  that it had. A bed that has been given out isn't planned again for the part's new date.
- ORDER can't go below the copies that are good or printing.
- An assembly is the parts submitted so far, so submit them all before trusting READY.
- Assemblies share no parts. A bracket that two of them use is submitted under each, and a spare of
  one doesn't count for the other.
- PRINTERS and STUCK go by each printer's last call, however long ago that was. STUCK ignores a
  printer that can no longer log in. PRINTERS still lists it, so that its last bed can be found.
- STUCK lists only waiting parts, and not the pieces on a printer that can no longer log in.
- For STUCK, a printer with unacknowledged pieces is taken up until the first coming visit by which
  its bed has finished. A part whose time and warm-up would fill a gap exactly is `no-time`.
- A forecast unloads a bed at the first coming visit by which it has finished, whichever visit it was
  planned for. It never unloads a printer that can no longer log in, so those copies stay in `left`.
- If two visits are a second apart, a forecast has the calls that follow the first come before the
  second's unloading. Like real calls at that moment, they aim for the visit after the second.
- Data that's damaged from outside gets no guard beyond the store's own. A file that was cut short
  can open with changes missing, and a backup that's copied over a running server's data can lose
  what the server confirms next.
- There are no quotas. All limits are shared, so one account can take every visit or connection.
- Limits: 5,000 parts, 1,000 copies of each, 500 pieces on a bed, 2,000 coming visits, lengths of
  10,000 mm, times of 720 hours, names of 40 letters, digits and `- _ . +`, and lines of 4,096
  bytes. A connection that's silent for 30 minutes is closed.
- Only a client that closes its sending side is told of an unfinished line. If the server closes the
  connection, for silence or to shut down, the line is dropped with no reply.
