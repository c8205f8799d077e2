# Reviews

## 2027-01-08, of 58d4668

### Bugs

**1. FORECAST and STUCK skip a visit that's planned for the time a bed says it will finish.**

With `TZ=America/New_York`, on an empty spool (replies shortened):

    ann>   SUBMIT arm/beam 210x40 pla 1h 1
    ann>   VISIT +24h
    prusa> CALL 220x220 5 3 10m pla
           bed 1 ... start=2027-01-08T00:28:58-05:00 finish=2027-01-08T01:38:58-05:00 ...
    ann>   VISIT 2027-01-08T01:38:58-05:00        (copied from finish=)
    ann>   DUE arm +2h
    ann>   SUBMIT hook/tip 20x20 pla 1h 1
    ann>   FORECAST
    ann>   STUCK

*The right answer:* the arm is expected at 01:38:58 with `on-time=yes`, the hook is expected at the
next day's visit, and STUCK is empty. NOTES.md says that a bed "may finish exactly at the visit", and
that both commands unload it at the first coming visit by which it has finished.

*What it did,* in three runs out of three:

    forecast arm expected=2027-01-09T00:28:58-05:00 left=0 due=2027-01-08T02:28:58-05:00 on-time=no
    forecast hook expected=none left=1
    part hook/tip ... waiting=1 reason=no-time

So a student who arranges to come just when the print ends is told that the arm will be late, and
that the hook can't be printed. With the visit one second later, all three answers are right.

**2. NOTES.md has lost its rule on ORDER.** After the rule on moves there's a stray line, "below the
copies that are good or printing." Before 18188ab it was "ORDER can't go below the copies that are
good or printing." The program still keeps that rule, but no page now gives it.

### For the owner to decide

Each of these was seen, and none is counted as a bug.

- **Some ranges of times are saved as a visit outside the range.** In New York,
  `VISIT 2027-01-09T11:00-01:00` (11 to 1) plans a visit at 07:00, and `T18:00-00:00` plans one at
  13:00. Only the reply shows it. Should any offset but the server's own and `Z` be refused?
- **Correcting a print time costs every good copy.** With four good copies, a REVISE that only
  changes `1h` to `70m` prints all four again, and can't be undone. Nor can a mistaken FAILED, or a
  SCRAP that's sent twice. Should there be a way to correct these?
- **Renaming a whole assembly loses its date.** After moving each part of a dated `drvie` to `drive`,
  the drive is undated, so it's served last, and no reply says so. Halfway through, READY listed the
  drive with just its finished part. This follows the ticket. Should there be one command for it?
- **The packer can miss an assembly of just three pieces.** With `CALL 220x220 5 3 10m pla`, parts of
  150x110, 50x130 and 170x70 fit at 5,5, at 158,5 and at 5,138, but the bed gets only two. Of random
  assemblies that fit in plain rows, it missed 4 in 1,200 with three pieces, and 12 in 1,200 with
  four. Each costs the assembly another visit. Is that rare enough?
- **STUCK is silent about pieces on a printer that has left PRINTERS.** They stay printing until a
  student acknowledges them, and FORECAST gives `expected=none` with no reason. Should it list them?
- **A data file that's cut short can open with only a line in the log.** After a kill, cutting
  `state.1` halfway through its data left 12 of 50 confirmed parts. It takes outside damage, such as
  an unfinished copy, and this is the store's way of recovering. Should README.md advise backups?

### What else was tried, with no fault found

All of it ran against the built server.

- 30,000 random steps, with moves onto reused names, against a separate model of the counts, dates,
  pieces and geometry, with 135 kills and restarts among them.
- Kills while eight clients submitted, a second server on the same folder, a folder reached through
  a link, other damage to the data files, and data written by the build from before due dates.
- Strangers, wrong roles, a removed printer's token, repeats, and cut-off or pipelined requests.
- Odd names, bytes and numbers, clock changes, leap seconds and distant years.
- About 2,500 assemblies of one size that just fit in rows and columns.
- A full spool, with 5,000 parts, 2,000 visits and beds of 500 pieces. Its slowest call took 0.2 s.
- Forecasts of the largest season. Five that were built to be slow took up to 3.6 s each, though
  eight at once took up to 9 s on four cores. 300 ordinary ones at once didn't hold up a call.

## 2027-01-08, a second review, of b5a6371

**No new bug was found.** The code hasn't changed since the review above, so its two bugs still stand.

### For the owner to decide

Each of these was seen, and none is counted as a bug.

- **An order that's too large for one bed can get fewer copies on each.** With
  `CALL 250x210 5 3 10m pla` and a visit each day, `SUBMIT drive/plate 115x95 pla 1h 4` gets all four
  on one bed. With 8 ordered, the bed gets only three, and FORECAST gives the third day where two
  would do. Of 858 sizes, 56 lost copies like this on that plate, and 33 on 220x220. NOTES.md allows
  it, since the packing is greedy. Should a large order get plain rows too?
- **A large printer can take the part that a small one could have printed.** Say bambu calls with
  `350x350 5 3 10m pla`, and then prusa with `220x220 5 3 10m pla`. The parts are
  `arm/base 300x300 pla 2h 1` and `arm/claw 40x40 pla 150m 1`, the visits are `+3h` and `+27h`, and
  the arm is due at `+4h`. Bambu takes the claw, prusa gets `nothing-fits`, and the arm is a day late.
  Both parts could have been done by the first visit. This follows NOTES.md, and FORECAST does warn
  of it. Should a bed favor the parts that only its printer can take?
- **A file of requests loses its last line if that has no newline.** Sending LOGIN and two SUBMITs
  that way saves just the first part, with no `ERR`, so the assembly is a part short. That guards
  against a request that's cut off, but README.md doesn't mention it. Should it get an error?
- **Restoring a backup under a busy server loses what it then confirms.** With a SUBMIT every 20 ms,
  after `cp data.bak/* data/` it confirmed about 240 more in five seconds, and logged nothing. It then
  wouldn't start (exit 4, "the journal is damaged"), in three runs out of three. After a pause, it
  noticed and refused the next change. When the whole folder was swapped, it confirmed 1 to 10 more
  changes before it noticed. Should README.md say to stop the server first?
- **Two more cases for the question on offsets above.** In New York, `VISIT 2027-01-09T18-15`, a slip
  for 18:15, plans a visit at 04:00 the next day. And `2027-03-14T02:30`, which the clocks skip, is
  told to add "an offset such as -05:00", but is then refused as a range, with that or with `-04:00`.

### What else was tried, with no fault found

All of it ran against the built server.

- 400 random seasons, with one to four printers, up to 300 parts, dates, canceled visits and many
  ties, against a separate planner written from NOTES.md. It agreed on the replies to 600 calls and
  on 7,807 forecast lines. The plates were roomy, so this checks order and time, and not packing.
- One forecast followed on the real clock, with three printers and three visits. It came true.
- VISIT and CANCEL in all 597 time zones, at 9,238 moments in and around the clock changes of 2027
  and 2040, against Python's zones. Also misspelled zones, and about 40 odd ways to write a time.
- Up to 200 forecasts at once, at five sizes up to the limits, with no call held up. Four more seasons
  that were built to be slow took under 3 s each. Twenty abandoned forecasts of the tests' slowest
  season slowed the next one from 1.4 s to 7 s.
- The data folder removed, moved, and copied while in use. Writes that failed for lack of room and
  then worked again. SIGTERM during a batch of 4,000 requests, and during a forecast.
- 1,500 beds of 500 pieces and then a kill and restart, and 500 verdicts one at a time on a full spool.
- A client that never reads, ones that close their sending side, lines of 4,095 to 4,097 bytes, tabs,
  carriage returns, a byte order mark, and the server's own replies sent back as requests.
