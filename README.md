# Robot Parts Print Spool

A TCP server for a robotics club's 3D printers. Students submit parts and say when they'll be in
the shop. When a printer calls in, it gets a bedful that will finish before someone is next there,
favoring what's due first, and then the pieces that complete a whole assembly. Students mark each
piece good or failed, and only the failed ones are printed again.

## Running it

    stet build
    export STUDENTS=ann:$(openssl rand -hex 16) PRINTERS=prusa:$(openssl rand -hex 16)
    echo $STUDENTS $PRINTERS
    TZ=America/New_York tmp/main --listen 127.0.0.1:7000 --data data

STUDENTS and PRINTERS are lists of `name:token`, separated by commas. Give each printer its own name
and token. Tokens travel unencrypted, so listen only on a network that you trust. Everything is
saved in the `--data` folder. Data from before there were due dates opens with none. An older server
refuses this one's data, so copy the folder first if you may go back.

Connect with any program that sends lines, such as `nc`. Here are Ann and the Prusa, each on their
own connection:

    ann>   LOGIN student TOKEN
           OK 1
           student ann
    ann>   SUBMIT arm/beam 210x40 pla 1h 1
           OK 1
           part arm/beam design=1 size=210x40 material=pla time=60m ordered=1 good=0 printing=0 waiting=1
    ann>   SUBMIT arm/claw 40x30 pla 45m 2
           OK 1
           part arm/claw design=2 size=40x30 material=pla time=45m ordered=2 good=0 printing=0 waiting=2
    ann>   VISIT +3h
           OK 1
           visit 2027-01-08T18:00:00-05:00 student=ann
    prusa> LOGIN printer TOKEN
           OK 1
           printer prusa
    prusa> CALL 220x220 5 3 10m pla
           OK 4
           bed 1 printer=prusa material=pla start=2027-01-08T15:00:00-05:00 finish=2027-01-08T17:40:00-05:00 unload=2027-01-08T18:00:00-05:00
           piece 1 part=arm/beam design=1 at=5,5 size=210x40 turned=no state=printing
           piece 2 part=arm/claw design=2 at=5,48 size=30x40 turned=yes state=printing
           piece 3 part=arm/claw design=2 at=5,91 size=30x40 turned=yes state=printing
    ann>   FAILED 1 3
           OK 2
           piece 3 part=arm/claw design=2 at=5,91 size=30x40 turned=yes state=failed
           assembly arm ready=no ordered=3 good=0 printing=2 waiting=1
    ann>   GOOD 1 rest
           OK 3
           piece 1 part=arm/beam design=1 at=5,5 size=210x40 turned=no state=good
           piece 2 part=arm/claw design=2 at=5,48 size=30x40 turned=yes state=good
           assembly arm ready=no ordered=3 good=2 printing=0 waiting=1

The Prusa's next bed has just that one claw, and once it's good, `READY` lists the arm.

## The protocol

A request is one line, and case is ignored except in a token. The first has to be
`LOGIN student TOKEN` or `LOGIN printer TOKEN`. A reply is `OK n` and then n lines, or
`ERR word explanation`. An error changes nothing, except that after `ERR unsure`, or no reply, the
change may have been saved. If the connection broke, it may still be on its way to the disk, so give
it a few seconds before you look.

Every line has to end with a newline, even a LOGIN or the last in a file. If you close your sending
side partway through one, it may have been cut off, so it isn't carried out. It gets
`ERR unfinished`, after the replies to the lines before it, and then the connection closes.

Lengths are whole millimeters, so round up. A time is `45m`, `2h` or `1h30m`. A *when* is `+2h`, or
`2027-01-09T15:30` in the server's time zone, or that with an offset. It's one moment, and not a
range. CANCEL needs the exact second, so give it the time that VISITS shows.

An offset with a minus sign gets `ERR bad` unless it's the server's own at that moment, since
`T11:00-01:00` or `T18-15` is more likely a range or a slip. To give another zone's time, use `Z` or
an offset with a plus sign. A slip that happens to end in the server's own offset can't be caught:
in a New York winter, `T18-05` is 18:00.

| A student sends | To |
|-|-|
| `SUBMIT assembly/part WIDTHxDEPTH material time copies` | Order a part. The time is for one copy |
| `REVISE assembly/part WIDTHxDEPTH material time` | Supersede its design, and print every copy again |
| `ORDER assembly/part copies` | Change the number ordered |
| `SCRAP assembly/part copies` | Print good copies again, after they're broken or lost |
| `MOVE assembly/part assembly/part` | Give a part the second name, which has to be free. It keeps its design, its design's number and its counts |
| `REMOVE assembly/part`, `RETIRE assembly` | Drop a part, or a whole assembly |
| `DUE assembly when`, `DUE assembly none` | Set or clear the date that it's needed by. Its line then ends with `due=TIME` |
| `VISIT when`, `CANCEL when` | Say that they'll be there to unload, or take that back |
| `GOOD bed piece...`, `FAILED bed piece...` | Acknowledge pieces by number. `rest` is all that haven't been |

| Anyone sends | To see |
|-|-|
| `ASSEMBLIES`, `READY` | Every assembly, or those that are ready to build |
| `PARTS assembly` | Its parts, and their counts |
| `STUCK` | The waiting parts that no printer can take: `too-big`, `not-loaded`, `no-time` or `no-printer` |
| `FORECAST` | When each assembly will be ready, if nothing fails |
| `VISITS`, `PRINTERS`, `BED printer`, `HELP` | The coming visits, the printers, a printer's latest bed, the commands |

A printer sends `CALL WIDTHxDEPTH margin gap warm-up material`, with its plate's size, the margin at
its edges, the gap between pieces, the time that each bed takes beyond its pieces, and what's
loaded. It gets a bed to start at once. A piece's `design` says which file to print, `at` is its
front left corner, and `size` is after any quarter turn. Or it gets `idle` and a reason, and should
call again later:

- `no-visit`: nobody has said that they're coming.
- `nothing-fits`: no waiting copy suits its material, its plate and the time until the next visit.
- `not-unloaded`: its last bed has pieces that nobody has acknowledged. If it never received that
  bed, it can fetch it with `BED`. If it's then too late or the material has changed, a student
  requeues the pieces with `FAILED bed rest`.

### Due dates

Assemblies that are due at the same moment form a group, and the undated ones form the last. A bed
serves the earliest group first, with whole assemblies and then single copies, and the next gets
what's left. Two requests with `+2h` may fall in different seconds, so write the time out to put
assemblies in one group. A date stays until it's cleared, or its assembly has no parts left.

A part that's moved is served by the date of the assembly that it joins, and a new assembly has
none. Renaming a part within its assembly leaves the date alone.

### Forecasts

FORECAST has a line for each assembly, by date with the undated last, and then by name:

    forecast drive expected=2027-01-08T21:00:00-05:00 left=0 due=2027-01-08T22:00:00-05:00 on-time=yes
    forecast hook expected=none left=1

`expected` is `now` if it's ready already, or the visit at which it becomes ready, or `none`. `left`
counts its copies that still aren't good after the last visit. It's on time if it's ready already,
or is expected no later than its date.

**A forecast supposes no failures,** so leave some time to spare. It also supposes that:
- The printers are those that have called in and can still log in, each as it last reported.
- Each free printer calls now, in order of name.
- At each visit, every finished bed of theirs is unloaded, with its unacknowledged pieces all good.
  One second later, each free printer calls again.

Other requests go on while a forecast is worked out. It's never refused with up to 500 parts, 2,000
copies that aren't yet good, 200 coming visits and three printers. Beyond that, one that isn't done
in four seconds gets `ERR large`.

## How sure it is

**Proved.** The proofs cover what the spool decides, but not reading a request, writing its reply or
saving to the disk. Any change can also fail from a full disk or an internal error. For roles,
verdicts, REVISE, MOVE, READY, and a new bed's printer, setup and deadline, it's also proved that the
spool acts on the request just as it was read. For the rest, that's only tested.

*Beds*
- Each piece on a new bed is of its part's current saved design. The pieces are that design's size,
  are inside the margins and at least the gap apart, and use the material that the printer reported.
- A bed's warm-up and print times end no later than the earliest visit that was still to come when
  it was planned.
- A bed's finish is a whole second: the one in which its warm-up and print times end. That BED shows
  that second, and that FORECAST and STUCK go by it, is only tested.
- No change replaces or removes a bed that has an unacknowledged piece. A new bed gets a number
  higher than any before. After that its pieces only gain verdicts, or take their part's new name
  when it's moved. A verdict never changes.
- A printer is idle only for the reason that it's given. A copy is left waiting only if it's of
  another material, or the bed has no time or no spot left for it, or has 500 pieces.
- A dated assembly's copy is never left off for the sake of a piece that's due later, or is undated.
  If it's left waiting, it didn't fit even before those pieces were added.
- If the packer finds that an empty bed could hold all the waiting copies of an assembly in the
  earliest group, the bed gets them all, or all those of another in that group with no more print
  time left. The packer can miss a way to fit two or more copies. The proof is of the bed's plan,
  with fewer than 50,000 copies waiting. It says nothing once the earliest group has no copy
  waiting. That later groups get whole assemblies too is only tested.

*Dates*
- With no dates set, all assemblies are one group.
- An assembly's date is changed only by a DUE, REMOVE or RETIRE that names that assembly, or a MOVE
  of one of its parts.

*Counts*
- A part's good, printing and waiting copies add up to the number ordered. Starting from an empty
  spool, its printing copies are always its current design's unacknowledged pieces on the beds.
- A call moves one copy from waiting to printing for each piece, and changes no other count.
- A verdict changes just the pieces that it selects. Each newly good piece of a current design adds
  one good copy, and each newly failed one adds one waiting copy. A superseded piece or a repeated
  verdict changes no count.
- A student's verdict is refused only if the bed or a piece isn't there, or a piece has the opposite
  verdict.
- While a part keeps its design, only GOOD adds to its good copies, and only SCRAP takes from them.
  REVISE, REMOVE and RETIRE discard them along with the design. That no request discards a design
  by mistake is only tested.
- A new or revised design gets a number higher than any before, and starts with no good copies.
- An assembly is ready, and is in READY, exactly when every copy of every part that's saved under
  its name is good.

*Moves*
- A moved part has the same design, number and counts under its new name, its old name is free, and
  no other part changes.
- Its current design's pieces take the new name, so none becomes superseded. No other piece changes.
- If it leaves its assembly empty, that assembly's date goes. No other date changes.
- A student's move is refused only if no part has the first name, or one has the second. A move
  that's refused changes nothing. That the store saves a move when the spool is full is only tested.

*Roles*
- The only change that a printer can make is CALL, and a student can't make that one.

**Checked on every change,** which isn't saved if the check fails
- The rules above on replacing beds, on verdicts, on the numbers of beds and designs, and on
  printing copies. They're proved too.
- A part's good copies go up by exactly its pieces that have just been marked good, and go down only
  in a change that leaves the beds alone. One that's moved arrives with the counts that it had.

**Only tested**
- The rest of the order in which a bed is filled (see NOTES.md): ties, whole assemblies after the
  first, and single copies. Beds are compared with a plain planner's, on parts as wide as the plate,
  where it's clear what fits.
- That dates play no part in a bed when none is set. The plain planner is also run without dates,
  and the packer is compared with its earlier, slower version.
- Forecasts. They use the same code as real calls and verdicts, but nothing is proved of their
  answers. Each random season ends by doing just what its forecast supposes, and checks that every
  assembly becomes ready when it said.
- That an assembly whose pieces are all one size is completed if they fit in rows and columns.
- That the first part on an empty plate gets at least the copies that plain rows would give it.
- What SUBMIT, ORDER, SCRAP, REMOVE, RETIRE, DUE, VISIT and CANCEL accept and change, beyond the
  rules above, along with STUCK, reading requests and writing replies. Random seasons of requests
  are compared with a model that sees only the protocol's text. It checks `no-time` by playing the
  coming visits.
- That a new assembly has no date, even if an earlier one had its name.
- Time zones and offsets, logging in, the limits, and that no token is sent back, logged or saved.
- That an unfinished line gets its error and changes nothing. A file is cut at every byte.
- That confirmed changes survive crashes, power failures and a full disk, and that requests which
  arrive together don't interfere.
- The largest spool that the limits allow, where the slowest request other than FORECAST took about
  0.5 s. A forecast of the largest size that's never refused took 0.4 s, or up to 4 s with parts
  that were chosen to be slow to pack.
