# Robot Parts Print Spool

This is a TCP server that decides what a robotics club's 3D printers should print next. Students
submit the parts of their assemblies, and say when they'll visit the shop. When a printer calls in,
it gets a *bed*, which is a plateful of pieces that will finish before someone is next there. A bed
favors what's due first, and then the pieces that complete a whole assembly. Students mark each
piece good or failed, and only the failed ones are printed again.

## Running it

This example takes a robot's arm from its order until it's ready to build. Run it in one bash
session, at the top of a fresh copy of the project.

First build the server, make tokens for a student and a printer, and start it in your time zone:

    stet build
    ann_token=$(openssl rand -hex 16) prusa_token=$(openssl rand -hex 16)
    export STUDENTS=ann:$ann_token PRINTERS=prusa:$prusa_token
    TZ=America/New_York tmp/main --listen 127.0.0.1:7000 --data data 2> spool.log &
    sleep 2

It prints `listening on 127.0.0.1:7000`, or else spool.log says what's wrong. Any program that sends
lines can now connect, such as `nc 127.0.0.1 7000`. Here bash itself opens one connection for Ann
and one for the Prusa, and `ask` sends a request and prints its reply:

    exec 3<>/dev/tcp/127.0.0.1/7000 4<>/dev/tcp/127.0.0.1/7000
    ask() {
      echo "$2" >&$1
      read -r -u $1 status rest && echo "$status $rest"
      if [[ $status = OK && $rest != 0 ]]; then head -n $rest <&$1; fi
    }
    ann() { ask 3 "$*"; }
    prusa() { ask 4 "$*"; }

From here on, type what follows each `$`. Ann orders a beam and two claws, and says that she'll be
back in three hours. The Prusa calls in, and gets all three pieces:

    $ ann LOGIN student $ann_token
    OK 1
    student ann
    $ ann SUBMIT arm/beam 210x40 pla 1h 1
    OK 1
    part arm/beam design=1 size=210x40 material=pla time=60m ordered=1 good=0 printing=0 waiting=1
    $ ann SUBMIT arm/claw 40x30 pla 45m 2
    OK 1
    part arm/claw design=2 size=40x30 material=pla time=45m ordered=2 good=0 printing=0 waiting=2
    $ ann VISIT +3h
    OK 1
    visit 2027-01-08T18:00:00-05:00 student=ann
    $ prusa LOGIN printer $prusa_token
    OK 1
    printer prusa
    $ prusa CALL 220x220 5 3 10m pla
    OK 4
    bed 1 printer=prusa material=pla start=2027-01-08T15:00:00-05:00 finish=2027-01-08T17:40:00-05:00 unload=2027-01-08T18:00:00-05:00
    piece 1 part=arm/beam design=1 at=5,5 size=210x40 turned=no state=printing
    piece 2 part=arm/claw design=2 at=5,48 size=30x40 turned=yes state=printing
    piece 3 part=arm/claw design=2 at=5,91 size=30x40 turned=yes state=printing

You needn't wait for the print. Ann marks one claw failed and the rest good, so the Prusa's next bed
has just that claw. Once it's good too, the arm is ready:

    $ ann FAILED 1 3
    OK 2
    piece 3 part=arm/claw design=2 at=5,91 size=30x40 turned=yes state=failed
    assembly arm ready=no ordered=3 good=0 printing=2 waiting=1
    $ ann GOOD 1 rest
    OK 3
    piece 1 part=arm/beam design=1 at=5,5 size=210x40 turned=no state=good
    piece 2 part=arm/claw design=2 at=5,48 size=30x40 turned=yes state=good
    assembly arm ready=no ordered=3 good=2 printing=0 waiting=1
    $ prusa CALL 220x220 5 3 10m pla
    OK 2
    bed 2 printer=prusa material=pla start=2027-01-08T15:01:00-05:00 finish=2027-01-08T15:56:00-05:00 unload=2027-01-08T18:00:00-05:00
    piece 1 part=arm/claw design=2 at=5,5 size=40x30 turned=no state=printing
    $ ann GOOD 2 rest
    OK 2
    piece 1 part=arm/claw design=2 at=5,5 size=40x30 turned=no state=good
    assembly arm ready=yes ordered=3 good=3 printing=0 waiting=0
    $ ann READY
    OK 1
    assembly arm ready=yes ordered=3 good=3 printing=0 waiting=0

Stop the server with `kill $!`.

For a whole club, STUDENTS and PRINTERS are lists of `name:token`, separated by commas. Give each
student and each printer a different name and token, and keep the lists, since the server reads them
at every start. Tokens travel unencrypted, so listen only on a network that you trust.

## Backups

Everything but the tokens is saved in the `--data` folder, so keep a backup of it on another
machine. **Stop the server before you copy or restore that folder,** and restore it by replacing it
whole. The server can't always tell that its data was damaged from outside. A file that was cut
short can open with changes missing, and a backup that's copied over a running server's data can
lose what the server confirms next.

Data from before there were due dates opens with none. A server from that time refuses this one's
data, so make a backup before you upgrade if you may go back.

## The protocol

A request is one line, and case is ignored except in a token. The first has to be
`LOGIN student TOKEN` or `LOGIN printer TOKEN`. A reply is `OK n` and then n lines, or
`ERR word explanation`, with one of the words under [Errors](#errors).

Every line has to end with a newline, even a LOGIN or the last in a file. If you close your sending
side partway through one, it may have been cut off, so it isn't carried out. It gets
`ERR unfinished`, after the replies to the lines before it, and then the connection closes.

Lengths are whole millimeters, so round up. A time is `45m`, `2h` or `1h30m`. A *when* is `+2h`, or
`2027-01-09T15:30` in the server's time zone, or that with an offset. It's one moment, and not a
range. CANCEL needs the exact second, so give it the time that VISITS shows.

An offset with a minus sign gets `ERR bad` unless it's the server's own at that moment, since
`T11:00-01:00` or `T18-15` is more likely a range or a slip. To give another zone's time, use `Z` or
an offset with a plus sign. A slip that happens to end in the server's own offset can't be caught:
in a New York winter, `T18-05` is 18:00.

| A student sends | To |
|-|-|
| `SUBMIT assembly/part WIDTHxDEPTH material time copies` | Order a part. The time is for one copy |
| `REVISE assembly/part WIDTHxDEPTH material time` | Supersede its design, and print every copy again |
| `ORDER assembly/part copies` | Change the number ordered, but not to fewer than are good or printing |
| `SCRAP assembly/part copies` | Print good copies again, after they're broken or lost |
| `MOVE assembly/part assembly/part` | Give a part the second name, which has to be free. It keeps its design, its design's number and its counts |
| `REMOVE assembly/part`, `RETIRE assembly` | Drop a part, or a whole assembly |
| `DUE assembly when`, `DUE assembly none` | Set or clear the date that it's needed by. Its line then ends with `due=TIME` |
| `VISIT when`, `CANCEL when` | Say that they'll be there to unload, or take that back |
| `GOOD bed piece...`, `FAILED bed piece...` | Acknowledge pieces by number. `rest` is all that haven't been |

| Anyone sends | To see |
|-|-|
| `ASSEMBLIES`, `READY` | Every assembly, or those that are ready to build |
| `PARTS assembly` | Its parts, and their counts |
| `STUCK` | The waiting parts that no printer can take: `too-big`, `not-loaded`, `no-time` or `no-printer` |
| `FORECAST` | When each assembly will be ready, if nothing fails |
| `VISITS`, `PRINTERS`, `BED printer`, `HELP` | The coming visits, the printers, a printer's latest bed, the commands |

A printer sends `CALL WIDTHxDEPTH margin gap warm-up material`, with its plate's size, the margin at
its edges, the gap between pieces, the time that each bed takes beyond its pieces, and what's
loaded. It gets a bed to start at once. A piece's `design` says which file to print, `at` is its
front left corner, and `size` is after any quarter turn. Or it gets `idle` and a reason, and should
call again later:

- `no-visit`: nobody has said that they're coming.
- `nothing-fits`: no waiting copy suits its material, its plate and the time until the next visit.
- `not-unloaded`: its last bed has pieces that nobody has acknowledged. If it never received that
  bed, it can fetch it with `BED`. If it's then too late or the material has changed, a student
  requeues the pieces with `FAILED bed rest`.

### Errors

An error changes nothing, except that after `ERR unsure`, or no reply, the change may have been
saved. If the connection broke, it may still be on its way to the disk, so give it a few seconds
before you look. NOTES.md gives the limits on sizes and counts.

| Word | What it means |
|-|-|
| `unknown` | There's no such command. HELP lists them. |
| `usage` | The command has too many words or too few. The reply gives its form. |
| `bad` | A word is malformed or out of range. The reply says what was expected. |
| `missing` | There's no such part, assembly, bed or piece, or no such visit of yours. |
| `forbidden` | A student sent CALL, or a printer sent any other change. |
| `exists` | A part already has the name that SUBMIT or MOVE would give. |
| `settled` | A piece already has the opposite verdict. |
| `started` | ORDER asked for fewer copies than are already good or printing. |
| `fewer` | SCRAP named more copies than are good. |
| `past` | The visit or the due date isn't in the future. |
| `full` | The spool has reached its limit of parts, or of coming visits. |
| `large` | The forecast took too long. |
| `unsaved` | The change couldn't be saved, as when the disk is full. It's safe to send it again. |
| `unsure` | The change may or may not have been saved, so look before you send it again. |

After any of these four, the server also closes the connection:

| Word | What it means |
|-|-|
| `login` | The first line wasn't a LOGIN with a token that's accepted for that role. |
| `unfinished` | The last line had no newline. |
| `long` | A line was too long. |
| `crowded` | The server has too many connections. |

### Due dates

Assemblies that are due at the same moment form a group, and the undated ones form the last. A bed
serves the earliest group first, with whole assemblies and then single copies, and the next gets
what's left. Two requests with `+2h` may fall in different seconds, so write the time out to put
assemblies in one group. A date stays in force until it's cleared, or its assembly has no parts
left, even after it has passed or the assembly is ready.

A part that's moved is served by the date of the assembly that it joins. A new assembly has none,
even if every part of a dated one moves there. Renaming a part within its assembly leaves the date
alone.

### Forecasts

FORECAST has a line for each assembly, by date with the undated last, and then by name:

    forecast drive expected=2027-01-08T21:00:00-05:00 left=0 due=2027-01-08T22:00:00-05:00 on-time=yes
    forecast hook expected=none left=1

`expected` is `now` if it's ready already, or the visit at which it becomes ready, or `none`. `left`
counts its copies that still aren't good after the last visit. It's on time if it's ready already,
or is expected no later than its date.

**A forecast supposes no failures,** so leave some time to spare. It also supposes that:
- The printers are those that have called in and can still log in, each as it last reported.
- Each free printer calls now, in order of name.
- At each visit, every finished bed of theirs is unloaded, with its unacknowledged pieces all good.
  One second later, each free printer calls again.

Other requests go on while a forecast is worked out. It's never refused with up to 500 parts, 2,000
copies that aren't yet good, 200 coming visits and three printers. Beyond that, one that isn't done
in four seconds gets `ERR large`.

## How sure it is

SPEC.md makes three promises.

1. **Parts on a bed never overlap or cross its margins, and they all use the loaded material.** This
   is proved. Each piece on a new bed has the size of its part's current design, is inside the
   margins and at least the gap from the others, and uses the material that the printer reported.
2. **Good, printing and waiting copies add up to the number ordered.** This is proved. It's also
   proved that, starting from an empty spool, a part's printing copies are its current design's
   unacknowledged pieces on the beds.
3. **A superseded design never counts toward a finished assembly.** This is proved. A new or revised
   design gets a number higher than any before, and starts with no good copies. A superseded piece
   changes no count. An assembly is in READY exactly when every copy of each of its parts is good.

Random seasons of requests test all three too, against a model that sees only the protocol's text.
`stet prove --thorough` checks the proofs, and `stet test --thorough --scripts` runs the tests.

The proofs cover what the spool decides, but not reading a request, writing its reply or saving to
the disk, and they assume that Stet's store works as it says. Any change can also fail from a full
disk or an internal error. For roles, verdicts, REVISE, MOVE, READY, and a new bed's printer, setup
and deadline, it's proved that the spool acts on the request just as it was read. For the rest,
that's only tested.

### Also proved

- **Time.** A bed ends no later than the earliest visit that was still to come when it was planned.
  Its finish is the whole second in which it ends. That BED shows that second, and that FORECAST and
  STUCK go by it, is only tested.
- **Beds.** A bed stays until all of its pieces are acknowledged, and its number isn't used again. A
  printer is idle only for the reason that it's given. A copy is left waiting only if the bed
  couldn't take it, even before any piece of a later group went on.
- **Whole assemblies.** If the packer finds that an empty bed could hold all the waiting copies of
  an assembly in the earliest group, the bed gets them all, or all those of another in that group
  with no more print time left. The packer can miss a way to fit two or more copies. The proof is of
  the bed's plan, with fewer than 50,000 of that group's copies waiting, and says nothing once it
  has none waiting. That later groups get whole assemblies too is only tested.
- **Counts.** A call starts one waiting copy for each piece. A verdict is final, changes just the
  pieces that it selects, and counts once. While a part keeps its design, only GOOD adds to its good
  copies, and only SCRAP takes from them. That no request discards a design by mistake is only
  tested.
- **Moves.** A student can move any part to any free name. It keeps its design, its counts and its
  pieces, and no other part changes. A move that's refused changes nothing. That the store saves a
  move when the spool is full is only tested.
- **Dates.** An assembly's date is changed only by a DUE, REMOVE or RETIRE that names it, or a MOVE
  of one of its parts. With no dates set, all assemblies are one group.
- **Roles.** The only change that a printer can make is CALL, and a student can't make that one.

The server also checks every change against the five rules in src/state/bookkeeping.stet, which tie
the parts' counts to the pieces on the beds, and doesn't save one that breaks them.

### Only tested

- The rest of the order in which a bed is filled is compared with a plain planner's, with dates and
  without. That test uses only parts as wide as the plate, where it's clear what fits.
- The packer is compared with a plain, slower one. Other tests check that an assembly of one size is
  completed if it fits in rows and columns, and that the first part on an empty plate gets at least
  what plain rows would give it.
- Nothing is proved of a forecast's answers, though it uses the same code as real calls and
  verdicts. Each random season ends by doing just what its forecast supposes, and checks that every
  assembly becomes ready when it said.
- The seasons and examples cover STUCK, and whatever else SUBMIT, ORDER, SCRAP, REMOVE, RETIRE, DUE,
  VISIT and CANCEL accept and change. They check that a new assembly has no date, even if an earlier
  one had its name.
- Tests cover time zones and offsets, logging in, the limits and unfinished lines, and check that no
  token is sent back, logged or saved.
- Simulations check that confirmed changes survive crashes, power failures and a full disk, and that
  requests which arrive together don't interfere.
- On the largest spool that the limits allow, the slowest request other than FORECAST took about
  0.5 s. A forecast of the largest size that's never refused took 0.4 s, or up to 4 s with parts
  that were chosen to be slow to pack.
