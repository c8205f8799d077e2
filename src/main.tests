// These tests run the real main on a simulated network, disk and clock.
import net
import tasks
import server/scenarios {
  checkpoint, close, power_loss, send_sigterm, set_disk_fault, start, write_bytes,
}
import ./helpers { field, subject, usual_call }

with scenarios

const students: List<Text> = ["ann", "bo", "cy"]
const printers: List<Text> = ["prusa", "ender", "voron"]

fn token_of(name: Str) -> Text { "Made-Up-Token-For-{name}" }
fn token_list(names: [Text]) -> Text { names.map(name => "{name}:{token_of(name)}").join(",") }

// Starts the server. Each student and printer is logged in, on a connection with its own name.
fn with_server(scenario: fn(), other_settings: List<Text> = []) {
  settings: List<Text> = [
    "--listen",
    "127.0.0.1:8090",
    "STUDENTS={token_list(students)}",
    "PRINTERS={token_list(printers)}",
  ]
  scenarios.run(main, settings: settings + other_settings, () => {
    for name in students + printers { log_in(name) }
    scenario()
  })
}

fn log_in(name: Str) {
  role = if students.has(name) { "student" } else { "printer" }
  expect send(name, "LOGIN {role} {token_of(name)}") == "OK 1\n{role} {name}"
}

// Sends a request on the named connection, which stays open. Returns the reply, which is empty if
// there wasn't one.
fn send(connection: Str, request: Str) -> Text {
  write_bytes(connection, "{request}\n", 10s).bytes().utf8_lossy().trim_end()
}

// Sends requests that have to succeed.
fn run(connection: Str, requests: [Str]) {
  for request in requests { expect send(connection, request).starts_with("OK") }
}

// Returns the visit's time, as the server writes it.
fn plan_visit(when: Str) -> Text { subject(send("ann", "VISIT {when}").lines()[1]) }

test "a submitted part survives a power failure" {
  with_server(() => {
    expect send("ann", "SUBMIT arm/claw 40x30 PLA 1h5m 2") == """
      OK 1
      part arm/claw design=1 size=40x30 material=pla time=65m ordered=2 good=0 printing=0 waiting=2
      """

    power_loss()
    start([])
    close("bo")
    log_in("bo")
    expect send("bo", "SUBMIT arm/claw 40x30 pla 5m 2").starts_with("ERR exists")
  })
}

fn lose_power_and_log_in() {
  power_loss()
  start([])
  for name in ["ann", "bo", "prusa"] {
    close(name)
    log_in(name)
  }
}

// Returns all that the server will say about its data.
fn listings() -> List<Text> {
  ["ASSEMBLIES", "PARTS arm", "PARTS lift", "VISITS", "PRINTERS", "BED prusa"].map(
    query => send("bo", query)
  )
}

test "every kind of change survives a power failure just after its reply" {
  with_server(() => {
    for (name, request) in [
      ("ann", "SUBMIT arm/claw 40x30 pla 1h 3"),
      ("ann", "SUBMIT lift/drum 40x30 tpu 1h 1"),
      ("prusa", "CALL 180x180 5 3 10m tpu"),  // It stays idle, but its setup is saved.
      ("ann", "VISIT 2030-01-01T09:00Z"),
      ("prusa", usual_call()),
      ("ann", "DUE arm +5h"),
      ("ann", "DUE lift +6h"),
      ("ann", "DUE arm none"),
      ("ann", "GOOD 1 1 2"),
      ("ann", "MOVE arm/claw lift/hook"),
      ("ann", "MOVE lift/hook arm/claw"),
      ("ann", "SCRAP arm/claw 1"),
      ("ann", "ORDER arm/claw 4"),
      ("ann", "REVISE arm/claw 41x30 pla 1h"),
      ("ann", "FAILED 1 rest"),
      ("prusa", usual_call()),
      ("ann", "CANCEL 2030-01-01T09:00Z"),
      ("ann", "REMOVE lift/drum"),
      ("ann", "RETIRE arm"),
    ] {
      earlier = listings()
      expect send(name, request).starts_with("OK")
      confirmed = listings()
      expect confirmed != earlier

      lose_power_and_log_in()
      expect listings() == confirmed
    }

    // The numbers of beds and designs went on from where they were.
    expect send("bo", "BED prusa").starts_with("OK 5\nbed 2 ")
    expect send("bo", "SUBMIT arm/claw 40x30 pla 1h 3").contains(" design=4 ")
  })
}

test "a forecast changes nothing, and a ready assembly keeps its date through a restart" {
  with_server(() => {
    submission = "SUBMIT badge/tag 20x20 pla 30m 1"
    visit = plan_visit("+3h")
    expect send("prusa", usual_call()).contains("idle")
    run("ann", [submission, "DUE badge {visit}"])
    before = listings()
    expect send("ann", "FORECAST")
      == "OK 1\nforecast badge expected={visit} left=0 due={visit} on-time=yes"
    expect listings() == before
    expect send("prusa", usual_call()).starts_with("OK 2\nbed 1 ")
    expect send("ann", "GOOD 1 rest").starts_with("OK")

    lose_power_and_log_in()
    expect send("ann", "READY").ends_with("due={visit}")
    expect send("ann", "FORECAST")
      == "OK 1\nforecast badge expected=now left=0 due={visit} on-time=yes"
    run("ann", ["REMOVE badge/tag", submission])
    expect send("ann", "ASSEMBLIES").ends_with("waiting=1")
  })
}

test "a visit at a bed's stated finish unloads it, before and after a restart" {
  with_server(() => {
    expect send("ann", "SUBMIT arm/beam 210x40 pla 1h 1").starts_with("OK")
    next_day = plan_visit("+24h")
    scenarios.wait(each(0ms, 450ms))
    finish = field(send("prusa", usual_call()), "finish")
    run("ann", ["VISIT {finish}", "SUBMIT hook/tip 20x20 pla 1h 1"])
    due = field(send("ann", "DUE arm +2h"), "due")
    for _ in 0..2 {
      expect send("ann", "FORECAST") == """
        OK 2
        forecast arm expected={finish} left=0 due={due} on-time=yes
        forecast hook expected={next_day} left=0
        """
      expect send("ann", "STUCK") == "OK 0"
      lose_power_and_log_in()
    }
  })
}

test "a moved part keeps its good copies through a restart" {
  with_server(() => {
    run("prusa", [usual_call()])
    run("ann", [
      "SUBMIT drive/gear 20x20 pla 1h 4",
      "SUBMIT drvie/hub 20x20 pla 30m 1",
      "SUBMIT hook/tip 20x20 pla 1h 1",
      "VISIT +3h",
      "VISIT +6h",
      "VISIT +9h",
    ])
    run("prusa", [usual_call()])
    run("ann", ["GOOD 1 rest", "MOVE drvie/hub drive/hub"])

    lose_power_and_log_in()
    hook = "assembly hook ready=yes ordered=1 good=1 printing=0 waiting=0"
    expect send("ann", "ASSEMBLIES")
      == "OK 2\nassembly drive ready=no ordered=5 good=2 printing=0 waiting=3\n{hook}"
    expect send("ann", "READY") == "OK 1\n{hook}"
  })
}

test "when several students submit the same part at once, one succeeds" {
  with_server(() => {
    replies = simulate(
      only: [],
      () => tasks.map(students, name => send(name, "SUBMIT arm/claw 40x30 pla 5m 2")),
    )
    expect replies.count(reply => reply.starts_with("OK 1")) == 1
    expect replies.count(reply => reply.starts_with("ERR exists")) == 2
  })
}

test "a line that's too long ends the connection" {
  with_server(() => {
    reply = write_bytes("ann", "x".repeat(5_000), 1s)
    expect reply.bytes() == "ERR long a line may have 4096 bytes\n"
    expect reply.is_closed()
  })
}

test "a request that's cut off isn't run, even if what arrived makes sense" {
  with_server(() => {
    start_two_claws()
    _ = write_bytes("ann", "GOOD 1 1", 1s)
    close("ann")
    wait_for_earlier_changes("bo")
    expect send("bo", "PARTS arm").ends_with("good=0 printing=2 waiting=0")
  })
}

// Sends the text on a new connection, and closes its sending side. Returns all that comes back
// before the server closes the other side.
fn send_file(text: Str) -> Text {
  socket = net.connect("127.0.0.1", 8090)
  socket.add(text.bytes)
  Net.shutdown(socket)

  var received = List<u8>()
  while socket.next() is some(bytes) { received.extend(bytes) }
  received.utf8_lossy()
}

const unfinished = "ERR unfinished a line has to end with a newline\n"

test "a file's last line gets an error if it has no newline, and isn't run" {
  with_server(() => {
    beam = "part arm/beam design=1 size=210x40 material=pla time=60m ordered=1 good=0 printing=0 waiting=1"
    claw = "part arm/claw design=2 size=40x30 material=pla time=45m ordered=2 good=0 printing=0 waiting=2"
    (ending, last_reply, listed) =
      each(("", "{unfinished}", "OK 1\n{beam}"), ("\n", "OK 1\n{claw}\n", "OK 2\n{beam}\n{claw}"))

    file = """
      LOGIN student {token_of("ann")}
      SUBMIT arm/beam 210x40 pla 1h 1
      SUBMIT arm/claw 40x30 pla 45m 2{ending}
      """
    expect send_file(file) == "OK 1\nstudent ann\nOK 1\n{beam}\n{last_reply}"
    wait_for_earlier_changes("bo")
    expect send("bo", "PARTS arm") == listed
  })
}

test "a LOGIN with no newline gets just that error" {
  with_server(() => {
    expect send_file("LOGIN student {token_of("ann")}") == unfinished
  })
}

test "wherever a file is cut, each line that was begun gets a reply, and only whole ones are run" {
  set_time_limit(120s)
  claw = "OK 1\npart arm/claw design=1 size=40x30 material=pla time=45m"
  (twelve, thirty) = (
    "{claw} ordered=12 good=0 printing=0 waiting=12",
    "{claw} ordered=30 good=0 printing=0 waiting=30",
  )
  missing = "ERR missing there's no such assembly"

  // Each line, its reply, and what PARTS says after it. Several would make sense if cut short.
  steps: List<(Text, Text, Text)> = [
    ("LOGIN student {token_of("ann")}\n", "OK 1\nstudent ann", missing),
    ("SUBMIT arm/claw 40x30 pla 45m 12\n", twelve, twelve),
    ("ORDER arm/claw 30\r\n", thirty, thirty),
    (" \n", "ERR unknown there's no such command, and HELP lists them", thirty),
    ("RETIRE arm2\n", missing, thirty),
    ("RETIRE arm\n", "OK 0", missing),
  ]
  whole = steps[..each(0..=steps.size)]
  begun: Text = match steps.get(whole.size) {
    some((line, _, _)) => line[..each(0..line.size)]
    none => ""
  }

  with_server(() => {
    expect send_file(whole.map(step => step.0).join("") + begun)
      == whole.map(step => "{step.1}\n").join("") + if begun.is_empty() { "" } else { unfinished }
    wait_for_earlier_changes("bo")
    expect send("bo", "PARTS arm") == (whole.last()?.2 else missing)
  })
}

test "a web page's request gets no reply" {
  with_server(() => {
    expect send_file(each("POST / HTTP/1.1\r\nHost: spool\r\n\r\n", "POST / HTTP/1.1\r\n\r\nREADY"))
      == ""
  })
}

test "a connection is closed once it has been silent for 30 minutes" {
  with_server(() => {
    scenarios.wait(29m)
    expect send("ann", "READY") == "OK 0"
    scenarios.wait(2m)
    expect write_bytes("bo", "", 1s).is_closed()
  })
}

test "a shutdown doesn't wait for an idle client" {
  with_server(() => {
    expect send("ann", "SUBMIT arm/claw 40x30 pla 5m 2").starts_with("OK")
    since = checkpoint()
    send_sigterm()
    expect since.exit_codes() == [0]
    expect checkpoint().at - since.at < 1000
  })
}

test "a connection that doesn't begin with a good LOGIN is closed, and its lines aren't run" {
  with_server(() => {
    greeting: Text = each(
      "READY",
      "LOGIN student",
      "HELLO student {token_of("ann")}",
      "LOGIN student wrong",
      "LOGIN student {token_of("prusa")}",
      "LOGIN printer {token_of("ann")}",
    )
    reply = write_bytes("stranger", "{greeting}\nSUBMIT arm/claw 40x30 pla 5m 2\n", 1s)
    expect reply.bytes() == "ERR login begin with LOGIN, student or printer, and your token\n"
    expect reply.is_closed()
    expect send("ann", "ASSEMBLIES") == "OK 0"
  })
}

test "a token is never sent back, logged or saved" {
  with_server(() => {
    since = checkpoint()
    token = token_of("ann")
    start_two_claws()
    replies = [
      send("stranger", "LOGIN printer {token}"),
      send("newcomer", "LOGIN student {token}"),
      send("ann", "LOGIN student {token}"),
      send("ann", "{token}"),
      send("ann", "VISIT {token}"),
    ] + listings()
    for secret in ["Made-Up-Token", "made-up-token"] {
      expect not replies.any(reply => reply.contains(secret))
      expect not since.was_logged(secret)
      expect scenarios.count_writes_containing(secret) == 0
    }
  })
}

test "a printer can't submit a part, and a typo doesn't end a connection" {
  with_server(() => {
    expect send("prusa", "SUBMIT arm/claw 40x30 pla 5m 2")
      == "ERR forbidden only a student may do that"
    expect send("prusa", "ASEMBLIES").starts_with("ERR unknown")
    expect send("prusa", "assemblies\r") == "OK 0"
  })
}

test "the server doesn't start with a shared token or a name that it can't print" {
  scenarios.run(main, autostart: false, () => {
    setting = each("STUDENTS=ann:a-token-that-is-shared", "STUDENTS=Ann Lee:a-token-of-her-own")
    since = checkpoint()
    start(["--listen", "127.0.0.1:8090", "PRINTERS=prusa:a-token-that-is-shared", setting])
    expect since.exit_codes() == [2]
  })
}

fn restart_with_only_prusa() {
  send_sigterm()
  start(["PRINTERS={token_list(["prusa"])}"])
  close("ann")
  log_in("ann")
}

test "STUCK doesn't count on a printer that the club has removed" {
  with_server(() => {
    run("prusa", [usual_call()])
    run("voron", ["CALL 350x350 5 3 10m pla"])
    run("ann", ["SUBMIT arm/beam 300x20 pla 1h 1", "VISIT +9h"])
    expect send("ann", "STUCK") == "OK 0"

    restart_with_only_prusa()
    expect send("ann", "STUCK").ends_with("reason=too-big")
    expect send("stranger", "LOGIN printer {token_of("voron")}").starts_with("ERR login")
  })
}

test "a removed printer's bed can still be found and acknowledged" {
  with_server(other_settings: ["TZ=EST5EDT,M3.2.0,M11.1.0"], () => {
    run("ann", ["SUBMIT arm/claw 40x30 pla 45m 2", "VISIT +3h"])
    bed = send("voron", usual_call())
    expect bed.starts_with("OK 3\nbed 1 ")

    restart_with_only_prusa()
    expect send("ann", "PRINTERS")
      == "OK 1\nprinter voron size=220x220 margin=5 gap=3 warm-up=10m material=pla bed=1"
    expect send("ann", "BED voron") == bed
    expect send("ann", "STUCK") == "OK 0"
    run("ann", ["GOOD 1 rest"])
    expect send("ann", "READY")
      == "OK 1\nassembly arm ready=yes ordered=2 good=2 printing=0 waiting=0"
  })
}

test "printers that call at once never share a copy" {
  with_server(() => {
    run("ann", ["SUBMIT arm/plate 200x200 pla 1h 2", "VISIT +9h"])
    replies = simulate(only: [], () => tasks.map(printers, name => send(name, usual_call())))
    expect replies.count(reply => reply.starts_with("OK 2\nbed")) == 2
    expect replies.count(reply => reply.contains("reason=nothing-fits")) == 1
    expect send("ann", "PARTS arm").ends_with("ordered=2 good=0 printing=2 waiting=0")
  })
}

// Leaves two claws printing on bed 1.
fn start_two_claws() {
  run("ann", ["SUBMIT arm/claw 40x30 pla 1h 2", "VISIT +9h"])
  expect send("prusa", usual_call()).starts_with("OK 3\nbed 1")
}

test "when students disagree about a piece at once, one verdict counts" {
  with_server(() => {
    start_two_claws()
    (good, failed, failed_again) = simulate(
      only: [],
      () => tasks.all(
        () => send("ann", "GOOD 1 1"),
        () => send("bo", "FAILED 1 1"),
        () => send("cy", "FAILED 1 1"),
      ),
    )

    expect failed == failed_again
    if good.starts_with("OK") {
      expect failed == "ERR settled piece 1 is already marked good"
      expect send("ann", "PARTS arm").ends_with("good=1 printing=1 waiting=0")
    } else {
      expect good == "ERR settled piece 1 is already marked failed"
      expect send("ann", "PARTS arm").ends_with("good=0 printing=1 waiting=1")
    }
  })
}

test "a revision that races a verdict and a call leaves no old copy counted" {
  with_server(() => {
    start_two_claws()
    (revision, verdict, call) = simulate(
      only: [],
      () => tasks.all(
        () => send("ann", "REVISE arm/claw 50x30 pla 1h"),
        () => send("bo", "GOOD 1 rest"),
        () => send("ender", usual_call()),
      ),
    )

    expect revision.ends_with("ordered=2 good=0 printing=0 waiting=2")
    expect verdict.count("state=good") == 2
    expect verdict.contains("ready=yes") == not verdict.contains("superseded=yes")
    expect send("cy", "READY") == "OK 0"
    if call.contains("reason=nothing-fits") {
      expect send("cy", "PARTS arm").ends_with("good=0 printing=0 waiting=2")
    } else {
      expect call.count("design=2") == 2
      expect send("cy", "PARTS arm").ends_with("good=0 printing=2 waiting=0")
    }
  })
}

test "when two moves race a verdict, one succeeds and its part gets the good copies" {
  with_server(() => {
    start_two_claws()
    (to_lift, to_wing, verdict) = simulate(
      only: [],
      () => tasks.all(
        () => send("ann", "MOVE arm/claw lift/claw"),
        () => send("bo", "MOVE arm/claw wing/claw"),
        () => send("cy", "GOOD 1 rest"),
      ),
    )

    (winner, refusal) = if to_lift.starts_with("OK") {
      ("lift", to_wing)
    } else {
      ("wing", to_lift)
    }

    expect refusal == "ERR missing there's no such part"
    expect verdict.count("state=good\n") == 2
    expect send("cy", "ASSEMBLIES")
      == "OK 1\nassembly {winner} ready=yes ordered=2 good=2 printing=0 waiting=0"
  })
}

test "a forecast that races a failure and a call sees each change whole or not at all" {
  with_server(() => {
    start_two_claws()
    (outlook, verdict, _) = simulate(
      only: [],
      () => tasks.all(
        () => send("ann", "FORECAST"),
        () => send("bo", "FAILED 1 rest"),
        () => send("prusa", usual_call()),
      ),
    )

    // Whichever comes first, there's time to print both claws before the visit.
    expect verdict.starts_with("OK")
    expect outlook.ends_with("left=0") and outlook == send("cy", "FORECAST")
  })
}

// Changes are saved in order, so once this one is confirmed, no earlier one is still on its way.
fn wait_for_earlier_changes(connection: Str) {
  expect send(connection, "VISIT +700h").starts_with("OK")
}

test "a bed is saved whole if its printer is cut off, and isn't shown until it's on disk" {
  with_server(() => {
    run("ann", ["SUBMIT arm/claw 40x30 pla 1h 2", "VISIT +9h"])
    set_disk_fault(:slow(2s))
    expect write_bytes("prusa", "{usual_call()}\n", 500ms).bytes().is_empty()
    close("prusa")
    expect send("ann", "BED prusa").starts_with("ERR missing")
    expect send("ann", "PARTS arm").ends_with("printing=0 waiting=2")

    wait_for_earlier_changes("ann")
    expect send("ann", "BED prusa").starts_with("OK 3")
    expect send("ann", "PARTS arm").ends_with("printing=2 waiting=0")
  })
}

// ## Faults
// Each of these runs many times, with a crash, a power loss, a full disk or a failed sync at each
// write and sync in turn.

test "whatever fails, a bed is saved whole or not at all, and one that was sent is kept" {
  with_server(() => {
    run("ann", ["SUBMIT arm/claw 40x30 pla 1h 2", "VISIT +9h"])
    reply = simulate(() => send("prusa", usual_call()))

    expect send("later", "LOGIN student {token_of("bo")}").starts_with("OK")
    if not reply.starts_with("OK") and not reply.starts_with("ERR unsaved") {
      wait_for_earlier_changes("later")
    }

    bed = send("later", "BED prusa")
    if reply.starts_with("OK") { expect bed == reply }
    if reply.starts_with("ERR unsaved") { expect bed.starts_with("ERR missing") }

    counts = if bed.starts_with("OK 3") { "printing=2 waiting=0" } else { "printing=0 waiting=2" }
    expect send("later", "PARTS arm").ends_with(counts)
  })
}

test "whatever fails, a verdict that's sent again counts once and is kept" {
  with_server(() => {
    start_two_claws()
    reply = simulate(() => send("ann", "FAILED 1 2"))

    expect send("later", "LOGIN student {token_of("bo")}").starts_with("OK")
    if not reply.starts_with("OK") { expect send("later", "FAILED 1 2").starts_with("OK") }

    power_loss()
    start([])
    expect send("last", "LOGIN student {token_of("cy")}").starts_with("OK")
    expect send("last", "PARTS arm").ends_with("ordered=2 good=0 printing=1 waiting=1")
  })
}

test "whatever fails, a part and its pieces move together or not at all" {
  with_server(() => {
    start_two_claws()
    reply = simulate(() => send("ann", "MOVE arm/claw arm/hook"))

    expect send("later", "LOGIN student {token_of("bo")}").starts_with("OK")
    if not reply.starts_with("OK") and not reply.starts_with("ERR unsaved") {
      wait_for_earlier_changes("later")
    }

    listed = send("later", "PARTS arm")
    name = if listed.contains("arm/hook") { "arm/hook" } else { "arm/claw" }
    if reply.starts_with("OK") { expect listed == reply }
    if reply.starts_with("ERR unsaved") { expect name == "arm/claw" }
    expect listed.starts_with("OK 1\npart {name} ")
    expect send("later", "BED prusa").count("part={name} ") == 2
  })
}

test "while the disk is full, changes are refused and reads go on" {
  with_server(() => {
    start_two_claws()
    set_disk_fault(:full)
    expect send("ann", "GOOD 1 rest") == "ERR unsaved nothing was changed"
    expect send("bo", "READY") == "OK 0"

    set_disk_fault(:ok)
    expect send("ann", "GOOD 1 rest").ends_with("ready=yes ordered=2 good=2 printing=0 waiting=0")
  })
}

test "a change whose sync fails is told that it may have been saved" {
  with_server(() => {
    set_disk_fault(:error)
    expect write_bytes("ann", "VISIT +3h\n", 10s).bytes()
      == "ERR unsure the change may have been saved, so look before you send it again\n"
  })
}
