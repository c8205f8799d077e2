// Runs the built server, for what a simulation can't show: real sockets, speed and memory.
import exec
import net
import settings
import tasks
import unix

unique type Client { socket: net.Conn, unread: List<u8> = [] }

fn Client.log_in(port: net.Port, role: Str, name: Str) -> Client {
  var client = Client { socket: net.connect("127.0.0.1", port) }
  _ = client.ask("LOGIN {role} made-up-token-for-{name}")
  client
}

fn Client.read_line(edit self) -> Text {
  loop {
    if @unread.find('\n') is some(end) {
      line = @unread[..end].utf8_lossy()
      @unread.remove_range(0, end + 1)
      return line
    }

    @unread.extend(@socket.next() else panic("the server closed the connection"))
  }
}

fn Client.send(self, request: Str) { @socket.add("{request}\n".bytes) }

// Reads a reply that has to be OK, and returns its lines.
fn Client.receive(edit self) -> List<Text> {
  status = @read_line()
  count = status.strip_prefix("OK ")?.to_int() else panic("the server refused: {status}")
  var lines = List<Text>()
  for _ in 0..count { lines.push(@read_line()) }
  lines
}

fn Client.ask(edit self, request: Str) -> List<Text> {
  @send(request)
  @receive()
}

fn check_many_clients(port: net.Port) {
  var clients = List<Client>()
  for _ in 0..100 { clients.push(Client.log_in(port, "student", "ann")) }
  for i, client in clients { client.send("SUBMIT arm/part-{i} 40x30 pla 5m 2") }
  for edit client in clients { _ = client.receive() }

  if clients[0].ask("PARTS arm").size != 100 { panic("a part was lost") }
  _ = clients[0].ask("RETIRE arm")
}

// The longest line that's allowed comes last, with no newline, behind more replies than the server
// holds back.
fn check_unfinished_file(port: net.Port) {
  var client = Client.log_in(port, "student", "ann")
  client.socket.add(("HELP\n".repeat(200) + "SUBMIT arm/claw 40x30 pla 5m 2".pad_end(4_096)).bytes)
  Net.shutdown(client.socket)

  for _ in 0..200 { _ = client.receive() }
  if not client.read_line().starts_with("ERR unfinished") { panic("the last line got no error") }
  if not client.unread.is_empty() or client.socket.next() is not none {
    panic("the connection should have closed")
  }
}

// ## Forecasts

// Has three printers report this setup, and plans 200 visits that are this far apart.
fn begin_season(port: net.Port, edit student: Client, setup: Str, apart: Duration) {
  for name in ["prusa", "ender", "voron"] {
    var printer = Client.log_in(port, "printer", name)
    _ = printer.ask("CALL {setup}")
  }

  for i in 1..=200 { _ = student.ask("VISIT {Clock.now() + apart * i}") }
}

fn end_season(edit student: Client) {
  for line in student.ask("ASSEMBLIES") { _ = student.ask("RETIRE {line.words().list()[1]}") }
  for line in student.ask("VISITS") { _ = student.ask("CANCEL {line.words().list()[1]}") }
}

// This is the largest forecast that's never refused. Every printer gets a bed for every visit.
fn check_season_forecast(port: net.Port) {
  var student = Client.log_in(port, "student", "ann")
  begin_season(port, edit student, "220x220 5 3 10m petg", 200m)
  for i in 1..=500 {
    _ = student.ask("SUBMIT {long_name(i)}/{long_name(i)} 20x20 petg 1h 4")
    _ = student.ask("DUE {long_name(i)} +{i}h")
  }

  started = Clock.monotonic()
  lines = student.ask_timed("FORECAST")
  if Clock.monotonic() - started > 5s { panic("a season's forecast took too long") }

  // The 600 beds have three pieces each.
  for i in 1..=500 {
    if not lines[i - 1].contains(if i <= 450 { " left=0 " } else { " left=4 " }) {
      panic("just the first 450 assemblies should be printed")
    }
  }

  end_season(edit student)
}

// This is the slowest season that's known. On each of the 600 beds, three large assemblies nearly
// fit, and then a piece of a nearer one takes the whole plate.
fn check_hardest_season(port: net.Port) {
  var student = Client.log_in(port, "student", "ann")
  begin_season(port, edit student, "3250x3250 0 1 0m pla", 24h)
  for i in 0..152 { _ = student.ask("SUBMIT floor/{i} 3250x3250 pla 1m 4") }
  for i in 0..116 {
    size = "{100 + i * 37 % 101}x{100 + i * i * 11 % 103}"
    for name in ["arm", "base", "lift"] { _ = student.ask("SUBMIT {name}/{i} {size} pla 2m 4") }
  }

  if student.ask_timed("FORECAST").count(line => line.ends_with("left=464")) != 3 {
    panic("none of the large assemblies should get onto a bed")
  }

  end_season(edit student)
}

// ## The largest spool

const max_parts = 5_000
const max_visits = 2_000
const max_pieces = 500

fn long_name(number: Int) -> Text { "{number}".pad_start(40, 'x') }

fn Client.ask_timed(edit self, request: Str) -> List<Text> {
  started = Clock.monotonic()
  lines = @ask(request)
  Log.line("{request.first_bytes(40)}: {lines.size} lines in {Clock.monotonic() - started}")
  lines
}

fn Client.expect_lines(edit self, request: Str, count: Int) {
  if @ask_timed(request).size != count { panic("expected {count} lines") }
}

// This is the planner's hardest case. One assembly leaves many small spaces on the plate, and then
// each of the others looks as though it would fit, until most of its copies have been tried.
fn submit_near_misses(edit student: Client) {
  for i in 0..250 {
    _ = student.ask(
      "SUBMIT {long_name(0)}/{long_name(i)} {3 + i * 7 % 23}x{3 + i * 11 % 29} pla 1m 1"
    )
  }

  for i in 250..max_parts {
    _ = student.ask("SUBMIT {long_name(i)}/{long_name(i)} 51x51 pla 2m 250")
  }
}

// A printer calls while the forecast is being worked out.
fn check_refused_forecast(edit student: Client, edit printer: Client) {
  started = Clock.monotonic()
  student.send("FORECAST")
  _ = tasks.sleep(50ms)
  printer.expect_lines("CALL 850x850 5 1 10m pla", 1)
  if Clock.monotonic() - started > 1s { panic("the forecast held up a call") }

  if not student.read_line().starts_with("ERR large") { panic("the forecast wasn't refused") }
  if Clock.monotonic() - started > 5s { panic("the refusal came too late") }
}

// A part that's printing goes to a new assembly, and then back.
fn check_move_when_full(edit student: Client) {
  before = student.ask("BED prusa")
  name = before[1].words().list()[2].trim_prefix("part=")
  elsewhere = "{long_name(1)}/{long_name(1)}"
  student.expect_lines("MOVE {name} {elsewhere}", 1)
  if student.ask("BED prusa") != before.map(line => line.replace(name, elsewhere)) {
    panic("just that part's pieces should have been renamed")
  }

  student.expect_lines("MOVE {elsewhere} {name}", 1)
}

fn check_largest_spool(port: net.Port) {
  var student = Client.log_in(port, "student", "ann")
  var printer = Client.log_in(port, "printer", "prusa")
  for i in 0..max_visits { _ = student.ask("VISIT +{20_000 + i}m") }
  student.expect_lines("VISITS", max_visits)

  submit_near_misses(edit student)
  pieces = printer.ask_timed("CALL 850x850 5 1 10m pla").size - 1
  if not 250 < pieces < 500 {
    panic("the first assembly should fit, and only some of the second")
  }

  for i in 250..max_parts { _ = student.ask("DUE {long_name(i)} +{i}m") }
  check_refused_forecast(edit student, edit printer)
  student.expect_lines("ASSEMBLIES", max_parts - 249)
  student.expect_lines("READY", 0)
  for name in [long_name(0)] + List.filled_by(max_parts - 250, i => long_name(250 + i)) {
    _ = student.ask("RETIRE {name}")
  }

  student.expect_lines("GOOD 1 rest", pieces)

  // Now one assembly has every part.
  for i in 0..max_parts {
    size = "{3 + i * 7 % 101}x{3 + i * 11 % 97}"
    _ = student.ask("SUBMIT {long_name(0)}/{long_name(i)} {size} {long_name(0)} 1m {1 + i % 2}")
  }

  student.send("SUBMIT one/more 5x5 pla 5m 1")
  if not student.read_line().starts_with("ERR full") { panic("the spool took too many parts") }

  student.expect_lines("PARTS {long_name(0)}", max_parts)
  student.expect_lines("STUCK", max_parts)
  printer.expect_lines("CALL 10000x10000 5 1 10m {long_name(0)}", 1 + max_pieces)
  student.expect_lines("BED prusa", 1 + max_pieces)
  check_move_when_full(edit student)
  every_piece = List.filled_by(max_pieces, i => "{i + 1}").join(" ")
  student.expect_lines("FAILED 2 {every_piece}", max_pieces + 1)
  student.expect_lines("RETIRE {long_name(0)}", 0)
}

fn main() {
  program = Env.get("PROGRAM") else panic("PROGRAM isn't set")
  port = settings.port("PORT") else panic("PORT isn't set")
  command = exec.any_program(program, ["--listen", "127.0.0.1:{port}"])
  start = exec.Start {
    output: :pipe,
    error: :inherit,
    settings: [
      exec.EnvVar { name: "STUDENTS", value: "ann:made-up-token-for-ann" },
      exec.EnvVar {
        name: "PRINTERS",
        value: "prusa:made-up-token-for-prusa,ender:made-up-token-for-ender,voron:made-up-token-for-voron",
      },
    ],
  }

  :started(server) = exec.start(command, start) else panic("the server didn't start")
  if Exec.stream(server, :output)?.next() is none { panic("the server didn't start") }

  check_many_clients(port)
  check_unfinished_file(port)
  check_season_forecast(port)
  check_hardest_season(port)
  check_largest_spool(port)

  // On Windows, :term is a kill.
  stopped = exec.stop(server, :term, 10s)
  if stopped is not :exited(0) and Process.system() is not :windows {
    panic("the server didn't stop cleanly")
  }
}
