// Runs the built server, for what a simulation can't show: real sockets, speed and memory.
import exec
import net
import settings
import unix

unique type Client { socket: net.Conn, unread: List<u8> = [] }

fn Client.log_in(port: net.Port, role: Str, name: Str) -> Client {
  var client = Client { socket: net.connect("127.0.0.1", port) }
  _ = client.ask("LOGIN {role} made-up-token-for-{name}")
  client
}

fn Client.read_line(edit self) -> Text {
  loop {
    if @unread.find('\n') is some(end) {
      line = @unread[..end].utf8_lossy()
      @unread.remove_range(0, end + 1)
      return line
    }

    @unread.extend(@socket.next() else panic("the server closed the connection"))
  }
}

fn Client.send(self, request: Str) { @socket.add("{request}\n".bytes) }

// Reads a reply that has to be OK, and returns its lines.
fn Client.receive(edit self) -> List<Text> {
  status = @read_line()
  count = status.strip_prefix("OK ")?.to_int() else panic("the server refused: {status}")
  var lines = List<Text>()
  for _ in 0..count { lines.push(@read_line()) }
  lines
}

fn Client.ask(edit self, request: Str) -> List<Text> {
  @send(request)
  @receive()
}

fn check_many_clients(port: net.Port) {
  var clients = List<Client>()
  for _ in 0..100 { clients.push(Client.log_in(port, "student", "ann")) }
  for i, client in clients { client.send("SUBMIT arm/part-{i} 40x30 pla 5m 2") }
  for edit client in clients { _ = client.receive() }

  if clients[0].ask("PARTS arm").size != 100 { panic("a part was lost") }
}

fn main() {
  program = Env.get("PROGRAM") else panic("PROGRAM isn't set")
  port = settings.port("PORT") else panic("PORT isn't set")
  command = exec.any_program(program, ["--listen", "127.0.0.1:{port}"])
  start = exec.Start {
    output: :pipe,
    error: :inherit,
    settings: [
      exec.EnvVar { name: "STUDENTS", value: "ann:made-up-token-for-ann" },
      exec.EnvVar { name: "PRINTERS", value: "prusa:made-up-token-for-prusa" },
    ],
  }

  :started(server) = exec.start(command, start) else panic("the server didn't start")
  if Exec.stream(server, :output)?.next() is none { panic("the server didn't start") }

  check_many_clients(port)

  // On Windows, :term is a kill.
  stopped = exec.stop(server, :term, 10s)
  if stopped is not :exited(0) and Process.system() is not :windows {
    panic("the server didn't stop cleanly")
  }
}
