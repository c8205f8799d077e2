// These tests run the real main on a simulated network, disk and clock.
import tasks
import server/scenarios { checkpoint, power_loss, send_sigterm, start, write_bytes }

with scenarios

fn with_server(scenario: fn()) {
  scenarios.run(main, settings: ["--listen", "127.0.0.1:8090"], scenario)
}

// Sends a request on the named connection, which stays open. Returns the reply, which is empty if
// there wasn't one.
fn send(connection: Str, request: Str) -> Text {
  write_bytes(connection, "{request}\n", 10s).bytes().utf8_lossy().trim_end()
}

test "a submitted part survives a power failure" {
  with_server(() => {
    expect send("ann", "SUBMIT arm/claw 40x30 PLA 1h5m 2") == """
      OK 1
      part arm/claw design=1 size=40x30 material=pla time=65m ordered=2 good=0 printing=0 waiting=2
      """

    power_loss()
    start([])
    expect send("bo", "SUBMIT arm/claw 40x30 pla 5m 2").starts_with("ERR exists")
  })
}

test "when several students submit the same part at once, one succeeds" {
  with_server(() => {
    replies = simulate(
      only: [],
      () => tasks.map_index(3, i => send("student-{i}", "SUBMIT arm/claw 40x30 pla 5m 2")),
    )
    expect replies.count(reply => reply.starts_with("OK 1")) == 1
    expect replies.count(reply => reply.starts_with("ERR exists")) == 2
  })
}

test "a line that's too long ends the connection" {
  with_server(() => {
    reply = write_bytes("ann", "x".repeat(2_000), 1s)
    expect reply.bytes() == "ERR long a line may have 1024 bytes\n"
    expect reply.is_closed()
  })
}

test "a shutdown doesn't wait for an idle client" {
  with_server(() => {
    expect send("ann", "SUBMIT arm/claw 40x30 pla 5m 2").starts_with("OK")
    since = checkpoint()
    send_sigterm()
    expect since.exit_codes() == [0]
    expect checkpoint().at - since.at < 1000
  })
}
