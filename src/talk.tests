import server/scenarios { write_bytes }

with scenarios

// The real listener has room for thousands, so this one stands in for it.
fn serve_one_client() -> u8 {
  _ = listener.serve(
    "127.0.0.1",
    8090,
    listener.Options { ..options, max_connections: 1 },
    _ => {},
    connection => loop { _ = next_line(edit connection) },
    send_goodbye,
  )
  0
}

test "a client that the server has no room for is told so" {
  scenarios.run(serve_one_client, () => {
    _ = write_bytes("first", "HELP\n", 1s)
    reply = write_bytes("second", "HELP\n", 10s)
    expect reply.bytes() == "ERR crowded the server has too many connections\n"
    expect reply.is_closed()
  })
}
