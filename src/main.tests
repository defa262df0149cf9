// These tests run the real main on a simulated network, disk and clock.
import server/scenarios { power_loss, start, write_bytes }

with scenarios

fn with_server(scenario: fn()) {
  scenarios.run(main, settings: ["--listen", "127.0.0.1:8090"], scenario)
}

// Sends a line on the named connection, which stays open. Returns the reply, which is empty if
// there wasn't one.
fn send(connection: Str, line: Str) -> Text {
  write_bytes(connection, "{line}\n", 10s).bytes().utf8_lossy().trim_end()
}

test "the map survives a power failure" {
  with_server(() => {
    expect send("before", "PLACE north gate") == "OK"
    power_loss()
    start([])
    expect send("after", "PLACES") == "OK 1\nnorth gate"
  })
}

test "a line that isn't a command closes the connection, and the lines after it aren't run" {
  with_server(() => {
    reply = write_bytes("sam", "HELLO\nPLACE north gate\n", 1s)
    expect reply.bytes() == "ERR unknown\n"
    expect reply.is_closed()
    expect send("again", "PLACES") == "OK 0"
  })
}

test "a line that's too long closes the connection" {
  with_server(() => {
    reply = write_bytes("sam", "PLACE {"a".repeat(3_000)} gate\n", 1s)
    expect reply.bytes() == "ERR long\n"
    expect reply.is_closed()
  })
}
