import server/scenarios { write_bytes }
import ./link { Link }
import ./route { Route }

// The real main has room for as many clients as the machine does.
fn serve_one_client() -> u8 {
  with Shared = state.new(Link.new(Route.new([80]), Route.new([90]), 5m)) {
    _ = listener.serve(
      "127.0.0.1",
      8090,
      listener.Options { ..options, max_connections: 1 },
      _ => {},
      connection => handle_connection(edit connection),
      send_goodbye,
    )
  }

  0
}

test "a full server tells a new client so, and keeps the one that it has" with scenarios {
  scenarios.run(serve_one_client, () => {
    expect write_bytes("first", "alarms\n", 1s).bytes() == "ok 0\n"
    refused = write_bytes("second", "cut main 1\n", 10s)
    expect refused.bytes() == "err server-full\n" and refused.is_closed()
    expect write_bytes("first", "alarms\n", 1s).bytes() == "ok 0\n"
  })
}

test "a client that loses its place partway through a line is told of both" with scenarios {
  scenarios.run(serve_one_client, () => {
    expect write_bytes("slow", "cut main 1", 10s).bytes().is_empty()
    expect write_bytes("new", "alarms\n", 10s).bytes() == "ok 0\n"
    evicted = write_bytes("slow", "", 10s)
    expect evicted.bytes() == "err incomplete-line\nerr server-full\n" and evicted.is_closed()
  })
}
