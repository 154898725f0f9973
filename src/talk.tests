import server/scenarios { checkpoint, close, send_sigterm, wait, write_bytes, write_bytes_until }
import ./link { Link }
import ./main { ask, ask_as, with_server }
import ./route { Route }

// The real main has room for as many clients as the machine does.
fn serve_one_client() -> u8 {
  with Shared = state.new(Link.new(Route.new([80]), Route.new([90]), 5m)) {
    _ = listener.serve(
      "127.0.0.1",
      8090,
      listener.Options { ..options, max_connections: 1 },
      _ => {},
      connection => handle_connection(edit connection),
      send_goodbye,
    )
  }

  0
}

// Listens in silence. The connection has to be open just before `limit`, and closed just after.
fn expect_close_after(client: Str, limit: Duration, last_words: Str = "") {
  early = write_bytes(client, "", limit - 1s)
  expect not early.is_closed() and early.bytes().is_empty()
  late = write_bytes(client, "", 2s)
  expect late.is_closed() and late.bytes() == last_words
}

// Sends a whole line and then `unfinished`, which nothing follows. Returns all that the caller
// hears after the first line's reply.
fn last_words(unfinished: [u8], is_stopping: Bool) -> Text {
  var heard = write_bytes("caller", concat(["alarms\n", unfinished]), 1s).bytes()
  if is_stopping { send_sigterm() }
  rest = write_bytes_until("caller", "", 2h, _ => false)
  expect rest.is_closed()
  heard += rest.bytes()
  expect heard.starts_with("ok 0\n")
  heard[5..].utf8_lossy()
}

test "a mistake in a command leaves the connection open" with scenarios {
  with_server([], () => {
    expect ask("cut main\n\r\ncut main 5\ncut spare 5")
      == ["err usage cut main|spare SPAN", "err no-such-span", "ok"]
    expect ask("help").has("spans main|spare")
    expect ask(" \t \nalarms") == ["ok 1", "route=spare alarm=fiber-cut span=5"]
  })
}

test "a script goes on after a refusal" with scenarios {
  with_server(["--wait", "10s"], () => {
    expect ask("add cards 24 400g\nbend spare 1 40\nbegin main\ncut main 2")
      == ["ok", "ok", "err spare-has-fault", "ok"]
    expect ask("status")[..2] == ["ok 3", "active=main traffic=lost returns-in=none"]
    expect ask("report") == ["ok 0"]
  })
}

test "a line that isn't a command closes the connection" with scenarios {
  with_server([], () => {
    unknown = write_bytes("a", "dig main 1\nhelp\n", 1s)
    expect unknown.bytes() == "err unknown-command\n" and unknown.is_closed()

    long = write_bytes("b", "cut {" ".repeat(256)}main 1\n", 1s)
    expect long.bytes() == "err line-too-long\n" and long.is_closed()
  })
}

test "a line may have 256 bytes, and no more" with scenarios {
  ending = each("\n", "\r\n")
  with_server([], () => {
    expect write_bytes("a", "alarms".pad_end(256) + ending, 1s).bytes() == "ok 0\n"
    expect write_bytes("a", "alarms".pad_end(257) + ending, 1s).bytes() == "err line-too-long\n"
  })
}

test "a connection closes an hour after its last command" with scenarios {
  with_server([], () => {
    expect ask("alarms") == ["ok 0"]
    wait(40m)
    expect ask("alarms") == ["ok 0"]
    expect_close_after("operator", 1h)
  })
}

test "a connection closes after a minute partway through a line" with scenarios {
  (sent, reply) = each(("cut main 1", ""), ("alarms\ncut main 1", "ok 0\n"))
  with_server([], () => {
    expect write_bytes("slow", sent, 100ms).bytes() == reply
    expect_close_after("slow", 1m, "err incomplete-line\n")
    expect ask("alarms") == ["ok 0"]
  })
}

test "any unfinished line is refused, unless it's blank" (bytes: List<u8>, is_stopping: Bool)
    with scenarios {
  unfinished = bytes.filter(byte => byte != '\n').first_items(256)
  with_server([], () => {
    expect last_words(unfinished, is_stopping)
      == if unfinished.all(byte => byte.is_space()) { "" } else { "err incomplete-line\n" }
  })
}

test "an unfinished line may have 256 bytes, and no more" with scenarios {
  (unfinished, reply) = each(
    ("alarms".pad_end(256), "err incomplete-line\n"),
    ("alarms".pad_end(256) + "\r", "err incomplete-line\n"),  // That's half of its ending.
    ("alarms".pad_end(257), "err line-too-long\n"),
    (" ".repeat(256), ""),
    (" ".repeat(257), "err line-too-long\n"),
  )
  is_stopping = each(false, true)
  with_server([], () => { expect last_words(unfinished, is_stopping) == reply })
}

test "a line may take longer than a minute, if it keeps arriving" with scenarios {
  with_server([], () => {
    for part in ["cut", " main", " 1"] { expect not write_bytes("slow", part, 50s).is_closed() }
    expect ask_as("slow", "") == ["ok"]
  })
}

// The client may have been about to cut span 12.
test "a command isn't carried out if its client leaves before the end of the line" with scenarios {
  with_server([], () => {
    _ = write_bytes("gone", "cut main 1", 1s)
    close("gone")
    wait(1s)
    expect ask("alarms") == ["ok 0"]
  })
}

test "a shutdown doesn't wait for an idle client" with scenarios {
  with_server([], () => {
    expect ask("cut main 1") == ["ok"]
    since = checkpoint()
    send_sigterm()
    expect since.exit_codes() == [0]
    expect checkpoint().at - since.at < 1000
  })
}

test "a full server tells a new client so, and keeps the one that it has" with scenarios {
  scenarios.run(serve_one_client, () => {
    expect write_bytes("first", "alarms\n", 1s).bytes() == "ok 0\n"
    refused = write_bytes("second", "cut main 1\n", 10s)
    expect refused.bytes() == "err server-full\n" and refused.is_closed()
    expect write_bytes("first", "alarms\n", 1s).bytes() == "ok 0\n"
  })
}

test "a client that loses its place partway through a line is told of both" with scenarios {
  scenarios.run(serve_one_client, () => {
    expect write_bytes("slow", "cut main 1", 10s).bytes().is_empty()
    expect write_bytes("new", "alarms\n", 10s).bytes() == "ok 0\n"
    evicted = write_bytes("slow", "", 10s)
    expect evicted.bytes() == "err incomplete-line\nerr server-full\n" and evicted.is_closed()
  })
}
