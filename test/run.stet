// Runs the built server over real sockets, at its largest sizes and on the real clock. Its path is
// in PROGRAM, and a free port is in PORT.
import exec
import net
import settings
import tasks
import server/listener { Connection }

fn check(holds: Bool, what: Str) {
  if holds { return }
  Log.line("wrong: {what}")
  tasks.quit(1)
}

// Sends a command, and returns the first line of its reply and then any listing.
fn ask(edit client: Connection, command: Str) -> List<Text> {
  client.send("{command}\n")
  var lines: List<Text> = [client.read_line(256).utf8_lossy()]
  count = lines[0].strip_prefix("ok ")?.to_int() else 0
  for _ in 0..count { lines.push(client.read_line(256).utf8_lossy()) }
  lines
}

fn order(edit client: Connection, command: Str) {
  check(ask(edit client, command) == ["ok"], command)
}

fn with_server<E>(command: exec.Command, work: fn() fails E) {
  :started(server) = exec.start(command, exec.Start { output: :pipe, error: :inherit })
    else panic("the server didn't start")
  if Exec.stream(server, :output)?.next() is none { panic("the server didn't start") }

  work()
  check(exec.stop(server, :term, 10s) is :exited(0), "a clean stop")
}

fn with_client(port: net.Port, work: fn(edit Connection) fails listener.EndReason) {
  socket = net.connect("127.0.0.1", port)
  var client = listener.wrap_outgoing(socket.id(), 30s)
  work(edit client)
}

// Sends a script and closes the sending side. Returns all that arrives until the server closes.
fn pipe(port: net.Port, script: [u8]) -> Text {
  socket = net.connect("127.0.0.1", port)
  check(Net.write(socket, script) is :sent, "sending a script")
  Net.shutdown(socket)

  var replies = List<u8>()
  loop {
    outcome = tasks.limit_waits(30s, () => Net.read(socket, edit replies, 4096))
    if outcome is :closed { return replies.utf8_lossy() }
    check(outcome is :ok(_), "a close after a script")
  }
}

fn forget_the_last_newline(port: net.Port) {
  script = "add cards 24 400g\nbegin main\ncut main 2\nsplice main 2\nend"
  check(pipe(port, script) == "ok\n".repeat(4) + "err incomplete-line\n", "an unfinished `end`")
  check(pipe(port, "status\n").ends_with("\nwindow=main\n"), "the window stays open")
  check(pipe(port, "latest\n") == "ok 1\nchange=splice route=main span=2\n", "the last whole line")

  check(pipe(port, "end\ndrop cards\n") == "ok\nok\n", "starting over")
  check(pipe(port, "{script}\n") == "ok\n".repeat(5), "a finished `end`")
  check(pipe(port, "alarms\n  ") == "ok 0\n", "an unfinished line that's blank")
}

// Wherever a script is cut short, its whole lines are answered and carried out, and the rest is
// refused unless it's blank.
fn cut_a_script_short(port: net.Port) {
  script = "bend main 1 12.5\r\n \t\r\n  bend main 1 2\n" + "alarms".pad_end(300)
  for size in 0..=script.size {
    check(pipe(port, "bend main 1 0\n") == "ok\n", "starting over")
    (whole, unfinished) = "\n{script[..size]}".cut_last('\n')
    bends = whole.count("bend")
    rest = unfinished else panic("it starts with a newline")
    refusal = if rest.size > 256 {
      "err line-too-long\n"
    } else if rest.is_blank() {
      ""
    } else {
      "err incomplete-line\n"
    }

    check(pipe(port, script[..size]) == "ok\n".repeat(bends) + refusal, "replies to {size} bytes")
    bend = ["0.00", "12.50", "2.00"][bends]
    check(pipe(port, "latest\n").ends_with(" bend={bend}\n"), "the bend after {size} bytes")
  }
}

fn fill_every_color(edit client: Connection) {
  for color in 1..=48 { order(edit client, "add c{color} {color} 100g") }
  for listing in ["channels", "receivers main"] {
    check(ask(edit client, listing).size == 49, listing)
  }

  check(ask(edit client, "amps spare").size == 34, "amps spare")
}

fn undo_on_a_full_link(edit client: Connection) {
  listings = ["channels", "spans main", "amps spare"]
  before = listings.map(listing => ask(edit client, listing))
  for (slip, change) in [
    ("drop c1", "drop channel=c1 color=1 rate=100g required=3.00 power=2.00"),
    ("drop c48", "drop channel=c48 color=48 rate=100g required=3.00 power=2.00"),
    ("bend main 32 0.5", "bend route=main span=32 bend=0.50"),
    ("gain spare 33 16", "gain route=spare amp=33 set=16.00"),
  ] {
    order(edit client, slip)
    for command in ["latest", "undo"] {
      check(ask(edit client, command) == ["ok 1", "change={change}"], "{command} after {slip}")
    }

    check(listings.map(listing => ask(edit client, listing)) == before, "undoing {slip}")
  }
}

fn cut_and_wait(edit client: Connection) {
  order(edit client, "cut main 32")
  check(ask(edit client, "status")[1].starts_with("active=spare traffic=good"), "the switch")
  order(edit client, "splice main 32")
  _ = tasks.sleep(1s)
  check(ask(edit client, "status")[1].starts_with("active=main traffic=good"), "the return")
  check(ask(edit client, "events").size == 5, "an alarm, its end and two switches")
}

fn cut_repeatedly(edit client: Connection, span: Int) {
  for _ in 0..20 {
    order(edit client, "cut spare {span}")
    order(edit client, "splice spare {span}")
    check(ask(edit client, "channels").size == 49, "channels, under load")
  }
}

fn overflow_the_log(edit client: Connection) {
  for _ in 0..25 { cut_repeatedly(edit client, 1) }
  check(ask(edit client, "events").size == 1001, "a full log")
  check(ask(edit client, "alarms") == ["ok 0"], "every cut is spliced")
}

fn overflow_the_report(edit client: Connection) {
  for change in ["begin main", "cut spare 32", "drop c48"] { order(edit client, change) }
  for number in 49..=1001 {
    order(edit client, "add {number.zero_pad(32)} 48 100g")
    order(edit client, "drop {number.zero_pad(32)}")
  }

  order(edit client, "end")
  _ = tasks.sleep(1s)
  report = ask(edit client, "report")
  check(report[0] == "ok 1001", "a full report")
  check(report[1].starts_with("route=main state=finished"), "the return finishes the count")
  check(report[1].ends_with(" incomplete=yes"), "the report says that it left out a name")
  check(report[1001].starts_with("channel={1000.zero_pad(32)} "), "the last name with a line")
  check(report[2..].all(line => line.ends_with(" worst=none")), "every channel was dark")
}

fn main() {
  program = Env.get("PROGRAM") else panic("PROGRAM isn't set")
  port = settings.port("PORT") else panic("PORT isn't set")
  address = "127.0.0.1:{port}"

  for (flag, value) in [("--main", "80,151"), ("--spare", ""), ("--wait", "-1s")] {
    refused = exec.run(exec.any_program(program, ["--listen", address, flag, value]), timeout: 10s)
    check(refused.status is :exited(2), "{flag} {value}")
  }

  longest = "80,".repeat(31) + "80"
  flags = ["--listen", address, "--main", longest, "--spare", longest, "--wait", "1s"]
  with_server(exec.any_program(program, flags), () => {
    second = exec.run(exec.any_program(program, flags), timeout: 10s)
    check(second.status is :exited(1), "a port that's taken")

    with_client(port, fill_every_color)
    with_client(port, undo_on_a_full_link)
    with_client(port, cut_and_wait)
    _ = tasks.map_index(
      100,
      i => with_client(port, client => cut_repeatedly(edit client, i % 32 + 1)),
    )
    with_client(port, overflow_the_log)
    with_client(port, overflow_the_report)
  })

  with_server(exec.any_program(program, ["--listen", address, "--wait", "10s"]), () => {
    forget_the_last_newline(port)
    cut_a_script_short(port)
  })
}
