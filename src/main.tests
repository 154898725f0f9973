// These tests run the real main on a simulated network and clock.
import tasks
import server/scenarios {
  checkpoint, close, move_clock, send_sigterm, wait, write_bytes, write_bytes_until,
}
import ./helpers { events_in, field }

fn with_server(flags: [Str], scenario: fn()) {
  scenarios.run(main, settings: ["--listen", "127.0.0.1:8090"] + flags, scenario)
}

// Sends a line on the named connection, which stays open, and returns the lines of the reply.
fn ask_as(client: Str, line: Str) -> List<Text> {
  write_bytes(client, "{line}\n", 1s).bytes().utf8_lossy().lines().map(part => "{part}")
}

fn ask(line: Str) -> List<Text> { ask_as("operator", line) }

test "every client sees a cut until it's spliced" with scenarios {
  with_server(["--main", "60,70", "--spare", "90"], () => {
    expect ask("cut main 2") == ["ok"]
    expect ask_as("other", "spans main") == [
      "ok 2",
      "span=1 km=60 loss=13.00 bend=0.00 fiber=whole",
      "span=2 km=70 loss=15.00 bend=0.00 fiber=cut",
    ]
    expect ask("spans spare") == ["ok 1", "span=1 km=90 loss=19.00 bend=0.00 fiber=whole"]

    expect ask_as("other", "splice main 2") == ["ok"]
    expect ask("spans main")[2] == "span=2 km=70 loss=15.00 bend=0.00 fiber=whole"
  })
}

test "the default routes are the ones in README.md" with scenarios {
  (side, lengths) = each(("main", "80,70,85,75"), ("spare", "90,85,95,80,90"))
  with_server([], () => {
    expect ask("spans {side}")[1..].map(line => field(line, "km")).join(",") == lengths
  })
}

test "callers bend spans and adjust gains" with scenarios {
  with_server([], () => {
    expect ask("bend main 1 2.5") == ["ok"]
    expect ask("spans main")[1] == "span=1 km=80 loss=17.00 bend=2.50 fiber=whole"
    expect ask("gain main 5 20\ngain main 6 20") == ["ok", "err no-such-amp"]
  })
}

test "a name and a color belong to one channel, until it's dropped" with scenarios {
  with_server([], () => {
    expect ask("add cards 1 100g") == ["ok"]
    expect ask("add cards 2 100g") == ["err name-taken"]
    expect ask("add backup 1 100g") == ["err color-taken channel=cards"]
    expect ask("drop cards\ndrop cards") == ["ok", "err no-such-channel"]
    expect ask("add backup 1 100g") == ["ok"]
  })
}

// The amplifiers have power for cards and two strong channels, but not three.
test "of two channels that are added at once, only the one that fits is accepted" with scenarios {
  with_server([], () => {
    expect ask("add cards 24 400g 3.5\nadd strong 25 100g 0 13") == ["ok", "ok"]
    replies = simulate(only: [], () => {
      tasks.map_index(2, i => ask_as("client-{i}", "add strong-{i} {26 + i} 100g 0 13")[0])
    })

    expect replies.count(reply => reply == "ok") == 1
    expect replies.any(
      reply => reply.starts_with("err too-little-margin channel=cards route=spare")
    )
  })
}

// By hand, as in optics.tests, one 80 km span leaves 35.43 dB and one of 90 km leaves 34.07.
test "each channel's power, noise and margin are reported for both routes" with scenarios {
  with_server(["--main", "80", "--spare", "90"], () => {
    expect ask("channels") == ["ok 0"]
    expect ask("add cards 24 400g") == ["ok"]
    expect ask("channels")
      == ["ok 1", "channel=cards color=24 rate=400g required=3.00 main=11.43 spare=10.07"]
    expect ask("receivers spare") == ["ok 1", "channel=cards power=2.00 snr=34.07 margin=10.07"]

    expect ask("cut spare 1") == ["ok"]
    expect ask("channels")[1].ends_with(" main=11.43 spare=none")
    expect ask("receivers spare")[1] == "channel=cards power=none snr=none margin=none"
  })
}

test "the amplifier that feeds a cut stays shut down until it's spliced" with scenarios {
  with_server(["--main", "80,70"], () => {
    expect ask("amps main")[1] == "amp=1 set=10.00 state=on gain=10.00 in=none out=none"
    expect ask("add cards 24 100g\ncut main 2\ngain main 2 20") == ["ok", "ok", "ok"]
    expect ask("amps main") == [
      "ok 3",
      "amp=1 set=10.00 state=on gain=10.00 in=-8.00 out=2.00",
      "amp=2 set=20.00 state=shut-down",
      "amp=3 set=15.00 state=dark",
    ]

    expect ask("splice main 2") == ["ok"]
    expect ask("amps main")[2] == "amp=2 set=20.00 state=on gain=20.00 in=-15.00 out=5.00"
  })
}

// The span between these amplifiers loses 17.00 dB.
test "distortion isn't taken from the signal" with scenarios {
  with_server(["--wait", "10s"], () => {
    expect ask("add cards 24 400g\ngain main 1 25") == ["ok", "ok"]
    expect ask("amps main")[1..3] == [
      "amp=1 set=25.00 state=on gain=25.00 in=-8.00 out=17.00",
      "amp=2 set=17.00 state=on gain=16.79 in=0.21 out=17.00",
    ]
  })
}

test "a cut moves traffic, which returns five minutes after the splice" with scenarios {
  with_server([], () => {
    expect ask("add cards 24 400g\ncut main 3\ncut main 2") == ["ok", "ok", "ok"]
    expect ask("status") == [
      "ok 3",
      "active=spare traffic=good returns-in=none",
      "route=main first-broken-span=2 below-margin=1 lost=1",
      "route=spare first-broken-span=none below-margin=0 lost=0",
    ]

    expect ask("splice main 2\nstatus")[3].starts_with("route=main first-broken-span=3 ")
    wait(6m)
    expect ask("splice main 3\nstatus")[2] == "active=spare traffic=good returns-in=300.000"

    move_clock(1h)  // Setting the date doesn't count as waiting.
    wait(299s)
    expect ask("status")[1].starts_with("active=spare traffic=good returns-in=0.")
    wait(1s)
    expect ask("status")[1] == "active=main traffic=good returns-in=none"
  })
}

test "a long wait is kept in full, though nobody is connected" with scenarios {
  with_server(["--wait", "48h"], () => {
    expect ask("cut main 1\nsplice main 1") == ["ok", "ok"]
    close("operator")
    wait(48h - 10s)
    expect ask_as("early", "status")[1].starts_with("active=spare traffic=good returns-in=9.")
    wait(10s)
    expect ask_as("late", "status")[1] == "active=main traffic=good returns-in=none"
  })
}

test "traffic leaves a bent route, unless the spare is worse" with scenarios {
  with_server(["--wait", "0s"], () => {
    expect ask("add cards 24 400g\nbend main 1 5\nstatus")[3]
      .starts_with("active=spare traffic=good")
    expect ask("bend main 1 0\nstatus")[2].starts_with("active=main traffic=good")
    expect ask("cut spare 1\nbend main 1 5\nstatus")[3].starts_with("active=main traffic=degraded")
    expect ask("bend main 1 20\nstatus")[2].starts_with("active=main traffic=lost")
  })
}

test "traffic stays on a cut main route if the spare carries nothing" with scenarios {
  (damage, alarm) = each(("bend spare 1 40", "channels-lost"), ("cut spare 1", "fiber-cut span=1"))
  with_server(["--wait", "10s"], () => {
    expect ask("add cards 24 400g\n{damage}\ncut main 1") == ["ok", "ok", "ok"]
    expect ask("status")[1] == "active=main traffic=lost returns-in=none"

    // It never left, so there's no wait.
    expect ask("splice main 1\nstatus")[..3]
      == ["ok", "ok 3", "active=main traffic=good returns-in=none"]
    expect events_in(ask("events")) == [
      "raised route=spare alarm={alarm}",
      "raised route=main alarm=fiber-cut span=1",
      "cleared route=main alarm=fiber-cut span=1",
    ]
  })
}

test "cutting a main route that has lost every channel doesn't move traffic either" with scenarios {
  with_server([], () => {
    expect ask("add cards 24 400g\nbend spare 1 40\nbend main 1 40") == ["ok", "ok", "ok"]
    expect ask("cut main 2\nstatus")[2] == "active=main traffic=lost returns-in=none"
  })
}

test "splicing a spare that still carries nothing doesn't move traffic" with scenarios {
  with_server(["--wait", "10s"], () => {
    expect ask("add cards 24 400g\nbend spare 1 40") == ["ok", "ok"]
    expect ask("cut spare 2\ncut main 1\nsplice spare 2") == ["ok", "ok", "ok"]
    expect ask("status")[1] == "active=main traffic=lost returns-in=none"
    expect events_in(ask("events")) == [
      "raised route=spare alarm=channels-lost",
      "cleared route=spare alarm=channels-lost",
      "raised route=spare alarm=fiber-cut span=2",
      "raised route=main alarm=fiber-cut span=1",
      "cleared route=spare alarm=fiber-cut span=2",
      "raised route=spare alarm=channels-lost",
    ]
  })
}

// Call this just after the main route's repair, on a server that has `--wait 10s`.
fn expect_return_in_ten_seconds(traffic_meanwhile: Str) {
  wait(9s)
  expect ask("status")[1].starts_with("active=spare traffic={traffic_meanwhile} returns-in=0.")
  wait(1s)
  expect ask("status")[1] == "active=main traffic=good returns-in=none"
}

test "traffic leaves a cut main route as soon as the spare becomes better" with scenarios {
  cure = each("bend spare 1 0", "drop cards")
  with_server(["--wait", "10s"], () => {
    expect ask("add cards 24 400g\nbend spare 1 40\ncut main 1\n{cure}") == ["ok", "ok", "ok", "ok"]
    expect ask("status")[1] == "active=spare traffic=good returns-in=none"
    expect events_in(ask("events 2"))
      == ["cleared route=spare alarm=channels-lost", "switched route=spare"]

    expect ask("splice main 1\nstatus")[2] == "active=spare traffic=good returns-in=10.000"
    expect_return_in_ten_seconds("good")
  })
}

test "a cut moves traffic to a spare that's only degraded" with scenarios {
  with_server(["--wait", "10s"], () => {
    expect ask("add cards 24 400g\nbend spare 1 3\ncut main 2") == ["ok", "ok", "ok"]
    expect ask("status")[1] == "active=spare traffic=degraded returns-in=none"
    expect ask("channels")[1].ends_with(" main=none spare=1.46")
  })
}

test "a cut moves traffic to a spare that saves one channel of two" with scenarios {
  with_server(["--wait", "10s"], () => {
    expect ask("add cards 24 400g\nadd backup 1 100g") == ["ok", "ok"]
    expect ask("bend spare 1 10\ncut main 2") == ["ok", "ok"]
    expect ask("status")[1] == "active=spare traffic=lost returns-in=none"
    expect ask("channels")[1..].map(line => field(line, "spare")) == ["-5.36", "7.29"]
  })
}

test "with no channels, a cut moves traffic to a whole spare, however it's bent" with scenarios {
  with_server(["--wait", "10s"], () => {
    expect ask("bend spare 1 40\ncut main 1") == ["ok", "ok"]
    expect ask("status")[1] == "active=spare traffic=good returns-in=none"
    expect events_in(ask("events"))
      == ["raised route=main alarm=fiber-cut span=1", "switched route=spare"]
  })
}

test "traffic that has already left waits in full on a spare that carries nothing" with scenarios {
  with_server(["--wait", "10s"], () => {
    expect ask("add cards 24 400g\ncut main 1\nbend spare 1 40") == ["ok", "ok", "ok"]
    expect ask("splice main 1\nstatus")[2] == "active=spare traffic=lost returns-in=10.000"
    expect_return_in_ten_seconds("lost")
  })
}

test "traffic stays on a cut spare for as long as the main route is degraded" with scenarios {
  with_server([], () => {
    expect ask("add cards 24 400g\nbend main 1 5\ncut spare 1") == ["ok", "ok", "ok"]
    wait(50m)
    expect ask("status")[1] == "active=spare traffic=lost returns-in=none"
    expect ask("channels")[1].ends_with(" main=2.45 spare=none")
  })
}

test "a switch that saves two channels may lose one that was working" with scenarios {
  with_server([], () => {
    expect ask("add a 10 400g 0\nadd b 11 400g 0\nadd hot 30 100g 0 12") == ["ok", "ok", "ok"]
    expect ask("gain spare 1 13\nbend main 1 9") == ["ok", "ok"]
    expect ask("status")[1].starts_with("active=spare traffic=lost")
    expect ask("channels")[3]
      == "channel=hot color=30 rate=100g required=0.00 main=10.35 spare=-1.80"
  })
}

test "a harmless channel is refused while another is already short" with scenarios {
  with_server([], () => {
    expect ask("add cards 24 400g\nbend spare 1 3") == ["ok", "ok"]
    expect ask("channels")[1].ends_with(" spare=1.46")
    expect ask("add backup 1 100g")
      == ["err too-little-margin channel=cards route=spare margin=1.46 required=3.00"]
  })
}

// The first amplifier has run out of power, so what `t` gives up goes to `s`, and distorts it.
test "a drop isn't refused for the harm that it does to the other channels" with scenarios {
  with_server([], () => {
    expect ask("add cards 24 400g\nadd s 25 100g 0 12\nadd t 26 100g 0 12") == ["ok", "ok", "ok"]
    expect ask("gain main 1 20\nalarms") == ["ok", "ok 0"]
    expect ask("drop t") == ["ok"]
    expect events_in(ask("events"))
      == ["raised route=main alarm=channels-lost", "switched route=spare"]
  })
}

test "a cut raises one alarm and one switch, however many channels it darkens" with scenarios {
  with_server([], () => {
    for color in 1..=12 { expect ask("add c{color} {color} 200g") == ["ok"] }
    expect ask("alarms\nevents") == ["ok 0", "ok 0"]

    expect ask("cut main 2\ncut main 2\ncut main 4") == ["ok", "ok", "ok"]
    expect ask("alarms") == ["ok 1", "route=main alarm=fiber-cut span=2"]
    expect events_in(ask("events"))
      == ["raised route=main alarm=fiber-cut span=2", "switched route=spare"]

    // The second cut shows once light can reach it.
    expect ask("splice main 2") == ["ok"]
    expect events_in(ask("events 2"))
      == ["cleared route=main alarm=fiber-cut span=2", "raised route=main alarm=fiber-cut span=4"]
  })
}

// Starting the server and each command take a fraction of a second.
test "events are numbered from 1, and timed from the server's start" with scenarios {
  with_server(["--wait", "30s"], () => {
    wait(100s)
    expect ask("cut main 1") == ["ok"]
    move_clock(-1h)
    wait(20s)
    expect ask("splice main 1") == ["ok"]
    wait(5m)
    expect ask("events")[1..]
        .map(line => "{field(line, "number")} at {field(line, "at").cut('.').0}")
      == ["1 at 100", "2 at 100", "3 at 120", "4 at 150"]
  })
}

test "a cut replaces the alarm that its route already has" with scenarios {
  (damage, alarm) = each(
    ("bend spare 1 2", "low-margin"),
    ("bend spare 1 20", "channels-lost"),
    ("cut spare 3", "fiber-cut span=3"),
  )
  with_server([], () => {
    expect ask("add cards 24 400g\n{damage}\ncut spare 2") == ["ok", "ok", "ok"]
    expect ask("alarms") == ["ok 1", "route=spare alarm=fiber-cut span=2"]
    expect events_in(ask("events")) == [
      "raised route=spare alarm={alarm}",
      "cleared route=spare alarm={alarm}",
      "raised route=spare alarm=fiber-cut span=2",
    ]
  })
}

test "each route has its own alarm" with scenarios {
  with_server([], () => {
    expect ask("add cards 24 400g\nbend main 1 5\nbend spare 1 20") == ["ok", "ok", "ok"]
    expect ask("alarms")
      == ["ok 2", "route=main alarm=low-margin", "route=spare alarm=channels-lost"]
    expect ask("drop cards\nalarms") == ["ok", "ok 0"]
  })
}

test "one lost channel raises channels-lost, though another is only short" with scenarios {
  with_server(["--main", "80"], () => {
    expect ask("add medium 24 200g\nadd fast 25 400g\nbend main 1 17") == ["ok", "ok", "ok"]
    expect ask("alarms") == ["ok 1", "route=main alarm=channels-lost"]
    expect ask("status")[2] == "route=main first-broken-span=none below-margin=2 lost=1"
  })
}

test "clients that make the same cut at once cause one alarm and one switch" with scenarios {
  with_server([], () => {
    replies = simulate(only: [], () => tasks.map_index(3, i => ask_as("client-{i}", "cut main 3")))
    expect replies.all(reply => reply == ["ok"])
    expect events_in(ask("events"))
      == ["raised route=main alarm=fiber-cut span=3", "switched route=spare"]
  })
}

test "of clients that begin or end a window at once, only one does" with scenarios {
  with_server([], () => {
    replies = simulate(only: [], () => {
      begins = tasks.map_index(2, i => ask_as("opener-{i}", "begin main")[0])
      ends = tasks.map_index(2, i => ask_as("closer-{i}", "end")[0])
      begins.sorted() + ends.sorted()
    })

    expect replies == ["err window-open route=main", "ok", "err no-window", "ok"]
    expect events_in(ask("events"))
      == ["began route=main", "switched route=spare", "ended route=main"]
  })
}

test "a window outlasts its caller, and another caller can end it" with scenarios {
  with_server([], () => {
    expect ask("add cards 24 400g\nbegin spare\ncut spare 2") == ["ok", "ok", "ok"]
    close("operator")
    move_clock(1h)  // Setting the date doesn't lengthen the count.
    wait(5s)
    expect ask_as("other", "end") == ["ok"]
    report = ask_as("other", "report")
    expect report[1].starts_with("route=spare state=finished length=5.")
    expect report[2..] == ["channel=cards lost=0.000 degraded=0.000 worst=6.36"]
  })
}

test "a fresh server has nothing to undo, and says how undo and latest are used" with scenarios {
  with_server(["--wait", "10s"], () => {
    expect ask("undo\nundo 2") == ["err nothing-to-undo", "err usage undo"]
    expect ask("latest\nlatest 1") == ["ok 0", "err usage latest"]
    expect ask("help").has("undo")
  })
}

test "another caller can undo a change, after refusals, questions and time" with scenarios {
  with_server(["--wait", "10s"], () => {
    expect ask("add cards 24 400g\nbend spare 3 0.5") == ["ok", "ok"]
    expect ask("cut main 9\nend\nstatus")[..3] == ["err no-such-span", "err no-window", "ok 3"]
    close("operator")
    wait(30s)
    expect ask_as("other", "undo") == ["ok 1", "change=bend route=spare span=3 bend=0.50"]
    expect ask_as("other", "spans spare")[3] == "span=3 km=95 loss=20.00 bend=0.00 fiber=whole"
  })
}

test "a caller sees that undo takes back another caller's change" with scenarios {
  with_server(["--wait", "10s"], () => {
    expect ask("add cards 24 400g\nbegin main") == ["ok", "ok"]
    expect ask("cut spare 2\ngain main 2 5") == ["ok", "ok"]
    expect ask_as("other", "splice spare 2") == ["ok"]

    expect ask("latest") == ["ok 1", "change=splice route=spare span=2"]
    expect field(ask("status")[1], "traffic") == "good"
    expect ask("undo") == ["ok 1", "change=splice route=spare span=2"]
    expect field(ask("status")[1], "traffic") == "lost"
    expect ask("latest\nundo") == ["ok 0", "err nothing-to-undo"]
  })
}

test "of clients that undo at once, only one does" with scenarios {
  with_server([], () => {
    expect ask("cut spare 3\ncut spare 1") == ["ok", "ok"]
    replies = simulate(only: [], () => tasks.map_index(3, i => ask_as("client-{i}", "undo")))
    expect replies.map(reply => reply.join("\n")).sorted()
      == ["err nothing-to-undo", "err nothing-to-undo", "ok 1\nchange=cut route=spare span=1"]
    expect ask("alarms") == ["ok 1", "route=spare alarm=fiber-cut span=3"]
  })
}

test "undo names what it took back, though another caller makes a change at once" with scenarios {
  with_server([], () => {
    expect ask("cut spare 3") == ["ok"]
    replies = simulate(only: [], () => {
      tasks.map(["undo", "cut spare 1"], command => ask_as(command, command))
    })

    (undone, kept) = if replies[0][1].ends_with("span=1") { (1, 3) } else { (3, 1) }
    expect replies == [["ok 1", "change=cut route=spare span={undone}"], ["ok"]]
    expect ask("spans spare").filter(line => line.ends_with("=cut")).map(cut => field(cut, "span"))
      == ["{kept}"]
  })
}

test "begin, end and report say how they're used" with scenarios {
  with_server([], () => {
    expect ask("begin\nend main\nreport 1")
      == ["err usage begin main|spare", "err usage end", "err usage report"]
  })
}

test "a mistake in a command leaves the connection open" with scenarios {
  with_server([], () => {
    expect ask("cut main\n\r\ncut main 5\ncut spare 5")
      == ["err usage cut main|spare SPAN", "err no-such-span", "ok"]
    expect ask("help").has("spans main|spare")
    expect ask(" \t \nalarms") == ["ok 1", "route=spare alarm=fiber-cut span=5"]
  })
}

test "a script goes on after a refusal" with scenarios {
  with_server(["--wait", "10s"], () => {
    expect ask("add cards 24 400g\nbend spare 1 40\nbegin main\ncut main 2")
      == ["ok", "ok", "err spare-has-fault", "ok"]
    expect ask("status")[..2] == ["ok 3", "active=main traffic=lost returns-in=none"]
    expect ask("report") == ["ok 0"]
  })
}

test "a usage reply gives the ranges" with scenarios {
  with_server(["--wait", "10s"], () => {
    expect ask("add")
      == ["err usage add NAME COLOR(1..48) 100g|200g|400g [MARGIN(0..30) [POWER(-20..20)]]"]
    expect ask("bend main 1 41") == ["err usage bend main|spare SPAN LOSS(0..40)"]
    expect ask("gain main 1 36") == ["err usage gain main|spare AMP GAIN(0..35)"]
    expect ask("events -1") == ["err usage events [AFTER]"]
  })
}

test "help lists every command" with scenarios {
  with_server([], () => {
    expect ask("help")[1..].map(line => "{line.cut(' ').0}").join(" ")
      == "add drop cut splice bend gain undo latest begin end"
        + " status alarms events report channels spans amps receivers help"
  })
}

test "a line that isn't a command closes the connection" with scenarios {
  with_server([], () => {
    unknown = write_bytes("a", "dig main 1\nhelp\n", 1s)
    expect unknown.bytes() == "err unknown-command\n" and unknown.is_closed()

    long = write_bytes("b", "cut {" ".repeat(256)}main 1\n", 1s)
    expect long.bytes() == "err line-too-long\n" and long.is_closed()
  })
}

test "a line may have 256 bytes, and no more" with scenarios {
  ending = each("\n", "\r\n")
  with_server([], () => {
    expect write_bytes("a", "alarms".pad_end(256) + ending, 1s).bytes() == "ok 0\n"
    expect write_bytes("a", "alarms".pad_end(257) + ending, 1s).bytes() == "err line-too-long\n"
  })
}

// Listens in silence. The connection has to be open just before `limit`, and closed just after.
fn expect_close_after(client: Str, limit: Duration, last_words: Str = "") {
  early = write_bytes(client, "", limit - 1s)
  expect not early.is_closed() and early.bytes().is_empty()
  late = write_bytes(client, "", 2s)
  expect late.is_closed() and late.bytes() == last_words
}

test "a connection closes an hour after its last command" with scenarios {
  with_server([], () => {
    expect ask("alarms") == ["ok 0"]
    wait(40m)
    expect ask("alarms") == ["ok 0"]
    expect_close_after("operator", 1h)
  })
}

test "a connection closes after a minute partway through a line" with scenarios {
  (sent, reply) = each(("cut main 1", ""), ("alarms\ncut main 1", "ok 0\n"))
  with_server([], () => {
    expect write_bytes("slow", sent, 100ms).bytes() == reply
    expect_close_after("slow", 1m, "err incomplete-line\n")
    expect ask("alarms") == ["ok 0"]
  })
}

// Sends a whole line and then `unfinished`, which nothing follows. Returns all that the caller
// hears after the first line's reply.
fn last_words(unfinished: [u8], is_stopping: Bool) -> Text {
  var heard = write_bytes("caller", concat(["alarms\n", unfinished]), 1s).bytes()
  if is_stopping { send_sigterm() }
  rest = write_bytes_until("caller", "", 2h, _ => false)
  expect rest.is_closed()
  heard += rest.bytes()
  expect heard.starts_with("ok 0\n")
  heard[5..].utf8_lossy()
}

test "any unfinished line is refused, unless it's blank" (bytes: List<u8>, is_stopping: Bool)
    with scenarios {
  unfinished = bytes.filter(byte => byte != '\n').first_items(256)
  with_server([], () => {
    expect last_words(unfinished, is_stopping)
      == if unfinished.all(byte => byte.is_space()) { "" } else { "err incomplete-line\n" }
  })
}

test "an unfinished line may have 256 bytes, and no more" with scenarios {
  (unfinished, reply) = each(
    ("alarms".pad_end(256), "err incomplete-line\n"),
    ("alarms".pad_end(256) + "\r", "err incomplete-line\n"),  // That's half of its ending.
    ("alarms".pad_end(257), "err line-too-long\n"),
    (" ".repeat(256), ""),
    (" ".repeat(257), "err line-too-long\n"),
  )
  is_stopping = each(false, true)
  with_server([], () => { expect last_words(unfinished, is_stopping) == reply })
}

test "a line may take longer than a minute, if it keeps arriving" with scenarios {
  with_server([], () => {
    for part in ["cut", " main", " 1"] { expect not write_bytes("slow", part, 50s).is_closed() }
    expect ask_as("slow", "") == ["ok"]
  })
}

// The client may have been about to cut span 12.
test "a command isn't carried out if its client leaves before the end of the line" with scenarios {
  with_server([], () => {
    _ = write_bytes("gone", "cut main 1", 1s)
    close("gone")
    wait(1s)
    expect ask("alarms") == ["ok 0"]
  })
}

test "a shutdown doesn't wait for an idle client" with scenarios {
  with_server([], () => {
    expect ask("cut main 1") == ["ok"]
    since = checkpoint()
    send_sigterm()
    expect since.exit_codes() == [0]
    expect checkpoint().at - since.at < 1000
  })
}
