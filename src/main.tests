// Runs the real main on a simulated network and clock. The tests here are of its flags, and of
// setting and showing channels and equipment. Other test files share the three helpers.
import tasks
import server/scenarios { write_bytes }
import ./helpers { events_in, field }

pub fn with_server(flags: [Str], scenario: fn()) {
  scenarios.run(main, settings: ["--listen", "127.0.0.1:8090"] + flags, scenario)
}

// Sends a line on the named connection, which stays open, and returns the lines of the reply.
pub fn ask_as(client: Str, line: Str) -> List<Text> {
  write_bytes(client, "{line}\n", 1s).bytes().utf8_lossy().lines().map(part => "{part}")
}

pub fn ask(line: Str) -> List<Text> { ask_as("operator", line) }

test "every client sees a cut until it's spliced" with scenarios {
  with_server(["--main", "60,70", "--spare", "90"], () => {
    expect ask("cut main 2") == ["ok"]
    expect ask_as("other", "spans main") == [
      "ok 2",
      "span=1 km=60 loss=13.00 bend=0.00 fiber=whole",
      "span=2 km=70 loss=15.00 bend=0.00 fiber=cut",
    ]
    expect ask("spans spare") == ["ok 1", "span=1 km=90 loss=19.00 bend=0.00 fiber=whole"]

    expect ask_as("other", "splice main 2") == ["ok"]
    expect ask("spans main")[2] == "span=2 km=70 loss=15.00 bend=0.00 fiber=whole"
  })
}

test "the default routes are the ones in README.md" with scenarios {
  (side, lengths) = each(("main", "80,70,85,75"), ("spare", "90,85,95,80,90"))
  with_server([], () => {
    expect ask("spans {side}")[1..].map(line => field(line, "km")).join(",") == lengths
  })
}

test "callers bend spans and adjust gains" with scenarios {
  with_server([], () => {
    expect ask("bend main 1 2.5") == ["ok"]
    expect ask("spans main")[1] == "span=1 km=80 loss=17.00 bend=2.50 fiber=whole"
    expect ask("gain main 5 20\ngain main 6 20") == ["ok", "err no-such-amp"]
  })
}

test "a name and a color belong to one channel, until it's dropped" with scenarios {
  with_server([], () => {
    expect ask("add cards 1 100g") == ["ok"]
    expect ask("add cards 2 100g") == ["err name-taken"]
    expect ask("add backup 1 100g") == ["err color-taken channel=cards"]
    expect ask("drop cards\ndrop cards") == ["ok", "err no-such-channel"]
    expect ask("add backup 1 100g") == ["ok"]
  })
}

// The amplifiers have power for cards and two strong channels, but not three.
test "of two channels that are added at once, only the one that fits is accepted" with scenarios {
  with_server([], () => {
    expect ask("add cards 24 400g 3.5\nadd strong 25 100g 0 13") == ["ok", "ok"]
    replies = simulate(only: [], () => {
      tasks.map_index(2, i => ask_as("client-{i}", "add strong-{i} {26 + i} 100g 0 13")[0])
    })

    expect replies.count(reply => reply == "ok") == 1
    expect replies.any(
      reply => reply.starts_with("err too-little-margin channel=cards route=spare")
    )
  })
}

// By hand, as in optics.tests, one 80 km span leaves 35.43 dB and one of 90 km leaves 34.07.
test "each channel's power, noise and margin are reported for both routes" with scenarios {
  with_server(["--main", "80", "--spare", "90"], () => {
    expect ask("channels") == ["ok 0"]
    expect ask("add cards 24 400g") == ["ok"]
    expect ask("channels")
      == ["ok 1", "channel=cards color=24 rate=400g required=3.00 main=11.43 spare=10.07"]
    expect ask("receivers spare") == ["ok 1", "channel=cards power=2.00 snr=34.07 margin=10.07"]

    expect ask("cut spare 1") == ["ok"]
    expect ask("channels")[1].ends_with(" main=11.43 spare=none")
    expect ask("receivers spare")[1] == "channel=cards power=none snr=none margin=none"
  })
}

test "the amplifier that feeds a cut stays shut down until it's spliced" with scenarios {
  with_server(["--main", "80,70"], () => {
    expect ask("amps main")[1] == "amp=1 set=10.00 state=on gain=10.00 in=none out=none"
    expect ask("add cards 24 100g\ncut main 2\ngain main 2 20") == ["ok", "ok", "ok"]
    expect ask("amps main") == [
      "ok 3",
      "amp=1 set=10.00 state=on gain=10.00 in=-8.00 out=2.00",
      "amp=2 set=20.00 state=shut-down",
      "amp=3 set=15.00 state=dark",
    ]

    expect ask("splice main 2") == ["ok"]
    expect ask("amps main")[2] == "amp=2 set=20.00 state=on gain=20.00 in=-15.00 out=5.00"
  })
}

// The span between these amplifiers loses 17.00 dB.
test "distortion isn't taken from the signal" with scenarios {
  with_server(["--wait", "10s"], () => {
    expect ask("add cards 24 400g\ngain main 1 25") == ["ok", "ok"]
    expect ask("amps main")[1..3] == [
      "amp=1 set=25.00 state=on gain=25.00 in=-8.00 out=17.00",
      "amp=2 set=17.00 state=on gain=16.79 in=0.21 out=17.00",
    ]
  })
}

test "a harmless channel is refused while another is already short" with scenarios {
  with_server([], () => {
    expect ask("add cards 24 400g\nbend spare 1 3") == ["ok", "ok"]
    expect ask("channels")[1].ends_with(" spare=1.46")
    expect ask("add backup 1 100g")
      == ["err too-little-margin channel=cards route=spare margin=1.46 required=3.00"]
  })
}

// The first amplifier has run out of power, so what `t` gives up goes to `s`, and distorts it.
test "a drop isn't refused for the harm that it does to the other channels" with scenarios {
  with_server([], () => {
    expect ask("add cards 24 400g\nadd s 25 100g 0 12\nadd t 26 100g 0 12") == ["ok", "ok", "ok"]
    expect ask("gain main 1 20\nalarms") == ["ok", "ok 0"]
    expect ask("drop t") == ["ok"]
    expect events_in(ask("events"))
      == ["raised route=main alarm=channels-lost", "switched route=spare"]
  })
}

test "begin, end and report say how they're used" with scenarios {
  with_server([], () => {
    expect ask("begin\nend main\nreport 1")
      == ["err usage begin main|spare", "err usage end", "err usage report"]
  })
}

test "a usage reply gives the ranges" with scenarios {
  with_server(["--wait", "10s"], () => {
    expect ask("add")
      == ["err usage add NAME COLOR(1..48) 100g|200g|400g [MARGIN(0..30) [POWER(-20..20)]]"]
    expect ask("bend main 1 41") == ["err usage bend main|spare SPAN LOSS(0..40)"]
    expect ask("gain main 1 36") == ["err usage gain main|spare AMP GAIN(0..35)"]
    expect ask("events -1") == ["err usage events [AFTER]"]
  })
}

test "help lists every command" with scenarios {
  with_server([], () => {
    expect ask("help")[1..].map(line => "{line.cut(' ').0}").join(" ")
      == "add drop cut splice bend gain undo latest begin end"
        + " status alarms events report channels spans amps receivers help"
  })
}
