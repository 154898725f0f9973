// When traffic leaves the main route and when it returns, as the real server's callers see it.
import server/scenarios { close, move_clock, wait }
import ./helpers { events_in, field }
import ./main { ask, ask_as, with_server }

// Call this just after the main route's repair, on a server that has `--wait 10s`.
fn expect_return_in_ten_seconds(traffic_meanwhile: Str) {
  wait(9s)
  expect ask("status")[1].starts_with("active=spare traffic={traffic_meanwhile} returns-in=0.")
  wait(1s)
  expect ask("status")[1] == "active=main traffic=good returns-in=none"
}

test "a cut moves traffic, which returns five minutes after the splice" with scenarios {
  with_server([], () => {
    expect ask("add cards 24 400g\ncut main 3\ncut main 2") == ["ok", "ok", "ok"]
    expect ask("status") == [
      "ok 3",
      "active=spare traffic=good returns-in=none",
      "route=main first-broken-span=2 below-margin=1 lost=1",
      "route=spare first-broken-span=none below-margin=0 lost=0",
    ]

    expect ask("splice main 2\nstatus")[3].starts_with("route=main first-broken-span=3 ")
    wait(6m)
    expect ask("splice main 3\nstatus")[2] == "active=spare traffic=good returns-in=300.000"

    move_clock(1h)  // Setting the date doesn't count as waiting.
    wait(299s)
    expect ask("status")[1].starts_with("active=spare traffic=good returns-in=0.")
    wait(1s)
    expect ask("status")[1] == "active=main traffic=good returns-in=none"
  })
}

test "a long wait is kept in full, though nobody is connected" with scenarios {
  with_server(["--wait", "48h"], () => {
    expect ask("cut main 1\nsplice main 1") == ["ok", "ok"]
    close("operator")
    wait(48h - 10s)
    expect ask_as("early", "status")[1].starts_with("active=spare traffic=good returns-in=9.")
    wait(10s)
    expect ask_as("late", "status")[1] == "active=main traffic=good returns-in=none"
  })
}

test "traffic leaves a bent route, unless the spare is worse" with scenarios {
  with_server(["--wait", "0s"], () => {
    expect ask("add cards 24 400g\nbend main 1 5\nstatus")[3]
      .starts_with("active=spare traffic=good")
    expect ask("bend main 1 0\nstatus")[2].starts_with("active=main traffic=good")
    expect ask("cut spare 1\nbend main 1 5\nstatus")[3].starts_with("active=main traffic=degraded")
    expect ask("bend main 1 20\nstatus")[2].starts_with("active=main traffic=lost")
  })
}

test "traffic stays on a cut main route if the spare carries nothing" with scenarios {
  (damage, alarm) = each(("bend spare 1 40", "channels-lost"), ("cut spare 1", "fiber-cut span=1"))
  with_server(["--wait", "10s"], () => {
    expect ask("add cards 24 400g\n{damage}\ncut main 1") == ["ok", "ok", "ok"]
    expect ask("status")[1] == "active=main traffic=lost returns-in=none"

    // It never left, so there's no wait.
    expect ask("splice main 1\nstatus")[..3]
      == ["ok", "ok 3", "active=main traffic=good returns-in=none"]
    expect events_in(ask("events")) == [
      "raised route=spare alarm={alarm}",
      "raised route=main alarm=fiber-cut span=1",
      "cleared route=main alarm=fiber-cut span=1",
    ]
  })
}

test "cutting a main route that has lost every channel doesn't move traffic either" with scenarios {
  with_server([], () => {
    expect ask("add cards 24 400g\nbend spare 1 40\nbend main 1 40") == ["ok", "ok", "ok"]
    expect ask("cut main 2\nstatus")[2] == "active=main traffic=lost returns-in=none"
  })
}

test "splicing a spare that still carries nothing doesn't move traffic" with scenarios {
  with_server(["--wait", "10s"], () => {
    expect ask("add cards 24 400g\nbend spare 1 40") == ["ok", "ok"]
    expect ask("cut spare 2\ncut main 1\nsplice spare 2") == ["ok", "ok", "ok"]
    expect ask("status")[1] == "active=main traffic=lost returns-in=none"
    expect events_in(ask("events")) == [
      "raised route=spare alarm=channels-lost",
      "cleared route=spare alarm=channels-lost",
      "raised route=spare alarm=fiber-cut span=2",
      "raised route=main alarm=fiber-cut span=1",
      "cleared route=spare alarm=fiber-cut span=2",
      "raised route=spare alarm=channels-lost",
    ]
  })
}

test "traffic leaves a cut main route as soon as the spare becomes better" with scenarios {
  cure = each("bend spare 1 0", "drop cards")
  with_server(["--wait", "10s"], () => {
    expect ask("add cards 24 400g\nbend spare 1 40\ncut main 1\n{cure}") == ["ok", "ok", "ok", "ok"]
    expect ask("status")[1] == "active=spare traffic=good returns-in=none"
    expect events_in(ask("events 2"))
      == ["cleared route=spare alarm=channels-lost", "switched route=spare"]

    expect ask("splice main 1\nstatus")[2] == "active=spare traffic=good returns-in=10.000"
    expect_return_in_ten_seconds("good")
  })
}

test "a cut moves traffic to a spare that's only degraded" with scenarios {
  with_server(["--wait", "10s"], () => {
    expect ask("add cards 24 400g\nbend spare 1 3\ncut main 2") == ["ok", "ok", "ok"]
    expect ask("status")[1] == "active=spare traffic=degraded returns-in=none"
    expect ask("channels")[1].ends_with(" main=none spare=1.46")
  })
}

test "a cut moves traffic to a spare that saves one channel of two" with scenarios {
  with_server(["--wait", "10s"], () => {
    expect ask("add cards 24 400g\nadd backup 1 100g") == ["ok", "ok"]
    expect ask("bend spare 1 10\ncut main 2") == ["ok", "ok"]
    expect ask("status")[1] == "active=spare traffic=lost returns-in=none"
    expect ask("channels")[1..].map(line => field(line, "spare")) == ["-5.36", "7.29"]
  })
}

test "with no channels, a cut moves traffic to a whole spare, however it's bent" with scenarios {
  with_server(["--wait", "10s"], () => {
    expect ask("bend spare 1 40\ncut main 1") == ["ok", "ok"]
    expect ask("status")[1] == "active=spare traffic=good returns-in=none"
    expect events_in(ask("events"))
      == ["raised route=main alarm=fiber-cut span=1", "switched route=spare"]
  })
}

test "traffic that has already left waits in full on a spare that carries nothing" with scenarios {
  with_server(["--wait", "10s"], () => {
    expect ask("add cards 24 400g\ncut main 1\nbend spare 1 40") == ["ok", "ok", "ok"]
    expect ask("splice main 1\nstatus")[2] == "active=spare traffic=lost returns-in=10.000"
    expect_return_in_ten_seconds("lost")
  })
}

test "traffic stays on a cut spare for as long as the main route is degraded" with scenarios {
  with_server([], () => {
    expect ask("add cards 24 400g\nbend main 1 5\ncut spare 1") == ["ok", "ok", "ok"]
    wait(50m)
    expect ask("status")[1] == "active=spare traffic=lost returns-in=none"
    expect ask("channels")[1].ends_with(" main=2.45 spare=none")
  })
}

test "a switch that saves two channels may lose one that was working" with scenarios {
  with_server([], () => {
    expect ask("add a 10 400g 0\nadd b 11 400g 0\nadd hot 30 100g 0 12") == ["ok", "ok", "ok"]
    expect ask("gain spare 1 13\nbend main 1 9") == ["ok", "ok"]
    expect ask("status")[1].starts_with("active=spare traffic=lost")
    expect ask("channels")[3]
      == "channel=hot color=30 rate=100g required=0.00 main=10.35 spare=-1.80"
  })
}
