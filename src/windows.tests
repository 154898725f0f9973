// Whole maintenance jobs, and what each one cost.
import tasks
import server/scenarios { close, move_clock, wait }
import ./helpers { TestState, backup, cards, events_in, field, new_state }
import ./main { ask, ask_as, with_server }

// A window on the main route, whose count has no room for another name.
fn state_with_full_report() -> TestState {
  var state = new_state()
  state.order(["begin main"])
  for number in 1..=1000 { state.order(["add n{number} 1 100g", "drop n{number}"]) }
  state
}

test "the job in README.md runs as it's shown" {
  var state = new_state()
  state.order([cards, backup])
  expect state.listing("channels") == [
    "channel=cards color=24 rate=400g required=3.00 main=6.36 spare=3.84",
    "channel=backup color=1 rate=100g required=3.00 main=18.59 spare=16.21",
  ]

  state.order(["begin main", "cut main 2"])
  expect state.listing("alarms") == ["route=main alarm=fiber-cut span=2"]
  expect state.listing("amps main") == [
    "amp=1 set=10.00 state=on gain=10.00 in=-4.99 out=5.01",
    "amp=2 set=17.00 state=shut-down",
    "amp=3 set=15.00 state=dark",
    "amp=4 set=18.00 state=dark",
    "amp=5 set=16.00 state=dark",
  ]

  state.order(["bend spare 1 10"])
  state.wait(4s)
  state.undo("bend route=spare span=1 bend=10.00")
  state.order(["splice main 2", "end"])
  state.wait(10s)
  expect state.listing("report") == [
    "route=main state=finished length=14.000 switches=2",
    "channel=cards lost=4.000 degraded=0.000 worst=-5.36",
    "channel=backup lost=0.000 degraded=0.000 worst=7.29",
  ]
}

test "a clean job costs nothing, and its finished report stays as it is" {
  var state = new_state()
  state.order([cards])
  expect state.ask("report") == ["ok 0"]
  state.order(["begin main"])
  state.wait(2s)
  state.order(["cut main 2"])
  state.wait(3s)
  state.order(["splice main 2"])
  state.wait(25s)
  status = state.ask("status")
  expect status[..2] == ["ok 4", "active=spare traffic=good returns-in=none"]
  expect status[4] == "window=main"

  state.order(["end"])
  expect state.ask("status")[..2] == ["ok 3", "active=spare traffic=good returns-in=10.000"]
  state.wait(15s)
  report = state.ask("report")
  expect report == [
    "ok 2",
    "route=main state=finished length=40.000 switches=2",
    "channel=cards lost=0.000 degraded=0.000 worst=3.84",
  ]
  expect events_in(state.ask("events")) == [
    "began route=main",
    "switched route=spare",
    "raised route=main alarm=fiber-cut span=2",
    "cleared route=main alarm=fiber-cut span=2",
    "ended route=main",
    "switched route=main",
  ]

  state.order(["cut main 1", "cut spare 1", backup])
  state.wait(5s)
  expect state.ask("report") == report
}

test "a refusal leaves the report alone" {
  var state = new_state()
  state.order([cards])
  expect state.ask("end") == ["err no-window"]
  state.order(["bend spare 1 3"])
  expect state.ask("begin main") == ["err spare-has-fault"]
  state.order(["begin spare"])
  expect state.ask("begin main") == ["err window-open route=spare"]
  expect state.ask("begin spare") == ["err window-open route=spare"]
  state.order(["bend spare 1 0", "end", "cut main 1"])
  expect state.ask("begin spare") == ["err route-in-use"]
  expect state.ask("report")[1..] == [
    "route=spare state=finished length=0.000 switches=0",
    "channel=cards lost=0.000 degraded=0.000 worst=6.36",
  ]
}

test "handling the wrong fiber is counted against each channel that it hurts" {
  var state = new_state()
  state.order([cards, backup, "begin main"])
  state.wait(1s)
  state.order(["bend spare 1 3"])
  state.wait(2s)
  state.order(["bend spare 1 10"])
  state.wait(4s)
  expect state.traffic_status() == "active=spare traffic=lost returns-in=none"
  state.order(["bend spare 1 0"])
  state.wait(1s)
  expect state.ask("report")[1..] == [
    "route=main state=open length=8.000 switches=1",
    "channel=cards lost=4.000 degraded=2.000 worst=-5.36",
    "channel=backup lost=0.000 degraded=0.000 worst=7.29",
  ]

  state.order(["cut spare 3"])
  state.wait(5s)
  state.order(["splice spare 3"])
  expect state.ask("report")[2..] == [
    "channel=cards lost=9.000 degraded=2.000 worst=none",
    "channel=backup lost=5.000 degraded=0.000 worst=none",
  ]
}

test "a cut on the main route loses traffic until work on the spare ends" {
  var state = new_state()
  state.order([cards, "begin spare"])
  state.wait(1s)
  state.order(["cut main 1"])
  expect state.traffic_status() == "active=main traffic=lost returns-in=none"
  state.wait(4s)
  state.order(["end"])
  expect state.traffic_status() == "active=spare traffic=good returns-in=none"
  expect state.ask("report")[1] == "route=spare state=returning length=5.000 switches=1"
  expect events_in(state.ask("events")) == [
    "began route=spare",
    "raised route=main alarm=fiber-cut span=1",
    "ended route=spare",
    "switched route=spare",
  ]

  state.wait(2s)
  state.order(["splice main 1"])
  state.wait(20s)
  expect state.ask("report")[1..] == [
    "route=spare state=finished length=17.000 switches=2",
    "channel=cards lost=4.000 degraded=0.000 worst=none",
  ]
}

test "a window during a wait starts both the wait and the count afresh" {
  var state = new_state()
  state.order([cards, "cut main 1", "splice main 1", "bend spare 1 3"])
  state.wait(8s)
  state.order(["begin main"])
  state.wait(20s)
  state.order(["end"])
  state.wait(6s)
  expect state.ask("report")[1..] == [
    "route=main state=returning length=26.000 switches=0",
    "channel=cards lost=0.000 degraded=26.000 worst=1.46",
  ]

  state.order(["begin main"])
  state.wait(1s)
  state.order(["end"])
  expect state.traffic_status() == "active=spare traffic=degraded returns-in=10.000"
  state.wait(10s)
  expect state.ask("report")[1..] == [
    "route=main state=finished length=11.000 switches=1",
    "channel=cards lost=0.000 degraded=11.000 worst=1.46",
  ]
}

test "channels come and go during a count" {
  var state = new_state()
  state.order([cards, backup, "begin spare", "cut main 1"])
  state.wait(3s)
  state.order(["drop cards"])
  state.wait(2s)
  state.order(["splice main 1", "add video 30 100g", cards, "bend main 2 8"])
  state.wait(4s)
  state.order(["end"])
  expect state.ask("report")[1..] == [
    "route=spare state=returning length=9.000 switches=1",
    "channel=cards lost=3.000 degraded=4.000 worst=none",
    "channel=backup lost=5.000 degraded=0.000 worst=none",
    "channel=video lost=0.000 degraded=0.000 worst=12.42",
  ]
}

test "a name that's added again is last in channels, and keeps its place in the report" {
  var state = new_state()
  state.order([cards, "begin main", backup, "drop cards", cards])
  expect state.ask("channels")[1..].map(line => field(line, "channel")) == ["backup", "cards"]
  expect state.ask("report") == [
    "ok 3",
    "route=main state=open length=0.000 switches=1",
    "channel=cards lost=0.000 degraded=0.000 worst=3.84",
    "channel=backup lost=0.000 degraded=0.000 worst=16.21",
  ]
}

test "a new channel is still judged on a route that has a window" {
  var state = new_state()
  state.order([cards, "begin spare", "bend spare 1 3"])
  expect state.ask(backup)
    == ["err too-little-margin channel=cards route=spare margin=1.46 required=3.00"]
  state.order(["bend spare 1 0", "cut spare 2", backup])
  state.wait(5s)
  state.order(["end"])
  expect state.ask("report")[1..] == [
    "route=spare state=finished length=5.000 switches=0",
    "channel=cards lost=0.000 degraded=0.000 worst=6.36",
    "channel=backup lost=0.000 degraded=0.000 worst=18.59",
  ]
}

test "with no waiting period, traffic returns at the end of the window" {
  var state = new_state(0s)
  state.order(["begin main"])
  state.wait(5s)
  expect state.traffic_status() == "active=spare traffic=good returns-in=none"
  state.order(["end"])
  expect state.traffic_status() == "active=main traffic=good returns-in=none"
  expect state.ask("report") == ["ok 1", "route=main state=finished length=5.000 switches=2"]
  expect events_in(state.ask("events"))
    == ["began route=main", "switched route=spare", "ended route=main", "switched route=main"]
}

test "the last return counts toward the worst margin" {
  var state = new_state()
  state.order(["add cards 24 400g 0", "begin main", "bend main 1 5", "end"])
  expect state.ask("report")[2].ends_with(" worst=3.84")
  state.wait(1h)
  state.order(["bend main 1 0"])
  expect state.ask("report")[2] == "channel=cards lost=0.000 degraded=0.000 worst=2.45"
}

test "asking more often doesn't change the times" {
  var state = new_state(1ms)
  state.order([cards, "begin main", "cut spare 1", "end"])
  times = each(1, 3, 3000)
  for _ in 0..times {
    state.wait(3ms / times)
    _ = state.ask("report")
  }

  expect state.ask("report")[1..] == [
    "route=main state=finished length=0.001 switches=2",
    "channel=cards lost=0.001 degraded=0.000 worst=none",
  ]
}

test "a report that has left out a name says so, until the next window" {
  var state = state_with_full_report()
  state.order(["add n1 1 100g"])
  expect state.ask("add x 1 100g") == ["err color-taken channel=n1"]
  expect state.ask("report")[..2] == ["ok 1001", "route=main state=open length=0.000 switches=1"]

  state.order([cards])
  expect state.ask("report")[..2]
    == ["ok 1001", "route=main state=open length=0.000 switches=1 incomplete=yes"]

  state.order(["drop cards", "end"])
  state.wait(10s)
  expect state.ask("report")[1]
    == "route=main state=finished length=10.000 switches=2 incomplete=yes"

  state.order(["begin spare"])
  expect state.ask("report")[..2] == ["ok 2", "route=spare state=open length=0.000 switches=0"]
}

test "a name that comes after the count doesn't make its report incomplete" {
  var state = state_with_full_report()
  state.order(["end"])
  state.wait(10s)
  state.order([cards])
  expect state.ask("report")[1] == "route=main state=finished length=10.000 switches=2"
}

test "a window outlasts its caller, and another caller can end it" with scenarios {
  with_server([], () => {
    expect ask("add cards 24 400g\nbegin spare\ncut spare 2") == ["ok", "ok", "ok"]
    close("operator")
    move_clock(1h)  // Setting the date doesn't lengthen the count.
    wait(5s)
    expect ask_as("other", "end") == ["ok"]
    report = ask_as("other", "report")
    expect report[1].starts_with("route=spare state=finished length=5.")
    expect report[2..] == ["channel=cards lost=0.000 degraded=0.000 worst=6.36"]
  })
}

test "of clients that begin or end a window at once, only one does" with scenarios {
  with_server([], () => {
    replies = simulate(only: [], () => {
      begins = tasks.map_index(2, i => ask_as("opener-{i}", "begin main")[0])
      ends = tasks.map_index(2, i => ask_as("closer-{i}", "end")[0])
      begins.sorted() + ends.sorted()
    })

    expect replies == ["err window-open route=main", "ok", "err no-window", "ok"]
    expect events_in(ask("events"))
      == ["began route=main", "switched route=spare", "ended route=main"]
  })
}
