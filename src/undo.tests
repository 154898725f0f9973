// Slips, and taking them back.
import tasks
import server/scenarios { close, wait }
import ./helpers { TestState, backup, cards, events_in, field, new_state }
import ./main { ask, ask_as, with_server }

// The amplifiers have run out of power, so each strong channel costs cards some margin.
fn crowded_state() -> TestState {
  var state = new_state()
  state.order([cards, "add a 25 100g 0 13", "add b 26 100g 0 13", "add video 27 100g 0 13"])
  state
}

test "undo goes back one step only" {
  var state = new_state()
  state.order([cards, "gain main 2 16", "gain main 2 18"])
  state.undo("gain route=main amp=2 set=18.00")
  amp = "amp=2 set=16.00 state=on gain=16.00 in=-15.00 out=1.00"
  expect state.ask("amps main")[2] == amp
  expect state.ask("channels")[1].ends_with(" main=6.02 spare=3.84")
  expect state.ask("undo") == ["err nothing-to-undo"]
  expect state.ask("amps main")[2] == amp
  expect state.ask("events") == ["ok 0"]
}

test "latest gives the last accepted change, as it was accepted" {
  var state = new_state()
  expect state.ask("latest") == ["ok 0"]
  state.order(["ADD Cards 24 400G"])
  expect state.ask("latest")
    == ["ok 1", "change=add channel=cards color=24 rate=400g required=3.00 power=2.00"]

  state.order(["bend spare 1 0.5"])
  expect state.ask("cut main 9") == ["err no-such-span"]
  expect state.ask("latest") == ["ok 1", "change=bend route=spare span=1 bend=0.50"]

  state.order(["gain main 2 16"])
  state.undo("gain route=main amp=2 set=16.00")
  expect state.ask("amps main")[2].starts_with("amp=2 set=17.00 ")

  state.order(["cut spare 2", "cut spare 2"])
  expect state.ask("latest") == ["ok 1", "change=cut route=spare span=2"]
  state.order(["begin spare"])
  expect state.ask("latest") == ["ok 0"]
}

test "a power below 0 keeps its sign" {
  var state = new_state()
  state.order(["add faint 1 100g 0.25 -0.5"])
  state.undo("add channel=faint color=1 rate=100g required=0.25 power=-0.50")
}

test "a mistyped bend has its earlier figure again" {
  var state = new_state()
  state.order([cards, "bend spare 1 0.5", "bend spare 1 10"])
  state.undo("bend route=spare span=1 bend=10.00")
  expect state.ask("spans spare")[1] == "span=1 km=90 loss=19.00 bend=0.50 fiber=whole"
  expect state.ask("channels")[1].ends_with(" spare=3.52")
  expect state.ask("alarms") == ["ok 0"]
  expect events_in(state.ask("events"))
    == ["raised route=spare alarm=channels-lost", "cleared route=spare alarm=channels-lost"]
}

test "a dropped channel comes back as it was, in its old place" {
  var state = new_state()
  state.order([cards, "add backup 1 200g 4 3", "add video 30 100g"])
  before = state.ask("channels")
  state.order(["drop backup"])
  state.undo("drop channel=backup color=1 rate=200g required=4.00 power=3.00")
  expect state.ask("channels") == before
  expect before[1..] == [
    "channel=cards color=24 rate=400g required=3.00 main=6.36 spare=3.84",
    "channel=backup color=1 rate=200g required=4.00 main=12.58 spare=10.41",
    "channel=video color=30 rate=100g required=3.00 main=18.29 spare=15.72",
  ]
}

test "an added channel is removed, and can be added again" {
  var state = new_state()
  state.order([cards, backup])
  state.undo("add channel=backup color=1 rate=100g required=3.00 power=2.00")
  expect state.ask("channels")
    == ["ok 1", "channel=cards color=24 rate=400g required=3.00 main=6.36 spare=3.84"]
  state.order([backup])
}

test "a span is cut as it was, even if the latest cut did nothing" {
  var state = new_state()
  alarm = "route=spare alarm=fiber-cut span=2"
  state.order([cards, "cut spare 2", "cut spare 2"])
  state.undo("cut route=spare span=2")
  expect state.ask("alarms") == ["ok 1", alarm]
  state.order(["splice spare 2"])
  state.undo("splice route=spare span=2")
  expect state.ask("alarms") == ["ok 1", alarm]
  expect state.ask("amps spare")[2] == "amp=2 set=19.00 state=shut-down"
  expect events_in(state.ask("events")) == ["raised {alarm}", "cleared {alarm}", "raised {alarm}"]
}

test "undoing a splice that did nothing cuts nothing" {
  var state = new_state()
  state.order([cards, "bend main 2 1", "splice main 2"])
  state.undo("splice route=main span=2")
  expect state.ask("spans main")[2] == "span=2 km=70 loss=15.00 bend=1.00 fiber=whole"
  expect state.ask("events") == ["ok 0"]
}

test "undo works inside a window, and reaches back past neither end of it" {
  var state = new_state()
  state.order([cards, "begin spare"])
  expect state.ask("undo") == ["err nothing-to-undo"]
  state.order(["gain spare 2 5"])
  state.undo("gain route=spare amp=2 set=5.00")
  expect state.ask("amps spare")[2] == "amp=2 set=19.00 state=on gain=19.00 in=-17.00 out=2.00"
  expect state.ask("status")[4..] == ["window=spare"]
  state.order(["bend spare 1 0.5", "end"])
  expect state.ask("undo") == ["err nothing-to-undo"]
}

test "traffic that a slip moved still waits in full" {
  var state = new_state()
  state.order([cards, "cut main 1"])
  state.wait(1m)
  state.undo("cut route=main span=1")
  expect state.traffic_status() == "active=spare traffic=good returns-in=10.000"
  state.wait(10s)
  expect state.traffic_status() == "active=main traffic=good returns-in=none"
}

test "undoing the drop of the last channel doesn't move traffic back" {
  var state = new_state()
  state.order([cards, "bend spare 1 40", "cut main 1", "drop cards"])
  state.undo("drop channel=cards color=24 rate=400g required=3.00 power=2.00")
  expect state.traffic_status() == "active=spare traffic=lost returns-in=none"
  state.order(["splice main 1"])
  expect state.traffic_status() == "active=spare traffic=lost returns-in=10.000"
  state.wait(10s - 1us)
  expect state.traffic_status() == "active=spare traffic=lost returns-in=0.001"
  state.wait(1us)
  expect state.traffic_status() == "active=main traffic=good returns-in=none"
}

test "undoing a repair is a new fault, whether or not traffic has returned" {
  var state = new_state()
  state.order([cards, "cut main 1", "splice main 1"])
  state.wait(each(9s, 11s))
  state.undo("splice route=main span=1")
  expect state.traffic_status() == "active=spare traffic=good returns-in=none"
  state.order(["splice main 1"])
  expect state.traffic_status() == "active=spare traffic=good returns-in=10.000"
}

test "the report keeps the harm and the lines of what was undone" {
  var state = new_state()
  state.order([cards, "begin main", "bend spare 1 10"])
  state.wait(4s)
  state.undo("bend route=spare span=1 bend=10.00")
  state.order([backup])
  state.undo("add channel=backup color=1 rate=100g required=3.00 power=2.00")
  state.wait(1s)
  expect state.ask("report")[1..] == [
    "route=main state=open length=5.000 switches=1",
    "channel=cards lost=4.000 degraded=0.000 worst=-5.36",
    "channel=backup lost=0.000 degraded=0.000 worst=16.21",
  ]
}

test "a channel doesn't come back if that would push another below its margin" {
  (damage, shortfall) = each(
    (["bend spare 1 0.38"][..], "route=spare margin=2.99"),
    (["bend spare 1 0.38", "cut spare 2"][..], "route=spare margin=2.99"),
    (["bend spare 1 0.38", "begin spare"][..], "route=spare margin=2.99"),
    (["bend spare 1 0.38", "bend main 1 4"][..], "route=main margin=2.59"),
  )
  var state = crowded_state()
  state.order(damage + ["drop video"])
  before = ["channels", "status", "events", "report"].map(command => state.ask(command))

  // The drop is still the latest change after a refusal.
  for _ in 0..2 {
    expect state.ask("undo") == ["err too-little-margin channel=cards {shortfall} required=3.00"]
    expect ["channels", "status", "events", "report"].map(command => state.ask(command)) == before
  }
}

test "a drop that can't be undone still shows all that it takes to add the channel again" {
  var state = crowded_state()
  state.order(["bend spare 1 0.5", "drop video"])
  expect state.ask("undo")
    == ["err too-little-margin channel=cards route=spare margin=2.90 required=3.00"]
  expect state.ask("latest")
    == ["ok 1", "change=drop channel=video color=27 rate=100g required=0.00 power=13.00"]
  state.order(["bend spare 1 0", "add video 27 100g 0 13"])
  expect state.ask("channels")[1].ends_with(" main=5.96 spare=3.28")
}

test "a channel comes back unless it's what takes another's margin" {
  strong = "rate=100g required=0.00 power=13.00"
  (damage, name, figures) = each(
    // Cards is left with exactly its margin.
    ("bend spare 1 0.37", "video", "color=27 {strong}"),
    // Cards is short either way.
    ("bend spare 1 3", "video", "color=27 {strong}"),
    // Only the returning channel is short.
    ("bend spare 1 3", "cards", "color=24 rate=400g required=3.00 power=2.00"),
    ("cut main 1", "a", "color=25 {strong}"),
  )
  var state = crowded_state()
  state.order([damage])
  before = state.ask("channels")
  state.order(["drop {name}"])
  state.undo("drop channel={name} {figures}")
  expect state.ask("channels") == before
}

test "undo may lose a channel that was short already" {
  var state = crowded_state()
  state.order(["begin main", "bend spare 1 4", "drop video"])
  expect state.ask("channels")[1].ends_with(" main=6.36 spare=0.52")
  expect state.traffic_status() == "active=spare traffic=degraded returns-in=none"
  state.undo("drop channel=video color=27 rate=100g required=0.00 power=13.00")
  expect state.ask("channels")[1].ends_with(" main=5.96 spare=-0.31")
  expect state.traffic_status() == "active=spare traffic=lost returns-in=none"
}

test "a fresh server has nothing to undo, and says how undo and latest are used" with scenarios {
  with_server(["--wait", "10s"], () => {
    expect ask("undo\nundo 2") == ["err nothing-to-undo", "err usage undo"]
    expect ask("latest\nlatest 1") == ["ok 0", "err usage latest"]
    expect ask("help").has("undo")
  })
}

test "another caller can undo a change, after refusals, questions and time" with scenarios {
  with_server(["--wait", "10s"], () => {
    expect ask("add cards 24 400g\nbend spare 3 0.5") == ["ok", "ok"]
    expect ask("cut main 9\nend\nstatus")[..3] == ["err no-such-span", "err no-window", "ok 3"]
    close("operator")
    wait(30s)
    expect ask_as("other", "undo") == ["ok 1", "change=bend route=spare span=3 bend=0.50"]
    expect ask_as("other", "spans spare")[3] == "span=3 km=95 loss=20.00 bend=0.00 fiber=whole"
  })
}

test "a caller sees that undo takes back another caller's change" with scenarios {
  with_server(["--wait", "10s"], () => {
    expect ask("add cards 24 400g\nbegin main") == ["ok", "ok"]
    expect ask("cut spare 2\ngain main 2 5") == ["ok", "ok"]
    expect ask_as("other", "splice spare 2") == ["ok"]

    expect ask("latest") == ["ok 1", "change=splice route=spare span=2"]
    expect field(ask("status")[1], "traffic") == "good"
    expect ask("undo") == ["ok 1", "change=splice route=spare span=2"]
    expect field(ask("status")[1], "traffic") == "lost"
    expect ask("latest\nundo") == ["ok 0", "err nothing-to-undo"]
  })
}

test "of clients that undo at once, only one does" with scenarios {
  with_server([], () => {
    expect ask("cut spare 3\ncut spare 1") == ["ok", "ok"]
    replies = simulate(only: [], () => tasks.map_index(3, i => ask_as("client-{i}", "undo")))
    expect replies.map(reply => reply.join("\n")).sorted()
      == ["err nothing-to-undo", "err nothing-to-undo", "ok 1\nchange=cut route=spare span=1"]
    expect ask("alarms") == ["ok 1", "route=spare alarm=fiber-cut span=3"]
  })
}

test "undo names what it took back, though another caller makes a change at once" with scenarios {
  with_server([], () => {
    expect ask("cut spare 3") == ["ok"]
    replies = simulate(only: [], () => {
      tasks.map(["undo", "cut spare 1"], command => ask_as(command, command))
    })

    (undone, kept) = if replies[0][1].ends_with("span=1") { (1, 3) } else { (3, 1) }
    expect replies == [["ok 1", "change=cut route=spare span={undone}"], ["ok"]]
    expect ask("spans spare").filter(line => line.ends_with("=cut")).map(cut => field(cut, "span"))
      == ["{kept}"]
  })
}
