// Alarms and the log of events, as the real server's callers see them.
import tasks
import server/scenarios { move_clock, wait }
import ./helpers { events_in, field }
import ./main { ask, ask_as, with_server }

test "a cut raises one alarm and one switch, however many channels it darkens" with scenarios {
  with_server([], () => {
    for color in 1..=12 { expect ask("add c{color} {color} 200g") == ["ok"] }
    expect ask("alarms\nevents") == ["ok 0", "ok 0"]

    expect ask("cut main 2\ncut main 2\ncut main 4") == ["ok", "ok", "ok"]
    expect ask("alarms") == ["ok 1", "route=main alarm=fiber-cut span=2"]
    expect events_in(ask("events"))
      == ["raised route=main alarm=fiber-cut span=2", "switched route=spare"]

    // The second cut shows once light can reach it.
    expect ask("splice main 2") == ["ok"]
    expect events_in(ask("events 2"))
      == ["cleared route=main alarm=fiber-cut span=2", "raised route=main alarm=fiber-cut span=4"]
  })
}

test "a cut replaces the alarm that its route already has" with scenarios {
  (damage, alarm) = each(
    ("bend spare 1 2", "low-margin"),
    ("bend spare 1 20", "channels-lost"),
    ("cut spare 3", "fiber-cut span=3"),
  )
  with_server([], () => {
    expect ask("add cards 24 400g\n{damage}\ncut spare 2") == ["ok", "ok", "ok"]
    expect ask("alarms") == ["ok 1", "route=spare alarm=fiber-cut span=2"]
    expect events_in(ask("events")) == [
      "raised route=spare alarm={alarm}",
      "cleared route=spare alarm={alarm}",
      "raised route=spare alarm=fiber-cut span=2",
    ]
  })
}

test "each route has its own alarm" with scenarios {
  with_server([], () => {
    expect ask("add cards 24 400g\nbend main 1 5\nbend spare 1 20") == ["ok", "ok", "ok"]
    expect ask("alarms")
      == ["ok 2", "route=main alarm=low-margin", "route=spare alarm=channels-lost"]
    expect ask("drop cards\nalarms") == ["ok", "ok 0"]
  })
}

test "one lost channel raises channels-lost, though another is only short" with scenarios {
  with_server(["--main", "80"], () => {
    expect ask("add medium 24 200g\nadd fast 25 400g\nbend main 1 17") == ["ok", "ok", "ok"]
    expect ask("alarms") == ["ok 1", "route=main alarm=channels-lost"]
    expect ask("status")[2] == "route=main first-broken-span=none below-margin=2 lost=1"
  })
}

test "clients that make the same cut at once cause one alarm and one switch" with scenarios {
  with_server([], () => {
    replies = simulate(only: [], () => tasks.map_index(3, i => ask_as("client-{i}", "cut main 3")))
    expect replies.all(reply => reply == ["ok"])
    expect events_in(ask("events"))
      == ["raised route=main alarm=fiber-cut span=3", "switched route=spare"]
  })
}

// Starting the server and each command take a fraction of a second.
test "events are numbered from 1, and timed from the server's start" with scenarios {
  with_server(["--wait", "30s"], () => {
    wait(100s)
    expect ask("cut main 1") == ["ok"]
    move_clock(-1h)
    wait(20s)
    expect ask("splice main 1") == ["ok"]
    wait(5m)
    expect ask("events")[1..]
        .map(line => "{field(line, "number")} at {field(line, "at").cut('.').0}")
      == ["1 at 100", "2 at 100", "3 at 120", "4 at 150"]
  })
}
