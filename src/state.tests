import ./route { Route, Side, Work }

const start = MonotonicTime.distant_past()

fn new_state() -> State {
  State.new(Link.new(Route.new([80, 80]), Route.new([90]), 5m), start)
}

fn State.work_at(edit self, time: Duration, side: Side, work: Work) {
  @catch_up(start + time)
  @change_link(link => link.work_on(side, work))
}

test "a return that nobody watched is logged when it was due, before the next fault" {
  var state = new_state()
  state.work_at(1m, :main, :cut(1))
  state.work_at(2m, :main, :splice(1))
  state.work_at(1h, :main, :cut(2))
  expect state.log_after(0).map(entry => (entry.at, entry.event)) == [
    (1m, Event.raised(:main, :fiber_cut(1))),
    (1m, :switched(:spare)),
    (2m, :cleared(:main, :fiber_cut(1))),
    (7m, :switched(:main)),
    (1h, :raised(:main, :fiber_cut(2))),
    (1h, :switched(:spare)),
  ]
}

test "the wait is the same however often the link is looked at" {
  var state = new_state()
  state.work_at(1m, :main, :cut(1))
  state.work_at(10m, :main, :splice(1))
  for second in 0..each(0, 1, 300) { state.catch_up(start + 10m + second * 1s + 1us) }

  state.catch_up(start + 15m - 1us)
  expect state.link.protection.returns_in() == 1us
  state.catch_up(start + 15m)
  expect state.link.protection.active is :main
}

test "the log keeps the latest thousand events" {
  var state = new_state()
  for _ in 0..501 {
    state.work_at(0s, :spare, :cut(1))
    state.work_at(0s, :spare, :splice(1))
  }

  expect state.log_after(0).map(entry => entry.number) == List.filled_by(1000, i => i + 3)
  expect state.log_after(1001).size == 1
}
