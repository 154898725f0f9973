import ./helpers { TestState, new_state }

fn TestState.order_at(edit self, uptime: Duration, change: Str) {
  @wait_until(uptime)
  @order([change])
}

test "a return that nobody watched is logged when it was due, before the next fault" {
  var state = new_state(5m)
  state.order_at(1m, "cut main 1")
  state.order_at(2m, "splice main 1")
  state.order_at(1h, "cut main 2")
  expect state.inner.log_after(0).map(entry => (entry.at, entry.event)) == [
    (1m, Event.raised(:main, :fiber_cut(1))),
    (1m, :switched(:spare)),
    (2m, :cleared(:main, :fiber_cut(1))),
    (7m, :switched(:main)),
    (1h, :raised(:main, :fiber_cut(2))),
    (1h, :switched(:spare)),
  ]
}

test "the wait is the same however often the link is looked at" {
  var state = new_state(5m)
  state.order_at(1m, "cut main 1")
  state.order_at(10m, "splice main 1")
  for second in 0..each(0, 1, 300) { state.wait_until(10m + second * 1s + 1us) }

  state.wait_until(15m - 1us)
  expect state.inner.link.protection.returns_in() == 1us
  state.wait_until(15m)
  expect state.inner.link.protection.active is :main
}

test "the log keeps the latest thousand events" {
  var state = new_state(5m)
  for _ in 0..501 { state.order(["cut spare 1", "splice spare 1"]) }

  expect state.inner.log_after(0).map(entry => entry.number) == List.filled_by(1000, i => i + 3)
  expect state.inner.log_after(1001).size == 1
}
