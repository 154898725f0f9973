fn new_link() -> Link { Link.new(Route.new([80]), Route.new([90, 90]), 5m) }

test seconds {
  0s         => "0.000"
  1us        => "0.001"
  1ms        => "0.001"
  1001us     => "0.002"
  999_001us  => "1.000"
  61s + 50ms => "61.050"
  9000h      => "32400000.000"
}

test "a wait isn't shown as over before it is" {
  var link = new_link()
  link.work_on(:main, :cut(1))
  link.work_on(:main, :splice(1))
  link.pass_time(5m - 1us)
  expect status(link)[0] == "active=spare traffic=good returns-in=0.001"
}

test "traffic on a cut route is lost, even if there are no channels" {
  var link = new_link()
  link.work_on(:spare, :cut(2))
  link.work_on(:main, :cut(1))
  expect status(link) == [
    "active=main traffic=lost returns-in=none",
    "route=main first-broken-span=1 below-margin=0 lost=0",
    "route=spare first-broken-span=2 below-margin=0 lost=0",
  ]
}

test "a channel is short just below its required margin, and lost just below 0" {
  (bend, shown, counts) = each(
    (route.BendLoss(9.78), "3.00", "below-margin=0 lost=0"),
    (9.79, "2.99", "below-margin=1 lost=0"),
    (12.88, "0.00", "below-margin=1 lost=0"),
    (12.89, "-0.01", "below-margin=1 lost=1"),
  )
  var link = new_link()
  link.add(Channel { name: "cards", color: 25, rate: :gigabits_400 })
  link.work_on(:main, :bend(1, bend))
  expect receivers(link, :main)[0].cut_text("margin=").1 == shown
  expect status(link)[1] == "route=main first-broken-span=none {counts}"
}

test "an event is shown with its own number and time" {
  (event, words) = each(
    (alarms.Event.raised(:spare, :fiber_cut(2)), "raised route=spare alarm=fiber-cut span=2"),
    (:cleared(:main, :low_margin), "cleared route=main alarm=low-margin"),
    (:switched(:main), "switched route=main"),
  )
  expect log_line(LogEntry { number: 1207, at: 90s + 1us, event })
    == "number=1207 at=90.001 event={words}"
}
