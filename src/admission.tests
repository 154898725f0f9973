import ./channel { Color, RequiredMargin }
import ./route { Work }

fn fast(color: Color, required_margin: RequiredMargin = 3) -> Channel {
  Channel { name: "c{color}", color, rate: :gigabits_400, required_margin }
}

fn strong(color: Color) -> Channel {
  Channel { name: "c{color}", color, rate: :gigabits_100, required_margin: 0, power: 13 }
}

fn four_spans() -> Route { Route.new([80, 80, 80, 80]) }

// Alone on four_spans, color 24 has 30.10 dB, which is 6.10 more than its rate needs.
test "a channel may have exactly its margin, and no less" {
  expect admit(four_spans(), four_spans(), [], fast(24, 6.10)) == [fast(24, 6.10)]
  expect admit(four_spans(), four_spans(), [], fast(24, 6.11)) fails :too_little_margin(Shortfall {
    channel: "c24",
    side: :main,
    margin: 6.10,
    required: 6.11,
  })
}

// An amplifier has 50 mW. Of that, c24 takes 1.6, and each strong channel 20.
test "a channel is refused for the power that it would take from another" {
  channels = [fast(24, 6.10), strong(25), strong(26)]
  expect admit(four_spans(), four_spans(), channels[..2], channels[2]) == channels[..]
  expect admit(four_spans(), four_spans(), channels, strong(27)) fails :too_little_margin(
    Shortfall { channel: "c24", .. }
  )
}

test "a cut route is judged as it will be once it's spliced" {
  var spare = Route.new([100, 100, 100, 100])
  spare.apply(:cut(2))
  expect admit(four_spans(), spare, [], fast(24)) fails :too_little_margin(Shortfall {
    side: :spare,
    ..,
  })

  expect admit(four_spans(), spare, [], fast(24, 0)) == [fast(24, 0)]
}

test "a cut doesn't hide a bend or a gain from admission" {
  var main = four_spans()
  main.apply(:cut(2))
  main.apply(each(Work.bend(2, 10), :gain(2, 7)))
  expect admit(main, four_spans(), [], fast(24)) fails :too_little_margin(Shortfall {
    side: :main,
    ..,
  })
}

// The oldest has neither the lowest color, nor the first name, nor the largest shortfall.
test "of several channels that would fall short, the oldest on the main route is named" {
  channels = [strong(25), strong(26), fast(24, 5.9), fast(23, 6.1)]
  expect admit(four_spans(), four_spans(), channels[..3], channels[3]) == channels[..]
  expect admit(four_spans(), four_spans(), channels, strong(27)) fails :too_little_margin(
    Shortfall { channel: "c24", side: :main, .. }
  )
}
