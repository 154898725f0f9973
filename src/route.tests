expect Route.parse("80,1,150") == Route.new([80, 1, 150])
expect Route.parse(each("", "80,", "0", "151", "-5", "80 90", "7.5")) is none
expect Route.parse("9,".repeat(31) + "9") is not none
expect Route.parse("9,".repeat(32) + "9") is none

test "work on a span that isn't there is refused" {
  var route = Route.new([80, 80])
  expect route.apply(:cut(each(Int.min_value(), 0, 3))) fails :span
}

expect Route.new([80, 1, 150]).gains == [10, 17, 1.2, 31]

test "a route has one more amplifier than it has spans" {
  var route = Route.new([80, 80])
  route.apply(:gain(3, 20))
  expect route.gains == [10, 17, 20]
  expect route.apply(:gain(each(0, 4), 20)) fails :amp
}

test "a splice mends a cut, and leaves a bend" {
  var route = Route.new([80])
  for work in [Work.bend(1, 3), :bend(1, 2.5), :cut(1), :splice(1)] { route.apply(work) }
  expect route.spans == [Span { km: 80, bend: 2.5 }]
}
