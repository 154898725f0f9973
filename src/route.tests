expect Route.parse("80,1,150") == Route.new([80, 1, 150])
expect Route.parse(each("", "80,", "0", "151", "-5", "80 90", "7.5")) is none
expect Route.parse("9,".repeat(31) + "9") is not none
expect Route.parse("9,".repeat(32) + "9") is none

test "work on a span that isn't there is refused" {
  var route = Route.new([80, 80])
  expect route.apply(:cut(each(Int.min_value(), 0, 3))) fails :span
}
