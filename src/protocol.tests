expect parse("cut main 2") == :act(:work(:main, :cut(2)))
expect parse("  SPLICE Spare\t1 ") == :act(:work(:spare, :splice(1)))

expect parse(
  each("cut", "cut main", "cut north 1", "cut main -1", "cut main 1 2")
) fails :bad_arguments(:cut)

expect parse("cut main 99999999999999999999") fails :bad_arguments(:cut)
expect parse(each("", "dig main 1")) fails :not_a_command
expect parse([0xff]) fails :not_a_command

expect parse("bend main 2 40") == :act(:work(:main, :bend(2, 40)))

expect parse("bend main 2 {each("-0.01", "40.01", "1.005", "nan", "1e400")}") fails :bad_arguments(
  :bend
)

expect parse("gain spare 1 17.25") == :act(:work(:spare, :gain(1, 17.25)))
expect parse("gain spare 1 {each("-1", "35.01")}") fails :bad_arguments(:gain)

expect parse("BEGIN Spare") == :act(:begin(:spare))
expect parse(each("begin", "begin north")) fails :bad_arguments(:begin)

expect parse("add Cards 7 400G") == :act(:add(Channel {
  name: "cards",
  color: 7,
  rate: :gigabits_400,
  required_margin: 3,
  power: 2,
}))

expect parse("add b-2 48 100g 0 -1.5") == :act(:add(Channel {
  name: "b-2",
  color: 48,
  rate: :gigabits_100,
  required_margin: 0,
  power: -1.5,
}))

expect parse("add {each("a=b", "é", "x".repeat(33))} 1 100g") fails :bad_arguments(:add)
expect parse("add a {each("1", "0 100g", "49 100g", "1 300g")}") fails :bad_arguments(:add)

expect parse(
  "add a 1 100g {each("-1", "30.01", "3 20.01", "3 -21", "3 2 1")}"
) fails :bad_arguments(:add)

test "the ends of each range are accepted" {
  expect parse("add {each("_", "az-09", "x".repeat(32))} 1 100g") succeeds
  expect parse("add a {each(1, 48)} 200g {each(0, 30)} {each(-20, 20)}") succeeds
  expect parse("gain main 1 {each(0, 35)}") succeeds
}

test "any channel can be asked for" (channel: Channel) {
  line = "add {channel.name} {channel.color} {channel.rate.label}"
  expect parse("{line} {channel.required_margin} {channel.power}") == :act(:add(channel))
}

test "a word too many is refused" {
  line = each(
    "drop a",
    "splice main 1",
    "bend main 1 2",
    "gain main 1 2",
    "undo",
    "latest",
    "begin main",
    "end",
    "status",
    "alarms",
    "events 1",
    "report",
    "channels",
    "spans main",
    "amps main",
    "receivers main",
    "help",
  )
  expect parse(line) succeeds
  expect parse("{line} 1") fails :bad_arguments(_)
}
