expect parse("cut main 2") == :work(:main, :cut(2))
expect parse("  SPLICE Spare\t1 ") == :work(:spare, :splice(1))

expect parse(
  each("cut", "cut main", "cut north 1", "cut main -1", "cut main 1 2")
) fails :bad_arguments(:cut)

expect parse("cut main 99999999999999999999") fails :bad_arguments(:cut)
expect parse(each("", "dig main 1")) fails :not_a_command
expect parse([0xff]) fails :not_a_command

expect parse("bend main 2 40") == :work(:main, :bend(2, 40))

expect parse("bend main 2 {each("-0.01", "40.01", "1.005", "nan", "1e400")}") fails :bad_arguments(
  :bend
)

expect parse("gain spare 1 17.25") == :work(:spare, :gain(1, 17.25))
expect parse("gain spare 1 {each("-1", "35.01")}") fails :bad_arguments(:gain)
