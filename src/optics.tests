import random
import ./channel { Color, LaunchPower, Rate }
import ./model_optics { ModelRoute, is_nearest, is_rounded_down }
import ./route { Km, Work }

fn at_color(color: Color, power: LaunchPower = 2) -> Channel {
  Channel { name: "c{color}", color, rate: :gigabits_100, power }
}

fn first_colors(count: Int, power: LaunchPower = 2) -> List<Channel> {
  List.filled_by(count, i => at_color(i + 1, power))
}

fn after(lengths: [Km], works: [Work]) -> Route {
  var route = Route.new(lengths)
  for work in works { route.apply(work) }
  route
}

fn first_reception(route: Route, channels: [Channel]) -> Reception {
  (trace(route, channels).received else panic("the route is whole"))[0]
}

// A whole number from `low` to `high`, which is often one of those two.
fn draw(edit rng: random.Rng, low: Int, high: Int) -> Int {
  match rng.below(6) {
    0 => low
    1 => high
    else => low + rng.below(high - low + 1)
  }
}

// The same, in hundredths.
fn draw_db(edit rng: random.Rng, low: Int, high: Int) -> Db {
  Db(0.01) * draw(edit rng, 100 * low, 100 * high)
}

// By hand, with the textbook's SNR = 57.95 + input - noise figure for an amplifier at 193.7 THz:
// the first gives 44.45 dB, each of the other four 37.45, each span's distortion 42.99 and the
// receiver 47. Together that's 30.10.
test "one channel over four equal spans matches a link budget worked by hand" {
  expect first_reception(Route.new([80, 80, 80, 80]), [at_color(24)])
    == Reception { power: 2, snr: 30.10, margin: 18.10 }
}

test "channels share an amplifier's power once it runs out" {
  route = Route.new([80])
  alone = first_reception(route, first_colors(1))
  expect first_reception(route, first_colors(30)) == alone

  // 48 channels at 2 dBm would be 18.81 dBm.
  expect trace(route, first_colors(48)).amps[0]
    == :on(Reading { input: 8.81, output: 17, gain: 8.19 })
  expect first_reception(route, first_colors(48)).margin < alone.margin
}

test "both too little gain and too much cost margin" {
  designed = first_reception(Route.new([80, 80]), [at_color(24)])
  changed = first_reception(after([80, 80], [:gain(1, each(4, 16))]), [at_color(24)])
  expect changed.margin < designed.margin - 2
}

test "gain after a bend restores the power, but not the margin" {
  straight = first_reception(Route.new([80, 80]), [at_color(24)])
  bent = first_reception(after([80, 80], [:bend(1, 6)]), [at_color(24)])
  boosted = first_reception(after([80, 80], [:bend(1, 6), :gain(2, 23)]), [at_color(24)])
  expect bent.power == -4 and boosted.power == 2
  expect bent.margin < boosted.margin < straight.margin
}

test "the amplifier before each cut shuts down, and the others after it go dark" {
  traced = trace(after([80, 80, 80, 80], [:cut(2), :cut(4)]), first_colors(each(0, 3)))
  expect traced.amps[0] is :on(_)
  expect traced.amps[1..] == [:shut_down, :dark, :shut_down, :dark]
  expect traced.received is none
}

test "the most extreme settings still give finite readings" {
  var route = Route.new(List.filled(32, Km(each(1, 150))))
  gain: Gain = each(0, 35)
  bend: route.BendLoss = each(0, 40)
  for number in 1..=33 { route.apply(:gain(number, gain)) }
  for number in 1..=32 { route.apply(:bend(number, bend)) }
  expect trace(route, first_colors(each(1, 48), each(-20, 20))).received is not none
}

test "no amplifier gives more than its power or its gain, and no channel gets cleaner" (
  first: Km,
  rest: [Km; 3],
  gains: [Gain; 5],
  channels: List<Channel>,
) {
  var route = Route.new([first, rest[0], rest[1], rest[2]])
  for index, gain in gains { route.apply(:gain(index + 1, gain)) }

  traced = trace(route, channels)
  for index, amp in traced.amps {
    :on(reading) = amp else panic("nothing is cut")
    expect reading.gain <= gains[index]
    if reading.output is some(output) { expect output <= 17 }
    if reading.gain < gains[index] { expect reading.output == 17 }
  }

  // Nor do the channels get more than the last amplifier has, allowing for each figure's rounding.
  received = traced.received else panic("nothing is cut")
  expect received.sum(each => F64(10).pow(F64(each.power) / 10.0)) <= F64(10).pow(1.7005)

  // The first amplifier's noise alone allows no more than this.
  for index, reception in received { expect reception.snr <= channels[index].power + 42.51 }
}

// The rehearsals in commands.tests keep to mild settings, so that channels are often accepted.
test "the figures agree with the model over the whole range of every setting" (seed: u64) {
  var rng = random.new(seed)
  km = List.filled_by(draw(edit rng, 1, 32), _ => Km(draw(edit rng, 1, 150)))
  var real = Route.new(km), plain = ModelRoute.new(km)
  for index in 0..km.size {
    bend = route.BendLoss(draw_db(edit rng, 0, 40))
    real.apply(:bend(index + 1, bend))
    plain.bends[index] = F64(bend)
  }

  for index in 0..=km.size {
    gain = Gain(draw_db(edit rng, 0, 35))
    real.apply(:gain(index + 1, gain))
    plain.gains[index] = F64(gain)
  }

  var colors = List.filled_by(48, i => Color(i + 1))
  rng.shuffle(edit colors)
  channels = colors[..draw(edit rng, 1, 48)].map(color => Channel {
    name: "c{color}",
    color,
    rate: Rate.all[rng.below(3)],
    power: LaunchPower(draw_db(edit rng, -20, 20)),
  })

  traced = trace(real, channels)
  budget = plain.budget(channels)
  for i, amp in traced.amps {
    :on(reading) = amp else panic("nothing is cut")
    expect is_nearest(reading.input else panic("there are channels"), budget.inputs[i])
    expect is_nearest(reading.output else panic("there are channels"), budget.outputs[i])
    expect is_nearest(reading.gain, budget.gains[i])
  }

  for i, reception in traced.received else panic("nothing is cut") {
    expect is_nearest(reception.power, budget.powers[i])
    expect is_rounded_down(reception.snr, budget.snrs[i])
    expect is_rounded_down(reception.margin, budget.margins[i])
  }
}
