// Runs random rehearsals on a Link and on a model that's written from README.md. The model shares
// no code with it: it tracks noise as a ratio, and the wait as the time of the last fault.
import random
import ./channel { Rate }
import ./route { BendLoss, Gain }

const wait_seconds = 300

data ModelRoute { km: List<Int>, bends: List<F64>, cuts: List<Bool>, gains: List<F64> }

fn ModelRoute.new(km: List<Int>) -> ModelRoute {
  var gains: List<F64> = [10.0]
  for length in km { gains.push(0.2 * F64(length) + 1.0) }
  ModelRoute { km, bends: km.map(_ => 0.0), cuts: km.map(_ => false), gains }
}

fn ratio(db: F64) -> F64 { (db * F64(10).ln() / 10.0).exp() }

// Each channel's margin, as if nothing were cut.
fn ModelRoute.margins(self, channels: [Channel]) -> List<F64> {
  count = channels.size
  var power = channels.map(channel => ratio(F64(channel.power) - 10.0))
  var noise_share = List.filled(count, 0.0)
  for stage, setting in @gains {
    var total = 0.0
    for i in 0..count {
      photon = 6.62607015e-34 * (191.3e12 + 100e9 * F64(channels[i].color))
      noise_share[i] += ratio(5.5) * photon * 12.5e9 * 1000.0 / power[i]
      total += power[i] * (1.0 + noise_share[i])
    }

    for i in 0..count {
      power[i] *= min(ratio(setting), ratio(17.0) / total)
      km = F64(@km.get(stage) else continue)
      noise_share[i] += 2e-5 * power[i] * power[i]
      power[i] /= ratio(km * (0.2 + 0.0001 * F64(channels[i].color - 24)) + 1.0 + @bends[stage])
    }
  }

  List.filled_by(count, i => {
    threshold = [12.0, 18.0, 24.0][Int(channels[i].rate)]
    -10.0 * (noise_share[i] + ratio(-45.0) / power[i]).log10() - threshold
  })
}

fn ModelRoute.count_short(self, channels: [Channel]) -> Int {
  var short = 0
  for i, margin in @margins(channels) {
    if margin < F64(channels[i].required_margin) { short += 1 }
  }

  short
}

// The lost channels, the short ones, and whether it's cut.
fn ModelRoute.trouble(self, channels: [Channel]) -> (Int, Int, Bool) {
  if @cuts.has(true) { return (channels.size, channels.size, true) }
  (@margins(channels).count(margin => margin < 0.0), @count_short(channels), false)
}

data Model {
  routes: [ModelRoute; 2],
  channels: List<Channel> = [],
  is_on_spare: Bool = false,
  now: Int = 0,
  last_fault: Int = 0,
}

fn Model.main_has_fault(self) -> Bool { @routes[0].trouble(@channels) != (0, 0, false) }

fn Model.settle(edit self) {
  if @main_has_fault() {
    @last_fault = @now
    if @routes[1].trouble(@channels) < @routes[0].trouble(@channels) { @is_on_spare = true }
  } else if @now - @last_fault >= wait_seconds {
    @is_on_spare = false
  }
}

fn Model.add(edit self, new: Channel) -> Bool {
  if @channels.any(other => other.color == new.color or other.name == new.name) { return false }
  if @routes.any(each => each.count_short(@channels + [new]) > 0) { return false }
  @channels.push(new)
  true
}

// Takes one random step in both. Repairs are likelier than damage, so that waits often finish.
fn take_step(edit link: Link, edit model: Model, edit rng: random.Rng) {
  side = Side.all[rng.below(2)]
  edit plain = model.routes[Int(side)]
  index = rng.below(plain.km.size)
  match rng.below(12) {
    0..=2 => {
      new = Channel {
        name: "c{rng.below(12)}",
        color: 1 + 4 * rng.below(12),
        rate: Rate.all[rng.below(3)],
        required_margin: channel.RequiredMargin(rng.below(6)),
        power: channel.LaunchPower(rng.below(16)),
      }

      if model.add(new) { link.add(new) } else { expect link.add(new) fails _ }
    }
    3 => {
      name = rng.choice(model.channels)?.name else return
      link.drop(name)
      model.channels.retain(channel => channel.name != name)
    }
    4 => {
      plain.cuts[index] = rng.below(2) == 0
      link.work_on(side, if plain.cuts[index] { :cut(index + 1) } else { :splice(index + 1) })
    }
    5 => {
      loss = BendLoss(rng.below(15))
      plain.bends[index] = F64(loss)
      link.work_on(side, :bend(index + 1, loss))
    }
    6 => {
      amp = rng.below(plain.gains.size)
      gain = Gain(10 + rng.below(14))
      plain.gains[amp] = F64(gain)
      link.work_on(side, :gain(amp + 1, gain))
    }
    7 | 8 => {
      plain.bends[index] = 0.0
      link.work_on(side, :bend(index + 1, 0))
    }
    9 => {
      cut = plain.cuts.find(true) else return
      plain.cuts[cut] = false
      link.work_on(side, :splice(cut + 1))
    }
    else => {
      seconds = [1, 150, 299, 300][rng.below(4)]
      model.now += seconds
      link.pass_time(seconds * 1s)
    }
  }

  model.settle()
}

test "a link agrees with the model through any rehearsal" (seed: u64) {
  var rng = random.new(seed)
  var link = Link.new(Route.new([80, 70]), Route.new([90, 60, 95]), wait_seconds * 1s)
  var model = Model { routes: [ModelRoute.new([80, 70]), ModelRoute.new([90, 60, 95])] }
  for _ in 0..150 {
    take_step(edit link, edit model, edit rng)
    expect link.channels == model.channels
    expect (link.protection.active is :spare) == model.is_on_spare

    for side in Side.all {
      plain = model.routes[Int(side)]
      health = link.health(side)
      expect (health.lost, health.short, health.first_cut is not none)
        == plain.trouble(model.channels)
      expect health.first_cut == plain.cuts.find(true).map(index => index + 1)

      // A reported margin is the true one, rounded down to a hundredth.
      received = optics.trace(link.route(side), link.channels).received else continue
      for i, margin in plain.margins(model.channels) {
        expect -1e-9 <= margin - F64(received[i].margin) < 0.01 + 1e-9
      }
    }
  }
}
