// A model of the light on one route, written from README.md. It shares no code with optics.stet,
// and tracks noise as a ratio.
import ./channel { Channel }
import ./route { Km }
import ./units { Db }

pub data ModelRoute { km: List<Km>, bends: List<F64>, cuts: List<Bool>, gains: List<F64> }

pub fn ModelRoute.new(km: [Km]) -> ModelRoute {
  var gains: List<F64> = [10.0]
  for length in km { gains.push(0.2 * F64(length) + 1.0) }
  ModelRoute { km, bends: km.map(_ => 0.0), cuts: km.map(_ => false), gains }
}

fn ratio(db: F64) -> F64 { (db * F64(10).ln() / 10.0).exp() }

pub fn rounded_down(db: F64) -> Db { Db.from_float(db, :floor) else panic("it's finite") }

fn in_db(value: F64) -> F64 { 10.0 * value.log10() }

// All in dB or dBm. The first three have an item for each amplifier, and the rest for each channel.
pub data Budget {
  inputs: List<F64> = [],
  gains: List<F64> = [],
  outputs: List<F64> = [],
  powers: List<F64> = [],
  snrs: List<F64> = [],
  margins: List<F64> = [],
}

// The light along the route, as if nothing were cut.
pub fn ModelRoute.budget(self, channels: [Channel]) -> Budget {
  var budget = Budget {}
  count = channels.size
  var power = channels.map(channel => ratio(F64(channel.power) - 10.0))
  var noise_share = List.filled(count, 0.0)
  for stage, setting in @gains {
    var input = 0.0, total = 0.0
    for i in 0..count {
      input += power[i] * (1.0 + noise_share[i])
      photon = 6.62607015e-34 * (191.3e12 + 100e9 * F64(channels[i].color))
      noise_share[i] += ratio(5.5) * photon * 12.5e9 * 1000.0 / power[i]
      total += power[i] * (1.0 + noise_share[i])
    }

    gain = min(ratio(setting), ratio(17.0) / total)
    budget.inputs.push(in_db(input))
    budget.gains.push(in_db(gain))
    budget.outputs.push(in_db(total * gain))
    for i in 0..count {
      power[i] *= gain
      km = F64(@km.get(stage) else continue)
      noise_share[i] += 2e-5 * power[i] * power[i]
      power[i] /= ratio(km * (0.2 + 0.0001 * F64(channels[i].color - 24)) + 1.0 + @bends[stage])
    }
  }

  for i in 0..count {
    snr = -in_db(noise_share[i] + ratio(-45.0) / power[i])
    budget.powers.push(in_db(power[i]))
    budget.snrs.push(snr)
    budget.margins.push(snr - [12.0, 18.0, 24.0][Int(channels[i].rate)])
  }

  budget
}

pub fn ModelRoute.margins(self, channels: [Channel]) -> List<F64> { @budget(channels).margins }

fn ModelRoute.count_short(self, channels: [Channel]) -> Int {
  var short = 0
  for i, margin in @margins(channels) {
    if margin < F64(channels[i].required_margin) { short += 1 }
  }

  short
}

// The lost channels, the short ones, and whether it's cut.
pub fn ModelRoute.trouble(self, channels: [Channel]) -> (Int, Int, Bool) {
  if @cuts.has(true) { return (channels.size, channels.size, true) }
  (@margins(channels).count(margin => margin < 0.0), @count_short(channels), false)
}

pub fn ModelRoute.alarm(self, channels: [Channel]) -> Text? {
  if @cuts.find(true) is some(index) { return "fiber-cut span={index + 1}" }
  if @margins(channels).any(margin => margin < 0.0) { return "channels-lost" }
  if @count_short(channels) > 0 { "low-margin" } else { none }
}

// These allow for the floats' own error. Fiber losses often put a power just halfway between two
// hundredths, and then either will do.
pub fn is_nearest(figure: Db, exact: F64) -> Bool { (F64(figure) - exact).abs() <= 0.005 + 1e-9 }

pub fn is_rounded_down(figure: Db, exact: F64) -> Bool {
  -1e-9 <= exact - F64(figure) < 0.01 + 1e-9
}
