// Follows the light along a route. Powers here are in milliwatts, and noise is measured in the
// usual 12.5 GHz around each channel.
import ./channel { Channel }
import ./route { Gain, Route, Span }
import ./units { Db }

const max_output: Db = 17  // of each amplifier, for all of its channels together
const noise_figure: Db = 5.5
const receiver_noise: Db = -45

// Planck's constant times 1 THz times 12.5 GHz. An amplifier's noise is a multiple of this.
const quantum_noise_per_terahertz = 6.62607015e-34 * 1e12 * 12.5e9 * 1e3

// Each span distorts a channel, by this times the cube of its power. So more gain isn't always
// better. The best power for an 80 km span is near 3 dBm, a little above a channel's default.
const distortion = 2e-5

// Fiber loses a little more of the higher colors. This is in dB per km, for each color.
const tilt = 1e-4
const middle_color = 24

// One channel at one point on the route.
data Light { signal: F64, noise: F64 }

// `input` and `output` are totals, and are none while there are no channels. `gain` is what the
// amplifier delivers, which is less than its setting if that would take more power than it has.
pub data Reading { input: Db?, output: Db?, gain: Db }

// An amplifier is shut down if it feeds a cut span, and otherwise dark if there's a cut before it.
pub type Amp = on(Reading) | shut_down | dark

pub data Reception { power: Db, snr: Db, margin: Db }

// `received` has an item for each channel, or is none if no light gets through.
pub data Trace { amps: List<Amp>, received: List<Reception>? }

pub fn Trace.margin(self, index: Size) -> Db? { (try @received)[index].margin }

pub fn trace(route: Route, channels: [Channel]) -> Trace {
  claim result.amps.size == route.gains.size

  // No amplifier sends light into a cut fiber, and none is shut down for any other reason.
  claim every index, amp in result.amps {
    (amp is :shut_down) == (index < route.spans.size and route.spans[index].is_cut)
  }

  // An amplifier gives light exactly when there's no cut in the span that it feeds, or before it.
  claim every index, amp in result.amps {
    (amp is :on(_)) == every at, span in route.spans { at > index or not span.is_cut }
  }

  // Light reaches the receivers exactly when no span is cut.
  claim (result.received is none) == route.spans.any(span => span.is_cut)
  claim if result.received is some(received) { received.size == channels.size }

  var amps = List<Amp>(), beam = channels.map(launch), is_lit = true
  for index, span in route.spans {
    if span.is_cut {
      amps.push(:shut_down)
      is_lit = false
    } else if is_lit {
      amps.push(:on(amplify(edit beam, channels, route.gains[index])))
      cross(edit beam, channels, span)
    } else {
      amps.push(:dark)
    }
  }

  if not is_lit {
    amps.push(:dark)
    return Trace { amps, received: none }
  }

  amps.push(:on(amplify(edit beam, channels, route.gains[route.spans.size])))
  Trace { amps, received: List.filled_by(channels.size, i => receive(beam[i], channels[i])) }
}

// Light gets through the route, and leaves every channel with the margin that it requires.
pub spec fn carries_well(route: Route, channels: [Channel]) -> Bool {
  trace(route, channels).received is some(received) and every index in 0..channels.size {
    received[index].margin >= channels[index].required_margin
  }
}

fn launch(channel: Channel) -> Light {
  Light { signal: linear(F64(channel.power - route.multiplexer_loss)), noise: 0.0 }
}

// When the set gain would take more power than the amplifier has, all channels get less gain.
fn amplify(edit beam: [Light], channels: [Channel], setting: Gain) -> Reading {
  if beam.is_empty() { return Reading { input: none, output: none, gain: setting } }

  input = total_power(beam)
  noise_per_terahertz = linear(F64(noise_figure)) * quantum_noise_per_terahertz
  for index, channel in channels {
    beam[index].noise += noise_per_terahertz * channel.terahertz()
  }

  gain = min(linear(F64(setting)), linear(F64(max_output)) / total_power(beam))
  for edit light in beam { light.scale(gain) }

  Reading { input: decibels(input), output: decibels(total_power(beam)), gain: decibels(gain) }
}

fn cross(edit beam: [Light], channels: [Channel], span: Span) {
  for index, channel in channels {
    edit light = beam[index]
    light.noise += distortion * light.signal.powi(3)
    color_loss = tilt * F64(channel.color - middle_color) * F64(span.km)
    light.scale(linear(-(F64(span.design_loss() + span.bend) + color_loss)))
  }
}

fn receive(light: Light, channel: Channel) -> Reception {
  // This rounds down, so that rounding can't give a channel its margin.
  snr = decibels(light.signal / (light.noise + linear(F64(receiver_noise))), :floor)
  Reception { power: decibels(light.signal), snr, margin: snr - channel.rate.threshold }
}

fn Light.scale(edit self, factor: F64) {
  @signal *= factor
  @noise *= factor
}

fn total_power(beam: [Light]) -> F64 { beam.sum(light => light.signal + light.noise) }

fn linear(db: F64) -> F64 { F64(10).pow(db / 10.0) }

fn decibels(ratio: F64, rounding: Round = :half_even) -> Db {
  Db.from_float(10.0 * ratio.log10(), rounding)
    else panic("the longest route at its worst leaves more light than a float's smallest number")
}
