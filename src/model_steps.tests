// Draws the steps of a random rehearsal.
import random
import ./channel { Channel, Rate }
import ./model_link { Model, Step }
import ./route { Side }

// Repairs are likelier than damage, so that waits often finish.
pub fn take_random_step(edit model: Model, edit rng: random.Rng) -> Step {
  side = Side.all[rng.below(2)]
  plain = model.routes[Int(side)]
  index = rng.below(plain.km.size)
  match rng.below(18) {
    0..=2 => model.add(Channel {
      name: "c{rng.below(12)}",
      color: 1 + 4 * rng.below(12),
      rate: Rate.all[rng.below(3)],
      required_margin: channel.RequiredMargin(rng.below(6)),
      power: channel.LaunchPower(rng.below(16)),
    })
    3 if model.channels.is_empty() => Step { command: "drop c0", reply: "err no-such-channel" }
    3 => model.drop(rng.below(model.channels.size))
    4 => model.set_cut(side, index, rng.below(2) == 0)
    5 => model.set_bend(side, index, F64(rng.below(15)))
    6 => model.set_gain(side, rng.below(plain.gains.size), F64(10 + rng.below(14)))
    7 | 8 => model.set_bend(side, index, 0.0)
    9 => model.set_cut(side, plain.cuts.find(true) else index, false)
    10 => match rng.below(3) {
      0 => Step { command: "cut {side} {plain.km.size + 1}", reply: "err no-such-span" }
      1 => Step { command: "gain {side} {plain.km.size + 2} 0", reply: "err no-such-amp" }
      else => Step { command: "drop c", reply: "err no-such-channel" }
    }
    11 => model.begin(side)
    12 | 13 => model.end()
    14 | 15 => model.undo()
    else => model.wait([1s - 1us, 1s, 150s, 299s, 300s - 1us, 300s][rng.below(6)])
  }
}
