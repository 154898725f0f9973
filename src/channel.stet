// A channel is one color of light. Both routes carry every channel all the time, and the receivers
// choose between them.
import ./units { Db }

pub const color_count = 48

pub type Name = Text where 1 <= it.size <= 32 and it.bytes.all(is_name_byte)
pub type Color = Int where 1 <= it <= color_count
pub type RequiredMargin = Db where 0 <= it <= 30
pub type LaunchPower = Db where -20 <= it <= 20

// `threshold` is the lowest signal-to-noise ratio at which a receiver can read the channel.
pub table Rate | label: Str | threshold: Db {
  gigabits_100 | "100g"     | 12
  gigabits_200 | "200g"     | 18
  gigabits_400 | "400g"     | 24
}

pub data Channel {
  name: Name,
  color: Color,
  rate: Rate,
  required_margin: RequiredMargin = 3,  // how far above its rate's threshold it has to stay
  power: LaunchPower = 2,
}

fn is_name_byte(byte: u8) -> Bool { byte is 'a'..='z' | '0'..='9' | '-' | '_' }

// The colors are 100 GHz apart, from 191.4 to 196.1 THz.
pub fn Channel.terahertz(self) -> F64 { 191.3 + 0.1 * F64(@color) }
