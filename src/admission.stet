// Decides whether there's room for one more channel.
import ./channel { Channel, Name }
import ./optics { Reception, carries_well }
import ./route { Route, Side }
import ./units { Db }

// The margin that a channel would be left with, which is less than it requires.
pub data Shortfall { channel: Name, side: Side, margin: Db, required: Db }

pub type Refusal = name_taken | color_taken(by: Name) | too_little_margin(Shortfall)

// It gives the figures of a channel that's below its margin on the route, and no older one is.
pub spec fn Shortfall.is_oldest(self, route: Route, channels: [Channel]) -> Bool {
  optics.trace(route, channels).received is some(received) and any index, channel in channels {
    @channel == channel.name
      and @margin == received[index].margin
      and @required == channel.required_margin
      and @margin < @required
      and every older in 0..index { received[older].margin >= channels[older].required_margin }
  }
}

// It's true, and no earlier reason is. The order is the name, the color, the main route, the spare.
pub spec fn Refusal.is_first_reason(
  self,
  main: Route,
  spare: Route,
  channels: [Channel],
  new: Channel,
) -> Bool {
  is_name_taken = channels.any(other => other.name == new.name)
  match self {
    :name_taken => is_name_taken
    :color_taken(holder) =>
      not is_name_taken and channels.any(other => other.color == new.color and other.name == holder)
    :too_little_margin(shortfall) => not is_name_taken
      and channels.all(other => other.color != new.color)
      and match shortfall.side {
        :main => shortfall.is_oldest(main.spliced(), channels + [new])
        :spare => shortfall.is_oldest(spare.spliced(), channels + [new])
          and carries_well(main.spliced(), channels + [new])
      }
  }
}

// The channel at `index` in `after` is below its margin on the route, and had it in `before`.
pub spec fn is_pushed_short(route: Route, before: [Channel], after: [Channel], index: Int) -> Bool {
  0 <= index < after.size
    and optics.trace(route, before).received is some(received_before)
    and optics.trace(route, after).received is some(received_after)
    and received_after[index].margin < after[index].required_margin
    and any at, channel in before {
      channel.name == after[index].name
        and received_before[at].margin >= after[index].required_margin
    }
}

pub spec fn keeps_margins(route: Route, before: [Channel], after: [Channel]) -> Bool {
  every index in 0..after.size { not is_pushed_short(route, before, after, index) }
}

// Returns the channels with the new one last.
pub fn admit(main: Route, spare: Route, channels: [Channel], new: Channel) -> List<Channel>
    fails Refusal {
  claim if succeeds { result == channels + [new] }
  claim succeeds
    == (channels.all(other => other.name != new.name and other.color != new.color)
      and carries_well(main.spliced(), channels + [new])
      and carries_well(spare.spliced(), channels + [new]))
  claim if fails refusal { refusal.is_first_reason(main, spare, channels, new) }

  if channels.any(other => other.name == new.name) { fail Refusal.name_taken }
  if channels.first_where(other => other.color == new.color) is some(holder) {
    fail Refusal.color_taken(holder.name)
  }

  proposed = channels + [new]
  check_margins(:main, main, proposed, is_protected: _ => true)
  check_margins(:spare, spare, proposed, is_protected: _ => true)
  proposed
}

// `restored` is `channels` with a dropped one back among them. That's only refused for a margin
// that it would take away, so unlike a new channel, it may be short itself or join others that are.
pub fn readmit(main: Route, spare: Route, channels: [Channel], restored: [Channel]) fails Refusal {
  claim succeeds
    == (keeps_margins(main.spliced(), channels, restored)
      and keeps_margins(spare.spliced(), channels, restored))

  on_main = received_once_spliced(main, channels)
  check_margins(:main, main, restored, is_protected: one => has_margin(one, channels, on_main))
  on_spare = received_once_spliced(spare, channels)
  check_margins(:spare, spare, restored, is_protected: one => has_margin(one, channels, on_spare))
}

// Fails for the oldest protected channel that's below its margin on the route, with any cuts
// spliced.
fn check_margins(side: Side, route: Route, channels: [Channel], is_protected: fn(Channel) -> Bool)
    fails Refusal {
  claim optics.trace(route.spliced(), channels).received is some(receptions)
    and succeeds == every index, channel in channels {
      if is_protected(channel) { receptions[index].margin >= channel.required_margin }
    }

  received = received_once_spliced(route, channels)
  for index, channel in channels {
    margin = received[index].margin
    required = channel.required_margin
    if margin < required and is_protected(channel) {
      fail Refusal.too_little_margin(Shortfall { channel: channel.name, side, margin, required })
    }
  }
}

// It's one of `channels`, and has its margin in `received`.
fn has_margin(channel: Channel, channels: [Channel], received: [Reception]) -> Bool {
  require received.size == channels.size

  claim result == any index, other in channels {
    other.name == channel.name and received[index].margin >= channel.required_margin
  }

  for index, other in channels {
    if other.name == channel.name and received[index].margin >= channel.required_margin {
      return true
    }
  }

  false
}

// A cut route is judged as it will be once it's spliced, or a channel that was added during a
// repair could keep traffic from ever going back.
fn received_once_spliced(route: Route, channels: [Channel]) -> List<Reception> {
  optics.trace(route.spliced(), channels).received else panic("light gets through a spliced route")
}
