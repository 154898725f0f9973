// How well a route carries the channels.
import ./channel { Channel }
import ./optics { carries_well }
import ./route { Route }

// `short` counts the channels that are below their required margin, and `lost` those of them that
// can't be read at all. A cut loses every channel.
pub data Health { first_cut: Int? = none, lost: Int = 0, short: Int = 0 } where 0 <= lost <= short

pub fn Health.has_fault(self) -> Bool { @first_cut is not none or @short > 0 }

// A lost channel matters more than any number of short ones. On a tie, a route is only better if it
// has no fault at all. So a cut moves traffic even before there are any channels, but never to a
// route that loses them all too.
pub fn Health.is_better_than(self, other: Health) -> Bool {
  claim if result { @lost <= other.lost and other.has_fault() }
  claim if @lost < other.lost or (other.has_fault() and not @has_fault()) { result }
  claim if @lost == other.lost and @short != other.short { result == (@short < other.short) }
  claim if @lost == other.lost and @short == other.short {
    result == (@first_cut is none and @short == 0 and other.first_cut is not none)
  }

  (@lost, @short, @has_fault()) < (other.lost, other.short, other.has_fault())
}

// It counts no more channels than there are, and if the route is cut, all of them.
pub spec fn Health.fits(self, channel_count: Int) -> Bool {
  @short <= channel_count and if @first_cut is not none { @lost == channel_count }
}

pub fn assess(route: Route, channels: [Channel]) -> Health {
  claim result.first_cut == route.first_cut()
  claim result.has_fault() == not carries_well(route, channels)
  claim result.fits(channels.size)

  // The counts are exact, since they decide the switch.
  claim if optics.trace(route, channels).received is some(received) {
    result.lost == received.count(reception => reception.margin < 0)
      and result.short
        == range_list(0, channels.size).count(i => received[i].margin < channels[i].required_margin)
  } else {
    result.lost == channels.size and result.short == channels.size
  }

  received = optics.trace(route, channels).received
    else return Health { first_cut: route.first_cut(), lost: channels.size, short: channels.size }

  var lost = 0, short = 0
  for index, channel in channels {
    if received[index].margin < channel.required_margin { short += 1 }
    if received[index].margin < 0 { lost += 1 }
  }

  Health { lost, short }
}
