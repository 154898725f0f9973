// What a maintenance window cost, from its `begin` until it has ended and traffic is on the main
// route.
import ./channel { Name }
import ./link { Link }
import ./route { Side }
import ./units { Db }

const max_names = 1000

pub type Stage = open | returning | finished

// `worst` is the channel's lowest margin, or none if it ever had no light.
pub data Cost { lost: Duration = 0s, degraded: Duration = 0s, worst: Db? }

pub type Count {
  pub readonly side: Side,
  pub readonly stage: Stage = :open,
  pub readonly length: Duration = 0s,
  pub readonly switches: Int = 0,

  // In the order of adding. Every command copies the state, and Frozen keeps this out of the copy.
  pub readonly costs: Frozen<Map<Name, Cost>> = Frozen.of(Map()),
}

pub fn Count.new(side: Side) -> Count { Count { side } }

// Takes in the link as a command or a return has left it.
pub fn Count.observe(edit self, link: Link, has_switched: Bool) {
  if @stage is :finished { return }

  if has_switched { @switches += 1 }
  @costs.edit_value(costs => note_margins(edit costs, link))
  if link.protection.window is none {
    @stage = if link.protection.active is :main { :finished } else { :returning }
  }
}

// Counts a time through which the link stayed as it is.
pub fn Count.pass_time(edit self, link: Link, elapsed: Duration) {
  require elapsed >= 0s

  if @stage is :finished { return }

  @length += elapsed
  if link.health(link.protection.active).has_fault() {
    @costs.edit_value(costs => add_harm(edit costs, link, elapsed))
  }
}

fn note_margins(edit costs: Map<Name, Cost>, link: Link) {
  margins = link.traffic_margins()
  for index, channel in link.channels {
    if edit costs.get(channel.name) is some(cost) {
      cost.worst = lower(cost.worst, margins[index])
    } else if costs.size < max_names {
      costs[channel.name] = Cost { worst: margins[index] }
    }
  }
}

fn add_harm(edit costs: Map<Name, Cost>, link: Link, elapsed: Duration) {
  margins = link.traffic_margins()
  for index, channel in link.channels {
    edit cost = costs.get(channel.name) else continue  // It came after the first `max_names`.
    match margins[index] {
      some(margin) if margin >= channel.required_margin => {}
      some(margin) if margin >= 0 => cost.degraded += elapsed
      else => cost.lost += elapsed
    }
  }
}

// No light is lower than any margin.
fn lower(one: Db?, other: Db?) -> Db? { min(try one, try other) }
