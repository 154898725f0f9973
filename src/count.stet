// What a maintenance window cost, from its `begin` until it has ended and traffic is on the main
// route.
import ./channel { Name }
import ./link { Link }
import ./optics { Trace }
import ./protection { Protection }
import ./route { Side }
import ./units { Db }

const max_names = 1000

pub type Stage = open | returning | finished

// `worst` is the channel's lowest margin, or none if it ever had no light.
pub data Cost { lost: Duration = 0s, degraded: Duration = 0s, worst: Db? }

pub type Costs = Map<Name, Cost>

pub type Count {
  pub readonly side: Side,
  pub readonly stage: Stage = :open,
  pub readonly length: Duration = 0s,
  pub readonly switches: Int = 0,
  pub readonly is_incomplete: Bool = false,  // It has had to leave out a name.

  // In the order of adding. Every command copies the state, and Frozen keeps this out of the copy.
  pub readonly costs: Frozen<Costs> = Frozen.of(Map()),
}
  // No channel is harmed for longer than the count has run.
  claim @length >= 0s
  claim every name: Name {
    if @costs.value.get(name) is some(cost) {
      cost.lost >= 0s and cost.degraded >= 0s and cost.lost + cost.degraded <= @length
    }
  }

// Takes in the link as a command or a return has left it. A new window starts a new count.
pub fn follow(edit current: Count?, protection_before: Protection, link: Link) {
  claim follows_change(current, old current, protection_before, link)

  if protection_before.window is none and link.protection.window is some(side) {
    current = Count { side }
  }

  has_switched = link.protection.active != protection_before.active
  if edit current is some(count) { count.observe(link, has_switched) }
}

fn Count.observe(edit self, link: Link, has_switched: Bool) {
  if @stage is :finished { return }

  if has_switched { @switches += 1 }
  has_left_out = @costs.edit_value(costs => add_or_update_lines(edit costs, link))
  if has_left_out { @is_incomplete = true }
  if link.protection.window is none {
    @stage = if link.protection.active is :main { :finished } else { :returning }
  }
}

// Counts a time through which the link stayed as it is.
pub fn Count.pass_time(edit self, link: Link, elapsed: Duration) {
  require elapsed >= 0s

  claim @stage == old @stage and @switches == old @switches
  claim @is_incomplete == old @is_incomplete
  claim if @stage is :finished { identical(self, old self) }
  claim if link.traffic_margins() returns _ {
    @stage is :finished or @is_after(elapsed, link, old self)
  }

  claim @costs.value.size == (old @costs).value.size
  claim every name: Name { @costs.value.has(name) == (old @costs).value.has(name) }

  if @stage is :finished { return }

  @length += elapsed
  if link.health(link.protection.active).has_fault() {
    @costs.edit_value(costs => add_harm(edit costs, link, elapsed))
  }
}

// Gives each channel a line if it has none, and takes its margin into that line's `worst`. Returns
// true if it had to leave a channel out.
fn add_or_update_lines(edit costs: Costs, link: Link) -> Bool {
  claim has_lines(costs, link)
  claim result == leaves_out(costs, link)
  claim have_gained(costs, old costs, link, 0s)

  margins = link.traffic_margins()
  var has_left_out = false
  for index, channel in link.channels {
    if edit costs.get(channel.name) is some(cost) {
      cost.worst = lower(cost.worst, margins[index])
    } else if costs.size < max_names {
      costs[channel.name] = Cost { worst: margins[index] }
    } else {
      has_left_out = true
    }
  }

  has_left_out
}

fn add_harm(edit costs: Costs, link: Link, elapsed: Duration) {
  claim have_gained(costs, old costs, link, elapsed)
  claim costs.size == (old costs).size
  claim every name: Name { costs.has(name) == (old costs).has(name) }

  margins = link.traffic_margins()
  for index, channel in link.channels {
    invariant every name: Name {
      if link.channels[..index].any(done => done.name == name) {
        has_gained(costs.get(name), (old costs).get(name), link, name, elapsed)
      } else {
        costs.get(name) == (old costs).get(name)
      }
    }

    edit cost = costs.get(channel.name) else continue  // It came after the first `max_names`.
    match margins[index] {
      some(margin) if margin >= channel.required_margin => {}
      some(margin) if margin >= 0 => cost.degraded += elapsed
      else => cost.lost += elapsed
    }
  }
}

// No light is lower than any margin.
fn lower(one: Db?, other: Db?) -> Db? { min(try one, try other) }

// The terms that the claims use.

spec fn traffic(link: Link) -> Trace {
  optics.trace(if link.protection.active is :main { link.main } else { link.spare }, link.channels)
}

spec fn is_lost(link: Link, name: Name) -> Bool {
  any index, channel in link.channels {
    channel.name == name
      and if traffic(link).received is some(received) { received[index].margin < 0 }
  }
}

spec fn is_degraded(link: Link, name: Name) -> Bool {
  any index, channel in link.channels {
    channel.name == name
      and traffic(link).received is some(received)
      and 0 <= received[index].margin < channel.required_margin
  }
}

// The line is kept, and has gained `time` under the harm that `link` does to its channel, if any.
// A new line starts from nothing.
spec fn has_gained(after: Cost?, before: Cost?, link: Link, name: Name, time: Duration) -> Bool {
  cost = after else return before is none
  Cost { lost, degraded, .. } = before else return cost.lost == 0s and cost.degraded == 0s
  cost.lost == (if is_lost(link, name) { lost + time } else { lost })
    and cost.degraded == (if is_degraded(link, name) { degraded + time } else { degraded })
}

spec fn have_gained(after: Costs, before: Costs, link: Link, time: Duration) -> Bool {
  every name: Name {
    has_gained(after.get(name), before.get(name), link, name, time)
  }
}

// This is the count `before`, once `time` has passed on `link`.
pub spec fn Count.is_after(self, time: Duration, link: Link, before: Count) -> Bool {
  @side == before.side
    and @length == before.length + time
    and have_gained(@costs.value, before.costs.value, link, time)
}

// A new window starts a count from nothing. No other change alters a total or a finished count, and
// a count finishes exactly when its window has ended and traffic is on the main route. It's
// incomplete from the first change that leaves a channel without a line.
pub spec fn follows_change(
  after: Count?,
  before: Count?,
  protection_before: Protection,
  link: Link,
) -> Bool {
  protection = link.protection
  switches = if protection.active != protection_before.active { 1 } else { 0 }
  if protection_before.window is none and protection.window is some(side) {
    after is some(count)
      and count.is_after(0s, link, Count { side })
      and count.switches == switches
      and count.is_incomplete == leaves_out(count.costs.value, link)
  } else if before is some(count_before) and count_before.stage is not :finished {
    after is some(count)
      and count.is_after(0s, link, count_before)
      and count.switches == count_before.switches + switches
      and count.is_incomplete == (count_before.is_incomplete or leaves_out(count.costs.value, link))
      and (count.stage is :finished) == (protection.window is none and protection.active is :main)
  } else {
    identical(after, before)
  }
}

// It's open just while its window is, and can't be returning once traffic is on the main route.
// Until it finishes, every channel has a line unless a thousand names already do, and then it
// says that it's incomplete.
pub spec fn Count.is_in_step(self, link: Link) -> Bool {
  link.protection.window == (if @stage is :open { some(@side) } else { none })
    and (@stage is not :returning or link.protection.active is :spare)
    and (@stage is :finished or has_lines(@costs.value, link))
    and (@stage is :finished or @is_incomplete or not leaves_out(@costs.value, link))
}

spec fn leaves_out(costs: Costs, link: Link) -> Bool {
  any channel in link.channels { not costs.has(channel.name) }
}

// This spells out the 1,000 that README.md promises. If it used `max_names`, lowering that would
// weaken the claims along with the code, and they'd still be proved.
spec fn has_lines(costs: Costs, link: Link) -> Bool {
  costs.size >= 1000 or every channel in link.channels { costs.has(channel.name) }
}
