// The link between the two sites. Nothing here waits or reads a clock.
import ./admission { Refusal, keeps_margins }
import ./alarms { events_between, events_of_cut }
import ./channel { Channel }
import ./health { Health, assess }
import ./optics { Trace, carries_well, trace }
import ./protection { BeginRefusal, NoWindow, Protection, WaitingPeriod }
import ./route { NotOnRoute, Route, Side, Work }
import ./units { Db }

// All that callers set. It leaves out the switch, since `undo` can't take back a fault or a wait.
pub data Settings { main: Route, spare: Route, channels: List<Channel> }

// An accepted command that `undo` can take back. A drop has the whole channel that it removed.
pub type Change = add(Channel) | drop(Channel) | work(Side, Work)

// The latest change, and the settings that it found, which `undo` would put back.
pub data Latest { change: Change, before: Settings }

pub data NoSuchChannel {}

pub data NothingToUndo {}

pub type Link {
  pub readonly main: Route,
  pub readonly spare: Route,
  pub readonly channels: List<Channel> = [],  // in the order that they were added
  pub readonly protection: Protection,

  // Frozen keeps this out of the copy that every command makes.
  pub readonly latest: Frozen<Latest>? = none,
}
  // --- Health
  // The switch always acts on the routes and channels as they are now.
  claim @protection.main == assess(@main, @channels)
  claim @protection.spare == assess(@spare, @channels)
  claim @protection.main.has_fault() == not carries_well(@main, @channels)
  claim @protection.spare.has_fault() == not carries_well(@spare, @channels)
  claim @protection.main.first_cut == @main.first_cut()
  claim @protection.spare.first_cut == @spare.first_cut()
  claim @protection.main.fits(@channels.size) and @protection.spare.fits(@channels.size)

  // --- Switching

  // It's the routes as a change leaves them that move traffic, and never a state partway through.
  claim every method except [begin] {
    if old @protection.active is :main and @protection.active is :spare {
      @protection.spare.is_better_than(@protection.main)
    }
  }

  // A switch costs a whole wait, so it has to protect something, however the routes are ranked.
  // The first claim covers a switch that a window on the spare is holding back.
  claim if @protection.spare.is_better_than(@protection.main) {
    is_worth_switching(trace(@main, @channels), trace(@spare, @channels), @channels)
  }
  claim every method except [begin] {
    if old @protection.active is :main and @protection.active is :spare {
      is_worth_switching(trace(@main, @channels), trace(@spare, @channels), @channels)
    }
  }

  // --- Waiting

  // Traffic only returns to a main route that gives every channel its margin, after the wait.
  claim every method {
    if old @protection.active is :spare and @protection.active is :main {
      carries_well(@main, @channels) and @protection.wait_left == 0s
    }
  }

  // No command shortens the wait.
  claim every method except [pass_time] { @protection.wait_left >= old @protection.wait_left }
  claim every method { @protection.waiting_period == old @protection.waiting_period }

  // --- Windows

  // Only `begin` and `end` open or close a window.
  claim every method except [begin, end] { @protection.window == old @protection.window }

  // --- Channels

  claim are_distinct(@channels)

  // However a channel joins the link, it takes no other's margin, on either route.
  claim every method {
    if @channels.size > (old @channels).size {
      @main == old @main
        and @spare == old @spare
        and keeps_margins((old @main).spliced(), old @channels, @channels)
        and keeps_margins((old @spare).spliced(), old @channels, @channels)
    }
  }

  // --- Undo

  // The latest change is all that lies between what `undo` would put back and the link as it is.
  claim if @latest is some(latest) {
    latest.value.leads_to(Settings { main: @main, spare: @spare, channels: @channels })
  }

  // The channels that `undo` would put back are distinct too.
  claim if @latest is some(latest) { are_distinct(latest.before.channels) }

pub fn Link.new(take main: Route, take spare: Route, waiting_period: WaitingPeriod) -> Link {
  claim result.main == main and result.spare == spare and result.channels.is_empty()
  claim result.protection.waiting_period == waiting_period and result.latest is none
  claim if main.first_cut() is none { result.protection.active is :main }

  var protection = Protection.new(waiting_period)
  reassess(edit protection, main, spare, [])
  Link { main, spare, protection }
}

pub fn Link.route(self, side: Side) -> read Route {
  match side {
    :main => @main
    :spare => @spare
  }
}

pub fn Link.settings(self) -> Settings {
  Settings { main: @main, spare: @spare, channels: @channels }
}

pub fn Link.health(self, side: Side) -> Health {
  match side {
    :main => @protection.main
    :spare => @protection.spare
  }
}

// Each channel's margin on the route that carries the traffic, or none if it has no light there.
pub fn Link.traffic_margins(self) -> List<Db?> {
  traced = trace(@route(@protection.active), @channels)
  List.filled_by(@channels.size, index => traced.margin(index))
}

pub fn Link.work_on(edit self, side: Side, work: Work) fails NotOnRoute {
  claim @channels == old @channels
  claim if fails { identical(self, old self) } else { @undoes_to(old self) }

  // The work is done on the route that it names, whatever harm it does, and not on the other.
  claim succeeds == (old self).route(side).has_place_for(work)
  claim if succeeds {
    match side {
      :main => @main.is_after(work, old @main) and @spare == old @spare
      :spare => @spare.is_after(work, old @spare) and @main == old @main
    }
  }

  // On a link with no faults, a cut raises one alarm, for that span. If it takes the main route
  // from the traffic, it also causes one switch.
  spec had_no_fault = not old @protection.main.has_fault() and not old @protection.spare.has_fault()
  claim if succeeds and had_no_fault and work is :cut(span) {
    events_between(old @protection, @protection)
      == if side is :main and old @protection.active is :main and old @protection.window is none {
        [:raised(:main, :fiber_cut(span)), :switched(:spare)]
      } else {
        [:raised(side, :fiber_cut(span))]
      }
  }

  // Nor does it raise more than one on a link that already has faults.
  claim if succeeds and work is :cut(span) {
    events_between(old @protection, @protection)
      == events_of_cut(old @protection, @channels.size, side, span)
  }

  before = @settings()
  match side {
    :main => @main.apply(work)
    :spare => @spare.apply(work)
  }

  @latest = Frozen.of(Latest { change: :work(side, work), before })
  reassess(edit @protection, @main, @spare, @channels)
}

pub fn Link.add(edit self, channel: Channel) fails Refusal {
  claim if fails { identical(self, old self) } else { @undoes_to(old self) }
  claim if fails refusal { refusal.is_first_reason(@main, @spare, @channels, channel) }
  claim if succeeds { @channels == old @channels + [channel] }
  claim @main == old @main and @spare == old @spare

  // A channel that there's room for is never refused.
  claim succeeds
    == ((old @channels).all(other => other.name != channel.name and other.color != channel.color)
      and carries_well(@main.spliced(), old @channels + [channel])
      and carries_well(@spare.spliced(), old @channels + [channel]))

  // Adding a channel leaves none below its margin, on any route that light gets through.
  claim if succeeds and @main.spans.all(span => not span.is_cut) { carries_well(@main, @channels) }
  claim if succeeds and @spare.spans.all(span => not span.is_cut) {
    carries_well(@spare, @channels)
  }

  admitted = admission.admit(@main, @spare, @channels, channel)
  @latest = Frozen.of(Latest { change: :add(channel), before: @settings() })
  @channels = admitted
  reassess(edit @protection, @main, @spare, @channels)
}

pub fn Link.drop(edit self, name: Str) fails NoSuchChannel {
  claim succeeds == (old @channels).any(channel => channel.name == name)
  claim if fails { identical(self, old self) } else { @undoes_to(old self) }
  claim @channels == (old @channels).filter(channel => channel.name != name)
  claim @main == old @main and @spare == old @spare

  index = @channels.find_where(channel => channel.name == name) else fail NoSuchChannel {}
  @latest = Frozen.of(Latest { change: :drop(@channels[index]), before: @settings() })
  _ = @channels.remove(index)
  reassess(edit @protection, @main, @spare, @channels)
}

// Returns the change that it took back.
pub fn Link.undo(edit self) -> Change fails NothingToUndo | Refusal {
  claim if fails {
    identical(self, old self)
  } else {
    (old self).undoes_to(self) and (old @latest)?.change == result and @latest is none
  }

  // It's only refused for a returning channel that would take another's margin.
  claim succeeds
    == ((old @latest) is some(undone)
      and if undone.change is :drop(_) {
        keeps_margins((old @main).spliced(), old @channels, undone.before.channels)
          and keeps_margins((old @spare).spliced(), old @channels, undone.before.channels)
      })

  latest = @latest else fail NothingToUndo {}
  if latest.change is :drop(_) {
    admission.readmit(@main, @spare, @channels, latest.before.channels)
  }

  @main = latest.before.main
  @spare = latest.before.spare
  @channels = latest.before.channels
  @latest = none
  reassess(edit @protection, @main, @spare, @channels)
  latest.change
}

pub fn Link.begin(edit self, side: Side) fails BeginRefusal {
  claim @settings() == (old self).settings()
  claim if fails { identical(self, old self) } else { @latest is none }

  // It's refused for the first reason that's true, and for no other.
  spec before = old @protection
  spec has_to_move = before.active == side
  claim succeeds
    == (before.window is none
      and if has_to_move { side is :main and carries_well(@spare, @channels) })
  claim if fails refusal {
    match refusal {
      :window_open(open) => before.window == open
      :route_in_use => before.window is none and side is :spare
      :spare_has_fault => before.window is none and side is :main
    }
  }

  claim if succeeds { @protection.window == side }
  claim if succeeds {
    events_between(before, @protection)
      == if has_to_move { [:began(side), :switched(:spare)] } else { [:began(side)] }
  }

  // Planned work never begins by putting a channel below its margin.
  claim if @protection.active != before.active {
    carries_well(@route(@protection.active), @channels)
  }

  @protection.begin(side)
  @latest = none
}

pub fn Link.end(edit self) fails NoWindow {
  claim @settings() == (old self).settings()
  claim if fails { identical(self, old self) } else { @latest is none }

  spec before = old @protection
  claim succeeds == (before.window is not none)
  claim @protection.window is none

  // The main route still owes its whole wait. The spare is used at once if it's better.
  claim if before.window == :main { @protection.wait_left == before.waiting_period }
  claim if before.window == :spare {
    (@protection.active is :spare) == before.spare.is_better_than(before.main)
  }

  claim if before.window is some(side) {
    events_between(before, @protection)
      == if @protection.active == side { [:ended(side), :switched(side)] } else { [:ended(side)] }
  }

  @protection.end()
  @latest = none
}

pub fn Link.pass_time(edit self, elapsed: Duration) {
  require elapsed >= 0s

  claim @settings() == (old self).settings()
  claim identical(@latest, old @latest)
  claim @protection.wait_left >= old @protection.wait_left - elapsed

  // Traffic does return, once the main route has been good and in service for long enough.
  claim if carries_well(@main, @channels)
      and @protection.window != :main
      and elapsed >= old @protection.wait_left {
    @protection.active is :main
  }

  @protection.pass_time(elapsed)
}

fn reassess(edit protection: Protection, main: Route, spare: Route, channels: [Channel]) {
  protection.observe(assess(main, channels), assess(spare, channels))
}

// The terms that the claims use.

// Light gets through the spare, and there some channel can be read, or has its margin, that can't
// or doesn't on the main route. With no channels, it's enough that the main route is cut.
spec fn is_worth_switching(main: Trace, spare: Trace, channels: [Channel]) -> Bool {
  on_spare = spare.received else return false
  on_main = main.received
    else return channels.is_empty() or on_spare.any(reception => reception.margin >= 0)

  any i, channel in channels {
    on_main[i].margin < 0 <= on_spare[i].margin
      or on_main[i].margin < channel.required_margin <= on_spare[i].margin
  }
}

// No two channels have the same name or the same color.
spec fn are_distinct(channels: [Channel]) -> Bool {
  every i in 0..channels.size {
    every j in 0..i {
      channels[i].name != channels[j].name and channels[i].color != channels[j].color
    }
  }
}

// Making the change to the settings before it gives exactly `after`.
spec fn Latest.leads_to(self, after: Settings) -> Bool {
  match @change {
    :add(added) => after.channels == @before.channels + [added]
      and after == Settings { ..@before, channels: after.channels }
    :drop(dropped) => @before.channels.has(dropped)
      and after.channels == @before.channels.filter(channel => channel.name != dropped.name)
      and after == Settings { ..@before, channels: after.channels }
    :work(:main, work) => after.main.is_after(work, @before.main)
      and after == Settings { ..@before, main: after.main }
    :work(:spare, work) => after.spare.is_after(work, @before.spare)
      and after == Settings { ..@before, spare: after.spare }
  }
}

// `undo` would set every span, amplifier and channel as it is in `link`.
pub spec fn Link.undoes_to(self, link: Link) -> Bool { @latest?.before == link.settings() }
