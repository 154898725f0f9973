// A model of the link and its replies, written from README.md and NOTES.md. It shares no code with
// the program: it tracks the wait as the time of the last fault or window, and works out each
// report afresh from the count's history.
import ./channel { Channel }
import ./model_optics { ModelRoute, rounded_down }
import ./route { Side }

fn shown_seconds(time: Duration) -> Text {
  (F64((time.micros() + 999) / 1000) / 1000.0).to_fixed(3)
}

fn rate_label(channel: Channel) -> Str { ["100g", "200g", "400g"][Int(channel.rate)] }

// How a step or a return left the traffic. There are no margins if its route is cut.
data Snapshot { at: Duration, channels: List<Channel>, margins: List<F64>? }

data ModelCount {
  side: Side,
  history: List<Snapshot> = [],
  switches: Int = 0,
  is_finished: Bool = false,
}

fn ModelCount.line(self, name: Str) -> Text {
  var lost = 0s, degraded = 0s, worst = F64.infinity()
  for i, snapshot in @history {
    index = snapshot.channels.find_where(channel => channel.name == name) else continue
    margin = snapshot.margins.map(all => all[index]) else (-F64.infinity())
    lasted = (@history.get(i + 1)?.at else snapshot.at) - snapshot.at
    worst = min(worst, margin)
    if margin < 0.0 { lost += lasted }
    if 0.0 <= margin < F64(snapshot.channels[index].required_margin) { degraded += lasted }
  }

  shown = if worst == -F64.infinity() { "none" } else { "{rounded_down(worst)}" }
  "channel={name} lost={shown_seconds(lost)} degraded={shown_seconds(degraded)} worst={shown}"
}

// The one thing that takes back a command.
type Reversal =
  | remove(name: Text)
  | put_back(place: Size, channel: Channel)
  | cut(side: Side, index: Size, was_cut: Bool)
  | bend(side: Side, index: Size, loss: F64)
  | gain(side: Side, index: Size, gain: F64)

// `line` is how `latest` and `undo` name the command.
data ModelChange { reversal: Reversal, line: Text }

fn ModelChange.of_channel(reversal: Reversal, verb: Str, channel: Channel) -> ModelChange {
  line = "change={verb} channel={channel.name} color={channel.color} rate={rate_label(channel)}"
    + " required={F64(channel.required_margin).to_fixed(2)} power={F64(channel.power).to_fixed(2)}"
  ModelChange { reversal, line }
}

pub data Model {
  routes: [ModelRoute; 2],
  waiting_period: Duration,
  channels: List<Channel> = [],
  is_on_spare: Bool = false,
  now: Duration = 0s,
  window: Side? = none,
  last_fault: Duration = 0s,          // or the last moment of a window on the main route
  alarms: [Text?; 2] = [none, none],  // each route's line in the reply to `alarms`
  events: List<Text> = [],
  count: ModelCount? = none,
  to_undo: ModelChange? = none,
}

fn Model.main_has_fault(self) -> Bool { @routes[0].trouble(@channels) != (0, 0, false) }

fn Model.is_spare_better(self) -> Bool {
  (main_lost, main_short, _) = @routes[0].trouble(@channels)
  (spare_lost, spare_short, _) = @routes[1].trouble(@channels)
  spare_lost < main_lost
    or (spare_lost == main_lost and spare_short < main_short)
    or (@routes[1].alarm(@channels) is none and @main_has_fault())
}

fn Model.log(edit self, at: Duration, event: Str) {
  @events.push("number={@events.size + 1} at={shown_seconds(at)} event={event}")
}

fn Model.take_snapshot(edit self, at: Duration) {
  edit count = @count else return
  if count.is_finished { return }

  plain = @routes[if @is_on_spare { 1 } else { 0 }]
  margins = if plain.cuts.has(true) { none } else { some(plain.margins(@channels)) }
  count.history.push(Snapshot { at, channels: @channels, margins })
  count.is_finished = @window is none and not @is_on_spare
}

fn Model.switch(edit self, at: Duration, to: Side) {
  @is_on_spare = to is :spare
  @log(at, "switched route={to}")
  if edit @count is some(count) and not count.is_finished { count.switches += 1 }
  @take_snapshot(at)
}

pub fn Model.settle(edit self) {
  for side in Side.all {
    alarm = @routes[Int(side)].alarm(@channels).map(kind => "route={side} alarm={kind}")
    previous = replace(edit @alarms[Int(side)], alarm)
    if previous == alarm { continue }
    if previous is some(line) { @log(@now, "cleared {line}") }
    if alarm is some(line) { @log(@now, "raised {line}") }
  }

  if @main_has_fault() or @window == :main {
    @last_fault = @now
    if not @is_on_spare and (@window == :main or (@window is none and @is_spare_better())) {
      @switch(@now, :spare)
    }
  } else if @is_on_spare and @now - @last_fault >= @waiting_period {
    @switch(@last_fault + @waiting_period, :main)
  }

  @take_snapshot(@now)
}

pub fn Model.report(self) -> List<Text> {
  count = @count else return []
  var names = List<Text>()
  for snapshot in count.history {
    for channel in snapshot.channels { names.push_unique(channel.name) }
  }

  stage = if count.is_finished {
    "finished"
  } else if @window is none {
    "returning"
  } else {
    "open"
  }

  length = shown_seconds(count.history[count.history.size - 1].at - count.history[0].at)
  warning = if names.size > 1000 { " incomplete=yes" } else { "" }
  ["route={count.side} state={stage} length={length} switches={count.switches}{warning}"]
    + names.first_items(1000).map(name => count.line(name))
}

pub fn Model.status(self) -> List<Text> {
  active = if @is_on_spare { Side.spare } else { Side.main }
  traffic = match @routes[Int(active)].trouble(@channels) {
    (0, 0, false) => "good"
    (0, _, false) => "degraded"
    else => "lost"
  }

  is_waiting = @is_on_spare and not @main_has_fault() and @window is none
  returns_in = if is_waiting { shown_seconds(@last_fault + @waiting_period - @now) } else { "none" }
  var lines: List<Text> = ["active={active} traffic={traffic} returns-in={returns_in}"]
  for side in Side.all {
    (lost, short, _) = @routes[Int(side)].trouble(@channels)
    broken = @routes[Int(side)].cuts.find(true).map(index => "{index + 1}") else "none"
    lines.push("route={side} first-broken-span={broken} below-margin={short} lost={lost}")
  }

  if @window is some(side) { lines.push("window={side}") }
  lines
}

pub fn Model.channel_line(self, index: Size) -> Text {
  shown = @channels[index]
  margins = @routes.map(plain => {
    if plain.cuts.has(true) { "none" } else { "{rounded_down(plain.margins(@channels)[index])}" }
  })

  "channel={shown.name} color={shown.color} rate={rate_label(shown)}"
    + " required={shown.required_margin} main={margins[0]} spare={margins[1]}"
}

pub fn Model.latest(self) -> List<Text> { [@to_undo?.line else return []] }

// A command, and the reply that it has to get. Each method that returns one has already carried it
// out on the model.
pub data Step { command: Text, reply: Text = "ok" }

fn Model.refusal_to_add(self, new: Channel) -> Text? {
  if @channels.any(other => other.name == new.name) { return "err name-taken" }
  for other in @channels {
    if other.color == new.color { return "err color-taken channel={other.name}" }
  }

  proposed = @channels + [new]
  for side in Side.all {
    for i, margin in @routes[Int(side)].margins(proposed) {
      if margin < F64(proposed[i].required_margin) {
        return "err too-little-margin channel={proposed[i].name} route={side}"
          + " margin={rounded_down(margin)} required={proposed[i].required_margin}"
      }
    }
  }

  none
}

pub fn Model.add(edit self, new: Channel) -> Step {
  command = "add {new.name} {new.color} {rate_label(new)} {new.required_margin} {new.power}"
  if @refusal_to_add(new) is some(reply) { return Step { command, reply } }

  @channels.push(new)
  @to_undo = ModelChange.of_channel(:remove(new.name), "add", new)
  Step { command }
}

pub fn Model.drop(edit self, place: Size) -> Step {
  dropped = @channels.remove(place)
  @to_undo = ModelChange.of_channel(:put_back(place, dropped), "drop", dropped)
  Step { command: "drop {dropped.name}" }
}

pub fn Model.set_cut(edit self, side: Side, index: Size, is_cut: Bool) -> Step {
  verb = if is_cut { "cut" } else { "splice" }
  @to_undo = ModelChange {
    reversal: :cut(side, index, replace(edit @routes[Int(side)].cuts[index], is_cut)),
    line: "change={verb} route={side} span={index + 1}",
  }

  Step { command: "{verb} {side} {index + 1}" }
}

pub fn Model.set_bend(edit self, side: Side, index: Size, loss: F64) -> Step {
  @to_undo = ModelChange {
    reversal: :bend(side, index, replace(edit @routes[Int(side)].bends[index], loss)),
    line: "change=bend route={side} span={index + 1} bend={loss.to_fixed(2)}",
  }

  Step { command: "bend {side} {index + 1} {loss}" }
}

pub fn Model.set_gain(edit self, side: Side, index: Size, gain: F64) -> Step {
  @to_undo = ModelChange {
    reversal: :gain(side, index, replace(edit @routes[Int(side)].gains[index], gain)),
    line: "change=gain route={side} amp={index + 1} set={gain.to_fixed(2)}",
  }

  Step { command: "gain {side} {index + 1} {gain}" }
}

fn Model.refusal_to_put_back(self, place: Size, dropped: Channel) -> Text? {
  proposed = @channels[..place] + [dropped] + @channels[place..]
  for side in Side.all {
    var margins = @routes[Int(side)].margins(proposed)
    _ = margins.remove(place)
    for i, present in @routes[Int(side)].margins(@channels) {
      if margins[i] < F64(@channels[i].required_margin) <= present {
        return "err too-little-margin channel={@channels[i].name} route={side}"
          + " margin={rounded_down(margins[i])} required={@channels[i].required_margin}"
      }
    }
  }

  none
}

pub fn Model.undo(edit self) -> Step {
  command = "undo"
  change = @to_undo else return Step { command, reply: "err nothing-to-undo" }
  match change.reversal {
    :remove(name) => @channels.retain(channel => channel.name != name)
    :put_back(place, dropped) => {
      if @refusal_to_put_back(place, dropped) is some(reply) { return Step { command, reply } }
      @channels.insert(place, dropped)
    }
    :cut(side, index, was_cut) => @routes[Int(side)].cuts[index] = was_cut
    :bend(side, index, loss) => @routes[Int(side)].bends[index] = loss
    :gain(side, index, gain) => @routes[Int(side)].gains[index] = gain
  }

  @to_undo = none
  Step { command, reply: "ok 1\n{change.line}" }
}

fn Model.refusal_to_begin(self, side: Side) -> Text? {
  if @window is some(open) { return "err window-open route={open}" }
  if side is :spare and @is_on_spare { return "err route-in-use" }
  if side is :main and not @is_on_spare and @alarms[1] is not none { return "err spare-has-fault" }
  none
}

pub fn Model.begin(edit self, side: Side) -> Step {
  command = "begin {side}"
  if @refusal_to_begin(side) is some(reply) { return Step { command, reply } }

  @window = side
  @count = ModelCount { side }
  @to_undo = none
  @log(@now, "began route={side}")
  Step { command }
}

pub fn Model.end(edit self) -> Step {
  command = "end"
  side = @window.take() else return Step { command, reply: "err no-window" }
  @to_undo = none
  @log(@now, "ended route={side}")
  Step { command }
}

// The command changes nothing, so only time passes.
pub fn Model.wait(edit self, time: Duration) -> Step {
  @now += time
  Step { command: "events 1000000", reply: "ok 0" }
}
