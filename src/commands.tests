// Runs random rehearsals through the commands, and on a model that's written from README.md and
// NOTES.md. The model shares no code with them: it tracks noise as a ratio, and the wait as the
// time of the last fault or window. It works out each report afresh from the count's history.
import random
import ./channel { Channel, Rate }
import ./helpers { TestState, field, new_state }
import ./link { Link }
import ./optics
import ./protection { WaitingPeriod }
import ./route { Km, Route, Side }
import ./units { Db }

data ModelRoute { km: List<Km>, bends: List<F64>, cuts: List<Bool>, gains: List<F64> }

fn ModelRoute.new(km: [Km]) -> ModelRoute {
  var gains: List<F64> = [10.0]
  for length in km { gains.push(0.2 * F64(length) + 1.0) }
  ModelRoute { km, bends: km.map(_ => 0.0), cuts: km.map(_ => false), gains }
}

fn ratio(db: F64) -> F64 { (db * F64(10).ln() / 10.0).exp() }

fn rounded_down(db: F64) -> Db { Db.from_float(db, :floor) else panic("it's finite") }

fn in_db(value: F64) -> F64 { 10.0 * value.log10() }

// All in dB or dBm. The first three have an item for each amplifier, and the rest for each channel.
data Budget {
  inputs: List<F64> = [],
  gains: List<F64> = [],
  outputs: List<F64> = [],
  powers: List<F64> = [],
  snrs: List<F64> = [],
  margins: List<F64> = [],
}

// The light along the route, as if nothing were cut.
fn ModelRoute.budget(self, channels: [Channel]) -> Budget {
  var budget = Budget {}
  count = channels.size
  var power = channels.map(channel => ratio(F64(channel.power) - 10.0))
  var noise_share = List.filled(count, 0.0)
  for stage, setting in @gains {
    var input = 0.0, total = 0.0
    for i in 0..count {
      input += power[i] * (1.0 + noise_share[i])
      photon = 6.62607015e-34 * (191.3e12 + 100e9 * F64(channels[i].color))
      noise_share[i] += ratio(5.5) * photon * 12.5e9 * 1000.0 / power[i]
      total += power[i] * (1.0 + noise_share[i])
    }

    gain = min(ratio(setting), ratio(17.0) / total)
    budget.inputs.push(in_db(input))
    budget.gains.push(in_db(gain))
    budget.outputs.push(in_db(total * gain))
    for i in 0..count {
      power[i] *= gain
      km = F64(@km.get(stage) else continue)
      noise_share[i] += 2e-5 * power[i] * power[i]
      power[i] /= ratio(km * (0.2 + 0.0001 * F64(channels[i].color - 24)) + 1.0 + @bends[stage])
    }
  }

  for i in 0..count {
    snr = -in_db(noise_share[i] + ratio(-45.0) / power[i])
    budget.powers.push(in_db(power[i]))
    budget.snrs.push(snr)
    budget.margins.push(snr - [12.0, 18.0, 24.0][Int(channels[i].rate)])
  }

  budget
}

fn ModelRoute.margins(self, channels: [Channel]) -> List<F64> { @budget(channels).margins }

fn ModelRoute.count_short(self, channels: [Channel]) -> Int {
  var short = 0
  for i, margin in @margins(channels) {
    if margin < F64(channels[i].required_margin) { short += 1 }
  }

  short
}

// The lost channels, the short ones, and whether it's cut.
fn ModelRoute.trouble(self, channels: [Channel]) -> (Int, Int, Bool) {
  if @cuts.has(true) { return (channels.size, channels.size, true) }
  (@margins(channels).count(margin => margin < 0.0), @count_short(channels), false)
}

fn ModelRoute.alarm(self, channels: [Channel]) -> Text? {
  if @cuts.find(true) is some(index) { return "fiber-cut span={index + 1}" }
  if @margins(channels).any(margin => margin < 0.0) { return "channels-lost" }
  if @count_short(channels) > 0 { "low-margin" } else { none }
}

// How a step or a return left the traffic. There are no margins if its route is cut.
data Snapshot { at: Duration, channels: List<Channel>, margins: List<F64>? }

data ModelCount {
  side: Side,
  history: List<Snapshot> = [],
  switches: Int = 0,
  is_finished: Bool = false,
}

fn ModelCount.line(self, name: Str) -> Text {
  var lost = 0s, degraded = 0s, worst = F64.infinity()
  for i, snapshot in @history {
    index = snapshot.channels.find_where(channel => channel.name == name) else continue
    margin = snapshot.margins.map(all => all[index]) else (-F64.infinity())
    lasted = (@history.get(i + 1)?.at else snapshot.at) - snapshot.at
    worst = min(worst, margin)
    if margin < 0.0 { lost += lasted }
    if 0.0 <= margin < F64(snapshot.channels[index].required_margin) { degraded += lasted }
  }

  shown = if worst == -F64.infinity() { "none" } else { "{rounded_down(worst)}" }
  "channel={name} lost={shown_seconds(lost)} degraded={shown_seconds(degraded)} worst={shown}"
}

// The one thing that takes back a command.
type Reversal =
  | remove(name: Text)
  | put_back(place: Size, channel: Channel)
  | cut(side: Side, index: Size, was_cut: Bool)
  | bend(side: Side, index: Size, loss: F64)
  | gain(side: Side, index: Size, gain: F64)

// `line` is how `latest` and `undo` name the command.
data ModelChange { reversal: Reversal, line: Text }

fn ModelChange.of_channel(reversal: Reversal, verb: Str, channel: Channel) -> ModelChange {
  line = "change={verb} channel={channel.name} color={channel.color} rate={rate_label(channel)}"
    + " required={F64(channel.required_margin).to_fixed(2)} power={F64(channel.power).to_fixed(2)}"
  ModelChange { reversal, line }
}

data Model {
  routes: [ModelRoute; 2],
  waiting_period: Duration,
  channels: List<Channel> = [],
  is_on_spare: Bool = false,
  now: Duration = 0s,
  window: Side? = none,
  last_fault: Duration = 0s,          // or the last moment of a window on the main route
  alarms: [Text?; 2] = [none, none],  // each route's line in the reply to `alarms`
  events: List<Text> = [],
  count: ModelCount? = none,
  to_undo: ModelChange? = none,
}

fn Model.main_has_fault(self) -> Bool { @routes[0].trouble(@channels) != (0, 0, false) }

fn Model.is_spare_better(self) -> Bool {
  (main_lost, main_short, _) = @routes[0].trouble(@channels)
  (spare_lost, spare_short, _) = @routes[1].trouble(@channels)
  spare_lost < main_lost
    or (spare_lost == main_lost and spare_short < main_short)
    or (@routes[1].alarm(@channels) is none and @main_has_fault())
}

fn shown_seconds(time: Duration) -> Text {
  (F64((time.micros() + 999) / 1000) / 1000.0).to_fixed(3)
}

fn Model.log(edit self, at: Duration, event: Str) {
  @events.push("number={@events.size + 1} at={shown_seconds(at)} event={event}")
}

fn Model.take_snapshot(edit self, at: Duration) {
  edit count = @count else return
  if count.is_finished { return }

  plain = @routes[if @is_on_spare { 1 } else { 0 }]
  margins = if plain.cuts.has(true) { none } else { some(plain.margins(@channels)) }
  count.history.push(Snapshot { at, channels: @channels, margins })
  count.is_finished = @window is none and not @is_on_spare
}

fn Model.switch(edit self, at: Duration, to: Side) {
  @is_on_spare = to is :spare
  @log(at, "switched route={to}")
  if edit @count is some(count) and not count.is_finished { count.switches += 1 }
  @take_snapshot(at)
}

fn Model.settle(edit self) {
  for side in Side.all {
    alarm = @routes[Int(side)].alarm(@channels).map(kind => "route={side} alarm={kind}")
    previous = replace(edit @alarms[Int(side)], alarm)
    if previous == alarm { continue }
    if previous is some(line) { @log(@now, "cleared {line}") }
    if alarm is some(line) { @log(@now, "raised {line}") }
  }

  if @main_has_fault() or @window == :main {
    @last_fault = @now
    if not @is_on_spare and (@window == :main or (@window is none and @is_spare_better())) {
      @switch(@now, :spare)
    }
  } else if @is_on_spare and @now - @last_fault >= @waiting_period {
    @switch(@last_fault + @waiting_period, :main)
  }

  @take_snapshot(@now)
}

fn Model.report(self) -> List<Text> {
  count = @count else return []
  var names = List<Text>()
  for snapshot in count.history {
    for channel in snapshot.channels { names.push_unique(channel.name) }
  }

  stage = if count.is_finished {
    "finished"
  } else if @window is none {
    "returning"
  } else {
    "open"
  }

  length = shown_seconds(count.history[count.history.size - 1].at - count.history[0].at)
  warning = if names.size > 1000 { " incomplete=yes" } else { "" }
  ["route={count.side} state={stage} length={length} switches={count.switches}{warning}"]
    + names.first_items(1000).map(name => count.line(name))
}

fn Model.status(self) -> List<Text> {
  active = if @is_on_spare { Side.spare } else { Side.main }
  traffic = match @routes[Int(active)].trouble(@channels) {
    (0, 0, false) => "good"
    (0, _, false) => "degraded"
    else => "lost"
  }

  is_waiting = @is_on_spare and not @main_has_fault() and @window is none
  returns_in = if is_waiting { shown_seconds(@last_fault + @waiting_period - @now) } else { "none" }
  var lines: List<Text> = ["active={active} traffic={traffic} returns-in={returns_in}"]
  for side in Side.all {
    (lost, short, _) = @routes[Int(side)].trouble(@channels)
    broken = @routes[Int(side)].cuts.find(true).map(index => "{index + 1}") else "none"
    lines.push("route={side} first-broken-span={broken} below-margin={short} lost={lost}")
  }

  if @window is some(side) { lines.push("window={side}") }
  lines
}

// A command, and the reply that it has to get. Each method that returns one has already carried it
// out on the model.
data Step { command: Text, reply: Text = "ok" }

fn Model.refusal_to_add(self, new: Channel) -> Text? {
  if @channels.any(other => other.name == new.name) { return "err name-taken" }
  for other in @channels {
    if other.color == new.color { return "err color-taken channel={other.name}" }
  }

  proposed = @channels + [new]
  for side in Side.all {
    for i, margin in @routes[Int(side)].margins(proposed) {
      if margin < F64(proposed[i].required_margin) {
        return "err too-little-margin channel={proposed[i].name} route={side}"
          + " margin={rounded_down(margin)} required={proposed[i].required_margin}"
      }
    }
  }

  none
}

fn Model.add(edit self, new: Channel) -> Step {
  command = "add {new.name} {new.color} {rate_label(new)} {new.required_margin} {new.power}"
  if @refusal_to_add(new) is some(reply) { return Step { command, reply } }

  @channels.push(new)
  @to_undo = ModelChange.of_channel(:remove(new.name), "add", new)
  Step { command }
}

fn Model.drop(edit self, place: Size) -> Step {
  dropped = @channels.remove(place)
  @to_undo = ModelChange.of_channel(:put_back(place, dropped), "drop", dropped)
  Step { command: "drop {dropped.name}" }
}

fn Model.set_cut(edit self, side: Side, index: Size, is_cut: Bool) -> Step {
  verb = if is_cut { "cut" } else { "splice" }
  @to_undo = ModelChange {
    reversal: :cut(side, index, replace(edit @routes[Int(side)].cuts[index], is_cut)),
    line: "change={verb} route={side} span={index + 1}",
  }

  Step { command: "{verb} {side} {index + 1}" }
}

fn Model.set_bend(edit self, side: Side, index: Size, loss: F64) -> Step {
  @to_undo = ModelChange {
    reversal: :bend(side, index, replace(edit @routes[Int(side)].bends[index], loss)),
    line: "change=bend route={side} span={index + 1} bend={loss.to_fixed(2)}",
  }

  Step { command: "bend {side} {index + 1} {loss}" }
}

fn Model.set_gain(edit self, side: Side, index: Size, gain: F64) -> Step {
  @to_undo = ModelChange {
    reversal: :gain(side, index, replace(edit @routes[Int(side)].gains[index], gain)),
    line: "change=gain route={side} amp={index + 1} set={gain.to_fixed(2)}",
  }

  Step { command: "gain {side} {index + 1} {gain}" }
}

fn Model.latest(self) -> List<Text> { [@to_undo?.line else return []] }

fn Model.refusal_to_put_back(self, place: Size, dropped: Channel) -> Text? {
  proposed = @channels[..place] + [dropped] + @channels[place..]
  for side in Side.all {
    var margins = @routes[Int(side)].margins(proposed)
    _ = margins.remove(place)
    for i, present in @routes[Int(side)].margins(@channels) {
      if margins[i] < F64(@channels[i].required_margin) <= present {
        return "err too-little-margin channel={@channels[i].name} route={side}"
          + " margin={rounded_down(margins[i])} required={@channels[i].required_margin}"
      }
    }
  }

  none
}

fn Model.undo(edit self) -> Step {
  command = "undo"
  change = @to_undo else return Step { command, reply: "err nothing-to-undo" }
  match change.reversal {
    :remove(name) => @channels.retain(channel => channel.name != name)
    :put_back(place, dropped) => {
      if @refusal_to_put_back(place, dropped) is some(reply) { return Step { command, reply } }
      @channels.insert(place, dropped)
    }
    :cut(side, index, was_cut) => @routes[Int(side)].cuts[index] = was_cut
    :bend(side, index, loss) => @routes[Int(side)].bends[index] = loss
    :gain(side, index, gain) => @routes[Int(side)].gains[index] = gain
  }

  @to_undo = none
  Step { command, reply: "ok 1\n{change.line}" }
}

fn Model.refusal_to_begin(self, side: Side) -> Text? {
  if @window is some(open) { return "err window-open route={open}" }
  if side is :spare and @is_on_spare { return "err route-in-use" }
  if side is :main and not @is_on_spare and @alarms[1] is not none { return "err spare-has-fault" }
  none
}

fn Model.begin(edit self, side: Side) -> Step {
  command = "begin {side}"
  if @refusal_to_begin(side) is some(reply) { return Step { command, reply } }

  @window = side
  @count = ModelCount { side }
  @to_undo = none
  @log(@now, "began route={side}")
  Step { command }
}

fn Model.end(edit self) -> Step {
  command = "end"
  side = @window.take() else return Step { command, reply: "err no-window" }
  @to_undo = none
  @log(@now, "ended route={side}")
  Step { command }
}

// The command changes nothing, so only time passes.
fn Model.wait(edit self, time: Duration) -> Step {
  @now += time
  Step { command: "events 1000000", reply: "ok 0" }
}

// Repairs are likelier than damage, so that waits often finish.
fn take_random_step(edit model: Model, edit rng: random.Rng) -> Step {
  side = Side.all[rng.below(2)]
  plain = model.routes[Int(side)]
  index = rng.below(plain.km.size)
  match rng.below(18) {
    0..=2 => model.add(Channel {
      name: "c{rng.below(12)}",
      color: 1 + 4 * rng.below(12),
      rate: Rate.all[rng.below(3)],
      required_margin: channel.RequiredMargin(rng.below(6)),
      power: channel.LaunchPower(rng.below(16)),
    })
    3 if model.channels.is_empty() => Step { command: "drop c0", reply: "err no-such-channel" }
    3 => model.drop(rng.below(model.channels.size))
    4 => model.set_cut(side, index, rng.below(2) == 0)
    5 => model.set_bend(side, index, F64(rng.below(15)))
    6 => model.set_gain(side, rng.below(plain.gains.size), F64(10 + rng.below(14)))
    7 | 8 => model.set_bend(side, index, 0.0)
    9 => model.set_cut(side, plain.cuts.find(true) else index, false)
    10 => match rng.below(3) {
      0 => Step { command: "cut {side} {plain.km.size + 1}", reply: "err no-such-span" }
      1 => Step { command: "gain {side} {plain.km.size + 2} 0", reply: "err no-such-amp" }
      else => Step { command: "drop c", reply: "err no-such-channel" }
    }
    11 => model.begin(side)
    12 | 13 => model.end()
    14 | 15 => model.undo()
    else => model.wait([1s - 1us, 1s, 150s, 299s, 300s - 1us, 300s][rng.below(6)])
  }
}

fn rate_label(channel: Channel) -> Str { ["100g", "200g", "400g"][Int(channel.rate)] }

// These allow for the floats' own error. Fiber losses often put a power just halfway between two
// hundredths, and then either will do.
fn is_nearest(figure: Db, exact: F64) -> Bool { (F64(figure) - exact).abs() <= 0.005 + 1e-9 }

fn is_rounded_down(figure: Db, exact: F64) -> Bool { -1e-9 <= exact - F64(figure) < 0.01 + 1e-9 }

fn compare_link(link: Link, model: Model) {
  expect link.channels == model.channels
  expect (link.protection.active is :spare) == model.is_on_spare

  for side in Side.all {
    plain = model.routes[Int(side)]
    health = link.health(side)
    expect (health.lost, health.short, health.first_cut is not none)
      == plain.trouble(model.channels)
    expect health.first_cut == plain.cuts.find(true).map(index => index + 1)

    // A reported margin is the true one, rounded down to a hundredth.
    received = optics.trace(link.route(side), link.channels).received else continue
    for i, margin in plain.margins(model.channels) {
      expect is_rounded_down(received[i].margin, margin)
    }
  }
}

// Returns a line's `key=figure`, whose figure has to be `exact` to the nearest hundredth.
fn figure_near(line: Str, key: Str, exact: F64) -> Text {
  figure = Db.read(field(line, key)) else panic("the line has that figure")
  expect is_nearest(figure, exact)
  "{key}={figure}"
}

fn compare_amps(lines: [Text], plain: ModelRoute, channels: [Channel]) {
  budget = plain.budget(channels)
  expect lines.size == plain.gains.size
  for i, line in lines {
    reading = if plain.cuts.get(i) == true {
      "shut-down"
    } else if plain.cuts[..i].has(true) {
      "dark"
    } else if channels.is_empty() {
      "on gain={plain.gains[i].to_fixed(2)} in=none out=none"
    } else {
      "on {figure_near(line, "gain", budget.gains[i])} {figure_near(line, "in", budget.inputs[i])}"
        + " {figure_near(line, "out", budget.outputs[i])}"
    }

    expect line == "amp={i + 1} set={plain.gains[i].to_fixed(2)} state={reading}"
  }
}

fn compare_receivers(lines: [Text], plain: ModelRoute, channels: [Channel]) {
  budget = plain.budget(channels)
  expect lines.size == channels.size
  for i, line in lines {
    reading = if plain.cuts.has(true) {
      "power=none snr=none margin=none"
    } else {
      figure_near(line, "power", budget.powers[i])
        + " snr={rounded_down(budget.snrs[i])} margin={rounded_down(budget.margins[i])}"
    }

    expect line == "channel={channels[i].name} {reading}"
  }
}

fn Model.channel_line(self, index: Size) -> Text {
  shown = @channels[index]
  margins = @routes.map(plain => {
    if plain.cuts.has(true) { "none" } else { "{rounded_down(plain.margins(@channels)[index])}" }
  })

  "channel={shown.name} color={shown.color} rate={rate_label(shown)}"
    + " required={shown.required_margin} main={margins[0]} spare={margins[1]}"
}

// A state and a model that begin alike and take the same steps.
data Rehearsal { state: TestState, model: Model }

fn Rehearsal.new(waiting_period: WaitingPeriod, main: [Km], spare: [Km]) -> Rehearsal {
  Rehearsal {
    state: new_state(waiting_period, main, spare),
    model: Model { routes: [ModelRoute.new(main), ModelRoute.new(spare)], waiting_period },
  }
}

// Takes a step on the model and then on the state. Returns the reply, which both have to give.
fn Rehearsal.step(edit self, take_step: fn(edit Model) -> Step) -> Text {
  step = take_step(edit @model)
  @model.settle()
  @state.wait_until(@model.now)
  expect @state.ask(step.command).join("\n") == step.reply
  step.reply
}

// Compares the link and its listings. The first `events_seen` events have been compared already.
fn Rehearsal.compare(edit self, events_seen: Size) {
  compare_link(@state.inner.link, @model)
  expect @state.listing("latest") == @model.latest()
  expect @state.listing("status") == @model.status()
  expect @state.listing("alarms") == @model.alarms.filter_map(alarm => alarm)
  expect @state.listing("events {events_seen}") == @model.events[events_seen..]
  expect @state.listing("report") == @model.report()
  expect @state.listing("channels")
    == List.filled_by(@model.channels.size, i => @model.channel_line(i))
  for side in Side.all {
    plain = @model.routes[Int(side)]
    compare_amps(@state.listing("amps {side}"), plain, @model.channels)
    compare_receivers(@state.listing("receivers {side}"), plain, @model.channels)
  }
}

// Returns every reply to a step, every status, every report and every event.
fn rehearse(seed: u64, waiting_period: WaitingPeriod) -> List<Text> {
  var rng = random.new(seed), transcript = List<Text>()
  var both = Rehearsal.new(waiting_period, [80, 70], [90, 60, 95])
  for _ in 0..225 {
    events_seen = both.model.events.size
    reply = both.step(model => take_random_step(edit model, edit rng))
    both.compare(events_seen)
    transcript += [reply, both.model.status()[0]] + both.model.report()
  }

  expect both.state.listing("events") == both.model.events
  transcript + both.model.events
}

test "the server agrees with the model through any rehearsal" (seed: u64) { _ = rehearse(seed, 5m) }

test "it also agrees when there's no waiting period" (seed: u64) { _ = rehearse(seed, 0s) }

test "a few rehearsals reach every refusal, alarm and switch" {
  transcript = List.filled_by(30, seed => rehearse(u64(seed), 5m).join("\n")).join("\n")
  for words in [
    "name-taken",
    "color-taken",
    "route=main margin=",
    "route=spare margin=",
    "no-such-span",
    "no-such-amp",
    "no-such-channel",
    "window-open route=main",
    "window-open route=spare",
    "route-in-use",
    "spare-has-fault",
    "no-window",
    "nothing-to-undo",
    "traffic=degraded",
    "traffic=lost",
    "returns-in=0.001",
    "route=main state=finished",
    "route=spare state=returning",
    "lost=1.000",
    "degraded=1.000",
    "worst=none",
    "worst=-",
  ] {
    expect transcript.contains(words)
  }

  for verb in ["add", "drop", "cut", "splice", "bend", "gain"] {
    expect transcript.contains("change={verb} ")
  }

  for side in Side.all {
    expect transcript.contains("switched route={side}")
    expect transcript.contains("ended route={side}")
    for alarm in ["fiber-cut", "channels-lost", "low-margin"] {
      expect transcript.contains("cleared route={side} alarm={alarm}")
    }
  }
}

// Rehearsals seldom drop a channel from a link that's this close to its limit, and then undo that.
test "the server and the model refuse to bring back the same channels" {
  var rng = random.new(1), replies = List<Text>()
  for _ in 0..1000 {
    var both = Rehearsal.new(5m, [80, 70], [90, 60])
    for color in 1..=8 {
      rate = Rate.all[rng.below(3)]
      power = channel.LaunchPower(if rate is :gigabits_100 { 12 } else { 2 + rng.below(6) })
      _ = both.step(model => model.add(Channel { name: "c{color}", color, rate, power }))
    }

    for side in Side.all {
      _ = both.step(model => model.set_bend(side, 0, F64(rng.below(10))))
    }

    _ = both.step(model => model.drop(rng.below(model.channels.size)))
    replies.push(both.step(model => model.undo()))
    expect both.state.listing("latest") == both.model.latest()
    expect both.state.inner.link.channels == both.model.channels
  }

  for words in ["ok", "route=main", "route=spare"] {
    expect replies.any(reply => reply.contains(words))
  }
}

// Rehearsals are too short to fill a report, so these begin with room for just two more names.
test "the server and the model agree on which reports are incomplete" {
  var rng = random.new(1), headings = List<Text>()
  var nearly_full = Rehearsal.new(1s, [80, 70], [90, 60])
  _ = nearly_full.step(model => model.begin(:main))
  for number in 1..=998 {
    new = Channel { name: "n{number}", color: 1, rate: :gigabits_100 }
    _ = nearly_full.step(model => model.add(new))
    _ = nearly_full.step(model => model.drop(0))
  }

  for _ in 0..100 {
    var both = copy nearly_full
    for _ in 0..rng.below(40) {
      _ = both.step(model => take_random_step(edit model, edit rng))
    }

    report = both.state.listing("report")
    expect report == both.model.report()
    if report.size == 1001 { headings.push(report[0]) }
  }

  for stage in ["open", "returning", "finished"] {
    reached = headings.filter(heading => heading.contains("state={stage}"))
    expect 0 < reached.count(heading => heading.ends_with("incomplete=yes")) < reached.size
  }
}

// A whole number from `low` to `high`, which is often one of those two.
fn draw(edit rng: random.Rng, low: Int, high: Int) -> Int {
  match rng.below(6) {
    0 => low
    1 => high
    else => low + rng.below(high - low + 1)
  }
}

// The same, in hundredths.
fn draw_db(edit rng: random.Rng, low: Int, high: Int) -> Db {
  Db(0.01) * draw(edit rng, 100 * low, 100 * high)
}

// The rehearsals keep to mild settings, so that channels are often accepted.
test "the figures agree with the model over the whole range of every setting" (seed: u64) {
  var rng = random.new(seed)
  km = List.filled_by(draw(edit rng, 1, 32), _ => Km(draw(edit rng, 1, 150)))
  var real = Route.new(km), plain = ModelRoute.new(km)
  for index in 0..km.size {
    bend = route.BendLoss(draw_db(edit rng, 0, 40))
    real.apply(:bend(index + 1, bend))
    plain.bends[index] = F64(bend)
  }

  for index in 0..=km.size {
    gain = route.Gain(draw_db(edit rng, 0, 35))
    real.apply(:gain(index + 1, gain))
    plain.gains[index] = F64(gain)
  }

  var colors = List.filled_by(48, i => channel.Color(i + 1))
  rng.shuffle(edit colors)
  channels = colors[..draw(edit rng, 1, 48)].map(color => Channel {
    name: "c{color}",
    color,
    rate: Rate.all[rng.below(3)],
    power: channel.LaunchPower(draw_db(edit rng, -20, 20)),
  })

  traced = optics.trace(real, channels)
  budget = plain.budget(channels)
  for i, amp in traced.amps {
    :on(reading) = amp else panic("nothing is cut")
    expect is_nearest(reading.input else panic("there are channels"), budget.inputs[i])
    expect is_nearest(reading.output else panic("there are channels"), budget.outputs[i])
    expect is_nearest(reading.gain, budget.gains[i])
  }

  for i, reception in traced.received else panic("nothing is cut") {
    expect is_nearest(reception.power, budget.powers[i])
    expect is_rounded_down(reception.snr, budget.snrs[i])
    expect is_rounded_down(reception.margin, budget.margins[i])
  }
}
