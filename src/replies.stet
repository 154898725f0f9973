// Words the reply to a request. Each line of a listing is a row of key=value pairs.
import ./admission { Refusal, Shortfall }
import ./alarms { Alarm, root_alarm }
import ./channel { Channel }
import ./commands { Outcome, Reason }
import ./count { Count }
import ./health { Health }
import ./link { Change, Link }
import ./optics { Amp }
import ./protection { BeginRefusal }
import ./protocol { Listing, Verb }
import ./route { Route, Side }
import ./state { LogEntry, State }
import ./units { Db }

// Returns the reply, without its last newline.
pub fn reply(state: State, outcome: Outcome) -> Text {
  // A caller can tell what came of a request, and `undo` names a change just as `latest` does.
  claim match outcome {
    :done => result == "ok"
    :refused(_) => result.starts_with("err ")
    :undone(change) => result == ok_with(latest(change))
    :asked_for(:latest) => result == ok_with(latest(state.link.latest?.change))
    :asked_for(_) => result.starts_with("ok ")
  }

  match outcome {
    :done => "ok"
    :refused(reason) => "err {describe_reason(reason)}"
    :undone(change) => ok_with(latest(change))
    :asked_for(listing) => ok_with(lines_of(state, listing))
  }
}

fn ok_with(lines: [Text]) -> Text {
  claim result.starts_with("ok ")

  var text = "ok {lines.size}"
  for line in lines { text.add("\n{line}") }
  text
}

fn lines_of(state: State, listing: Listing) -> List<Text> {
  match listing {
    :latest => latest(state.link.latest?.change)
    :status => status(state.link)
    :alarms => alarms(state.link)
    :events(after) => state.log_after(after).map(log_line)
    :report => state.count.map(report) else []
    :channels => channels(state.link)
    :spans(side) => spans(state.link.route(side))
    :amps(side) => amps(state.link, side)
    :receivers(side) => receivers(state.link, side)
    :help => Verb.all.map(verb => "{verb.usage}")
  }
}

fn latest(change: Change?) -> List<Text> { [describe_change(change else return [])] }

fn status(link: Link) -> List<Text> {
  active = link.protection.active
  returns_in = link.protection.returns_in().map(seconds) else "none"
  traffic = describe_traffic(link.health(active))
  var lines: List<Text> = ["active={active} traffic={traffic} returns-in={returns_in}"]
  for side in Side.all {
    health = link.health(side)
    first_cut = health.first_cut.map(span => "{span}") else "none"
    lines.push(
      "route={side} first-broken-span={first_cut} below-margin={health.short} lost={health.lost}"
    )
  }

  if link.protection.window is some(side) { lines.push("window={side}") }
  lines
}

fn alarms(link: Link) -> List<Text> {
  Side.all.filter_map(side => describe_alarm(side, try root_alarm(link.health(side))))
}

fn log_line(entry: LogEntry) -> Text {
  what = match entry.event {
    :raised(side, alarm) => "raised {describe_alarm(side, alarm)}"
    :cleared(side, alarm) => "cleared {describe_alarm(side, alarm)}"
    :switched(side) => "switched route={side}"
    :began(side) => "began route={side}"
    :ended(side) => "ended route={side}"
  }

  "number={entry.number} at={seconds(entry.at)} event={what}"
}

fn report(count: Count) -> List<Text> {
  claim result[0].ends_with(" incomplete=yes") == count.is_incomplete

  warning = if count.is_incomplete { " incomplete=yes" } else { "" }
  var lines: List<Text> = [
    "route={count.side} state={count.stage} length={seconds(count.length)}"
      + " switches={count.switches}{warning}",
  ]
  for name, cost in count.costs.value {
    lines.push(
      "channel={name} lost={seconds(cost.lost)} degraded={seconds(cost.degraded)}"
        + " worst={figure(cost.worst)}"
    )
  }

  lines
}

fn channels(link: Link) -> List<Text> {
  main = optics.trace(link.main, link.channels)
  spare = optics.trace(link.spare, link.channels)
  List.filled_by(link.channels.size, index => {
    describe_channel(link.channels[index])
      + " main={figure(main.margin(index))} spare={figure(spare.margin(index))}"
  })
}

fn spans(route: Route) -> List<Text> {
  List.filled_by(route.spans.size, index => {
    span = route.spans[index]
    fiber = if span.is_cut { "cut" } else { "whole" }
    "span={index + 1} km={span.km} loss={span.design_loss()} bend={span.bend} fiber={fiber}"
  })
}

fn amps(link: Link, side: Side) -> List<Text> {
  route = link.route(side)
  traced = optics.trace(route, link.channels)
  List.filled_by(route.gains.size, index => {
    "amp={index + 1} set={route.gains[index]} {describe_amp(traced.amps[index])}"
  })
}

fn receivers(link: Link, side: Side) -> List<Text> {
  received = optics.trace(link.route(side), link.channels).received
  List.filled_by(link.channels.size, index => {
    reception = received.map(all => all[index])
    "channel={link.channels[index].name} power={figure(reception?.power)}"
      + " snr={figure(reception?.snr)} margin={figure(reception?.margin)}"
  })
}

fn describe_traffic(health: Health) -> Str {
  claim (result == "good") == not health.has_fault()
  claim (result == "degraded") == (root_alarm(health) == :low_margin)

  if health.first_cut is not none or health.lost > 0 { return "lost" }
  if health.short > 0 { "degraded" } else { "good" }
}

// This rounds up, so that a wait is never shown as over before it is.
fn seconds(duration: Duration) -> Text {
  claim if duration > 0s { result != "0.000" }

  ms = duration.round_up(1ms).ms()
  "{ms / 1000}.{(ms % 1000).zero_pad(3)}"
}

fn describe_channel(channel: Channel) -> Text {
  "channel={channel.name} color={channel.color} rate={channel.rate.label}"
    + " required={channel.required_margin}"
}

fn describe_change(change: Change) -> Text {
  match change {
    :add(channel) => "change=add {describe_channel(channel)} power={channel.power}"
    :drop(channel) => "change=drop {describe_channel(channel)} power={channel.power}"
    :work(side, :cut(span)) => "change=cut route={side} span={span}"
    :work(side, :splice(span)) => "change=splice route={side} span={span}"
    :work(side, :bend(span, loss)) => "change=bend route={side} span={span} bend={loss}"
    :work(side, :gain(amp, gain)) => "change=gain route={side} amp={amp} set={gain}"
  }
}

fn describe_alarm(side: Side, alarm: Alarm) -> Text {
  match alarm {
    :fiber_cut(span) => "route={side} alarm=fiber-cut span={span}"
    :channels_lost => "route={side} alarm=channels-lost"
    :low_margin => "route={side} alarm=low-margin"
  }
}

fn describe_amp(amp: Amp) -> Text {
  match amp {
    :on(reading) =>
      "state=on gain={reading.gain} in={figure(reading.input)} out={figure(reading.output)}"
    :shut_down => "state=shut-down"
    :dark => "state=dark"
  }
}

// There's no figure where there's no light.
fn figure(value: Db?) -> Text { "{value else return "none"}" }

fn describe_reason(reason: Reason) -> Text {
  match reason {
    :not_admitted(refusal) => describe_refusal(refusal)
    :no_such_channel => "no-such-channel"
    :not_on_route(part) => "no-such-{part.name}"
    :nothing_to_undo => "nothing-to-undo"
    :cannot_begin(refusal) => describe_begin_refusal(refusal)
    :no_window => "no-window"
  }
}

fn describe_refusal(refusal: Refusal) -> Text {
  match refusal {
    :name_taken => "name-taken"
    :color_taken(holder) => "color-taken channel={holder}"
    :too_little_margin(Shortfall { channel, side, margin, required }) =>
      "too-little-margin channel={channel} route={side} margin={margin} required={required}"
  }
}

fn describe_begin_refusal(refusal: BeginRefusal) -> Text {
  match refusal {
    :window_open(side) => "window-open route={side}"
    :route_in_use => "route-in-use"
    :spare_has_fault => "spare-has-fault"
  }
}
