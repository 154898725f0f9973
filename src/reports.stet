// The lines that callers read. Each is a row of key=value pairs.
import ./link { Link }
import ./optics { Amp, Trace }
import ./route { Route, Side }
import ./units { Db }

pub fn channels(link: Link) -> List<Text> {
  main = optics.trace(link.main, link.channels)
  spare = optics.trace(link.spare, link.channels)
  List.filled_by(link.channels.size, index => {
    channel = link.channels[index]
    "channel={channel.name} color={channel.color} rate={channel.rate.label}"
      + " required={channel.required_margin}"
      + " main={figure(margin(main, index))} spare={figure(margin(spare, index))}"
  })
}

pub fn spans(route: Route) -> List<Text> {
  List.filled_by(route.spans.size, index => {
    span = route.spans[index]
    fiber = if span.is_cut { "cut" } else { "whole" }
    "span={index + 1} km={span.km} loss={span.design_loss()} bend={span.bend} fiber={fiber}"
  })
}

pub fn amps(link: Link, side: Side) -> List<Text> {
  route = link.route(side)
  traced = optics.trace(route, link.channels)
  List.filled_by(route.gains.size, index => {
    "amp={index + 1} set={route.gains[index]} {describe_amp(traced.amps[index])}"
  })
}

pub fn receivers(link: Link, side: Side) -> List<Text> {
  received = optics.trace(link.route(side), link.channels).received
  List.filled_by(link.channels.size, index => {
    reception = received.map(all => all[index])
    "channel={link.channels[index].name} power={figure(reception?.power)}"
      + " snr={figure(reception?.snr)} margin={figure(reception?.margin)}"
  })
}

fn describe_amp(amp: Amp) -> Text {
  match amp {
    :on(reading) =>
      "state=on gain={reading.gain} in={figure(reading.input)} out={figure(reading.output)}"
    :shut_down => "state=shut-down"
    :dark => "state=dark"
  }
}

fn margin(traced: Trace, index: Size) -> Db? { (try traced.received)[index].margin }

// There's no figure where there's no light.
fn figure(value: Db?) -> Text { "{value else return "none"}" }
