// Runs the program beside the model, and compares them.
import ./channel { Channel }
import ./helpers { TestState, field, new_state }
import ./link { Link }
import ./model_link { Model, Step }
import ./model_optics { ModelRoute, is_nearest, is_rounded_down, rounded_down }
import ./optics
import ./protection { WaitingPeriod }
import ./route { Km, Side }
import ./units { Db }

// A state and a model that begin alike and take the same steps.
pub data Rehearsal { state: TestState, model: Model }

pub fn Rehearsal.new(waiting_period: WaitingPeriod, main: [Km], spare: [Km]) -> Rehearsal {
  Rehearsal {
    state: new_state(waiting_period, main, spare),
    model: Model { routes: [ModelRoute.new(main), ModelRoute.new(spare)], waiting_period },
  }
}

// Takes a step on the model and then on the state. Returns the reply, which both have to give.
pub fn Rehearsal.step(edit self, take_step: fn(edit Model) -> Step) -> Text {
  step = take_step(edit @model)
  @model.settle()
  @state.wait_until(@model.now)
  expect @state.ask(step.command).join("\n") == step.reply
  step.reply
}

// Compares the link and its listings. The first `events_seen` events have been compared already.
pub fn Rehearsal.compare(edit self, events_seen: Size) {
  compare_link(@state.inner.link, @model)
  expect @state.listing("latest") == @model.latest()
  expect @state.listing("status") == @model.status()
  expect @state.listing("alarms") == @model.alarms.filter_map(alarm => alarm)
  expect @state.listing("events {events_seen}") == @model.events[events_seen..]
  expect @state.listing("report") == @model.report()
  expect @state.listing("channels")
    == List.filled_by(@model.channels.size, i => @model.channel_line(i))
  for side in Side.all {
    plain = @model.routes[Int(side)]
    compare_amps(@state.listing("amps {side}"), plain, @model.channels)
    compare_receivers(@state.listing("receivers {side}"), plain, @model.channels)
  }
}

fn compare_link(link: Link, model: Model) {
  expect link.channels == model.channels
  expect (link.protection.active is :spare) == model.is_on_spare

  for side in Side.all {
    plain = model.routes[Int(side)]
    health = link.health(side)
    expect (health.lost, health.short, health.first_cut is not none)
      == plain.trouble(model.channels)
    expect health.first_cut == plain.cuts.find(true).map(index => index + 1)

    // A reported margin is the true one, rounded down to a hundredth.
    received = optics.trace(link.route(side), link.channels).received else continue
    for i, margin in plain.margins(model.channels) {
      expect is_rounded_down(received[i].margin, margin)
    }
  }
}

fn compare_amps(lines: [Text], plain: ModelRoute, channels: [Channel]) {
  budget = plain.budget(channels)
  expect lines.size == plain.gains.size
  for i, line in lines {
    reading = if plain.cuts.get(i) == true {
      "shut-down"
    } else if plain.cuts[..i].has(true) {
      "dark"
    } else if channels.is_empty() {
      "on gain={plain.gains[i].to_fixed(2)} in=none out=none"
    } else {
      "on {figure_near(line, "gain", budget.gains[i])} {figure_near(line, "in", budget.inputs[i])}"
        + " {figure_near(line, "out", budget.outputs[i])}"
    }

    expect line == "amp={i + 1} set={plain.gains[i].to_fixed(2)} state={reading}"
  }
}

fn compare_receivers(lines: [Text], plain: ModelRoute, channels: [Channel]) {
  budget = plain.budget(channels)
  expect lines.size == channels.size
  for i, line in lines {
    reading = if plain.cuts.has(true) {
      "power=none snr=none margin=none"
    } else {
      figure_near(line, "power", budget.powers[i])
        + " snr={rounded_down(budget.snrs[i])} margin={rounded_down(budget.margins[i])}"
    }

    expect line == "channel={channels[i].name} {reading}"
  }
}

// Returns a line's `key=figure`, whose figure has to be `exact` to the nearest hundredth.
fn figure_near(line: Str, key: Str, exact: F64) -> Text {
  figure = Db.read(field(line, key)) else panic("the line has that figure")
  expect is_nearest(figure, exact)
  "{key}={figure}"
}
