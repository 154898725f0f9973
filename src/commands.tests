// Runs random rehearsals through the commands, and expects all that the model does.
import random
import ./channel { Channel, Rate }
import ./model_rehearsal { Rehearsal }
import ./model_steps { take_random_step }
import ./protection { WaitingPeriod }
import ./route { Side }

// Returns every reply to a step, every status, every report and every event.
fn rehearse(seed: u64, waiting_period: WaitingPeriod) -> List<Text> {
  var rng = random.new(seed), transcript = List<Text>()
  var both = Rehearsal.new(waiting_period, [80, 70], [90, 60, 95])
  for _ in 0..225 {
    events_seen = both.model.events.size
    reply = both.step(model => take_random_step(edit model, edit rng))
    both.compare(events_seen)
    transcript += [reply, both.model.status()[0]] + both.model.report()
  }

  expect both.state.listing("events") == both.model.events
  transcript + both.model.events
}

test "the server agrees with the model through any rehearsal" (seed: u64) { _ = rehearse(seed, 5m) }

test "it also agrees when there's no waiting period" (seed: u64) { _ = rehearse(seed, 0s) }

test "a few rehearsals reach every refusal, alarm and switch" {
  transcript = List.filled_by(30, seed => rehearse(u64(seed), 5m).join("\n")).join("\n")
  for words in [
    "name-taken",
    "color-taken",
    "route=main margin=",
    "route=spare margin=",
    "no-such-span",
    "no-such-amp",
    "no-such-channel",
    "window-open route=main",
    "window-open route=spare",
    "route-in-use",
    "spare-has-fault",
    "no-window",
    "nothing-to-undo",
    "traffic=degraded",
    "traffic=lost",
    "returns-in=0.001",
    "route=main state=finished",
    "route=spare state=returning",
    "lost=1.000",
    "degraded=1.000",
    "worst=none",
    "worst=-",
  ] {
    expect transcript.contains(words)
  }

  for verb in ["add", "drop", "cut", "splice", "bend", "gain"] {
    expect transcript.contains("change={verb} ")
  }

  for side in Side.all {
    expect transcript.contains("switched route={side}")
    expect transcript.contains("ended route={side}")
    for alarm in ["fiber-cut", "channels-lost", "low-margin"] {
      expect transcript.contains("cleared route={side} alarm={alarm}")
    }
  }
}

// Rehearsals seldom drop a channel from a link that's this close to its limit, and then undo that.
test "the server and the model refuse to bring back the same channels" {
  var rng = random.new(1), replies = List<Text>()
  for _ in 0..1000 {
    var both = Rehearsal.new(5m, [80, 70], [90, 60])
    for color in 1..=8 {
      rate = Rate.all[rng.below(3)]
      power = channel.LaunchPower(if rate is :gigabits_100 { 12 } else { 2 + rng.below(6) })
      _ = both.step(model => model.add(Channel { name: "c{color}", color, rate, power }))
    }

    for side in Side.all {
      _ = both.step(model => model.set_bend(side, 0, F64(rng.below(10))))
    }

    _ = both.step(model => model.drop(rng.below(model.channels.size)))
    replies.push(both.step(model => model.undo()))
    expect both.state.listing("latest") == both.model.latest()
    expect both.state.inner.link.channels == both.model.channels
  }

  for words in ["ok", "route=main", "route=spare"] {
    expect replies.any(reply => reply.contains(words))
  }
}

// Rehearsals are too short to fill a report, so these begin with room for just two more names.
test "the server and the model agree on which reports are incomplete" {
  var rng = random.new(1), headings = List<Text>()
  var nearly_full = Rehearsal.new(1s, [80, 70], [90, 60])
  _ = nearly_full.step(model => model.begin(:main))
  for number in 1..=998 {
    new = Channel { name: "n{number}", color: 1, rate: :gigabits_100 }
    _ = nearly_full.step(model => model.add(new))
    _ = nearly_full.step(model => model.drop(0))
  }

  for _ in 0..100 {
    var both = copy nearly_full
    for _ in 0..rng.below(40) {
      _ = both.step(model => take_random_step(edit model, edit rng))
    }

    report = both.state.listing("report")
    expect report == both.model.report()
    if report.size == 1001 { headings.push(report[0]) }
  }

  for stage in ["open", "returning", "finished"] {
    reached = headings.filter(heading => heading.contains("state={stage}"))
    expect 0 < reached.count(heading => heading.ends_with("incomplete=yes")) < reached.size
  }
}
