// Carries out a request, and words its reply.
import ./admission { Refusal, Shortfall }
import ./alarms { events_between, events_of_cut }
import ./count
import ./link { NothingToUndo }
import ./protection { BeginRefusal }
import ./protocol { Request, Verb }
import ./reports
import ./state { State }

// Returns the reply, without its last newline.
pub fn run(edit state: State, request: Request) -> Text {
  // No command counts as waiting. One that leaves a fault or a window on the main route starts the
  // wait again.
  spec before = old state.link.protection
  claim state.uptime == old state.uptime and state.started == old state.started
  claim state.link.protection.waiting_period == before.waiting_period
  claim state.link.protection.wait_left
    == if state.link.protection.main.has_fault() or state.link.protection.window == :main {
      before.waiting_period
    } else {
      before.wait_left
    }

  // So however the main route is repaired, that doesn't itself bring the traffic back.
  claim if before.active is :spare and before.waiting_period > 0s {
    state.link.protection.active is :spare
  }

  // The log gets all that the command caused, and nothing else.
  claim state.logged == old state.logged + events_between(before, state.link.protection)
  claim if request is :work(side, :cut(span))
      and 1 <= span <= (old state.link).route(side).spans.size {
    result == "ok"
      and state.logged
        == old state.logged + events_of_cut(before, (old state.link).channels.size, side, span)
  }

  // The count takes in the command, which adds no time to it.
  claim count.follows_change(state.count, old state.count, before, state.link)

  // Only an accepted command affects what there is to undo, and `undo` puts back exactly that.
  claim match request {
    :add(_) | :drop(_) | :work(_, _) if result == "ok" => state.link.undoes_to(old state.link)
    :undo if result.starts_with("ok") =>
      (old state.link).undoes_to(state.link) and state.link.latest is none
    :begin(_) | :end if result == "ok" => state.link.latest is none
    else => identical(state.link, old state.link)
  }

  // The latest change is the command as it was accepted, even one that changed nothing.
  claim if result == "ok" {
    match (request, state.link.latest?.change) {
      (:add(channel), change) => change == :add(channel)
      (:drop(name), change) => change is some(:drop(channel)) and channel.name == name
      (:work(side, work), change) => change == :work(side, work)
      else => true
    }
  }

  // `latest` names it, and so does the `undo` that takes it back.
  claim if request is :latest or (request is :undo and result.starts_with("ok")) {
    result == listing(reports.latest(old state.link))
  }

  match request {
    :add(channel) => {
      state.change_link(link => link.add(channel)) catch refusal {
        return "err {describe_refusal(refusal)}"
      }

      "ok"
    }
    :drop(name) => {
      state.change_link(link => link.drop(name)) catch _ { return "err no-such-channel" }
      "ok"
    }
    :work(side, work) => {
      state.change_link(link => link.work_on(side, work)) catch part {
        return "err no-such-{part.name}"
      }

      "ok"
    }
    :undo => {
      reply = listing(reports.latest(state.link))
      state.change_link(link => link.undo()) catch e {
        return match e {
          NothingToUndo(_) => "err nothing-to-undo"
          Refusal(refusal) => "err {describe_refusal(refusal)}"
        }
      }

      reply
    }
    :latest => listing(reports.latest(state.link))
    :begin(side) => {
      state.change_link(link => link.begin(side)) catch refusal {
        return "err {describe_begin_refusal(refusal)}"
      }

      "ok"
    }
    :end => {
      state.change_link(link => link.end()) catch _ { return "err no-window" }
      "ok"
    }
    :status => listing(reports.status(state.link))
    :alarms => listing(reports.alarms(state.link))
    :events(after) => listing(state.log_after(after).map(reports.log_line))
    :report => listing(state.count.map(reports.report) else [])
    :channels => listing(reports.channels(state.link))
    :spans(side) => listing(reports.spans(state.link.route(side)))
    :amps(side) => listing(reports.amps(state.link, side))
    :receivers(side) => listing(reports.receivers(state.link, side))
    :help => listing(Verb.all.map(verb => "{verb.usage}"))
  }
}

fn describe_refusal(refusal: Refusal) -> Text {
  match refusal {
    :name_taken => "name-taken"
    :color_taken(holder) => "color-taken channel={holder}"
    :too_little_margin(Shortfall { channel, side, margin, required }) =>
      "too-little-margin channel={channel} route={side} margin={margin} required={required}"
  }
}

fn describe_begin_refusal(refusal: BeginRefusal) -> Text {
  match refusal {
    :window_open(side) => "window-open route={side}"
    :route_in_use => "route-in-use"
    :spare_has_fault => "spare-has-fault"
  }
}

fn listing(lines: [Text]) -> Text {
  var reply = "ok {lines.size}"
  for line in lines { reply.add("\n{line}") }
  reply
}
