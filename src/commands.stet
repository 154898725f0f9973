// Carries out a request, and words its reply.
import ./admission { Refusal }
import ./alarms { events_between, events_of_cut }
import ./count
import ./link { NothingToUndo }
import ./protocol { Request, Verb }
import ./replies
import ./state { State }

// Returns the reply, without its last newline.
pub fn run(edit state: State, request: Request) -> Text {
  // No command counts as waiting. One that leaves a fault or a window on the main route starts the
  // wait again.
  spec before = old state.link.protection
  claim state.uptime == old state.uptime and state.started == old state.started
  claim state.link.protection.waiting_period == before.waiting_period
  claim state.link.protection.wait_left
    == if state.link.protection.main.has_fault() or state.link.protection.window == :main {
      before.waiting_period
    } else {
      before.wait_left
    }

  // So however the main route is repaired, that doesn't itself bring the traffic back.
  claim if before.active is :spare and before.waiting_period > 0s {
    state.link.protection.active is :spare
  }

  // The log gets all that the command caused, and nothing else.
  claim state.logged == old state.logged + events_between(before, state.link.protection)
  claim if request is :work(side, :cut(span))
      and 1 <= span <= (old state.link).route(side).spans.size {
    result == "ok"
      and state.logged
        == old state.logged + events_of_cut(before, (old state.link).channels.size, side, span)
  }

  // The count takes in the command, which adds no time to it.
  claim count.follows_change(state.count, old state.count, before, state.link)

  // Only an accepted command affects what there is to undo, and `undo` puts back exactly that.
  claim match request {
    :add(_) | :drop(_) | :work(_, _) if result == "ok" => state.link.undoes_to(old state.link)
    :undo if result.starts_with("ok") =>
      (old state.link).undoes_to(state.link) and state.link.latest is none
    :begin(_) | :end if result == "ok" => state.link.latest is none
    else => identical(state.link, old state.link)
  }

  // The latest change is the command as it was accepted, even one that changed nothing.
  claim if result == "ok" {
    match (request, state.link.latest?.change) {
      (:add(channel), change) => change == :add(channel)
      (:drop(name), change) => change is some(:drop(channel)) and channel.name == name
      (:work(side, work), change) => change == :work(side, work)
      else => true
    }
  }

  // `latest` names it, and so does the `undo` that takes it back.
  claim if request is :latest or (request is :undo and result.starts_with("ok")) {
    result == replies.listing(replies.latest(old state.link))
  }

  match request {
    :add(channel) => {
      state.change_link(link => link.add(channel)) catch refusal {
        return "err {replies.describe_refusal(refusal)}"
      }

      "ok"
    }
    :drop(name) => {
      state.change_link(link => link.drop(name)) catch _ { return "err no-such-channel" }
      "ok"
    }
    :work(side, work) => {
      state.change_link(link => link.work_on(side, work)) catch part {
        return "err no-such-{part.name}"
      }

      "ok"
    }
    :undo => {
      reply = replies.listing(replies.latest(state.link))
      state.change_link(link => link.undo()) catch e {
        return match e {
          NothingToUndo(_) => "err nothing-to-undo"
          Refusal(refusal) => "err {replies.describe_refusal(refusal)}"
        }
      }

      reply
    }
    :latest => replies.listing(replies.latest(state.link))
    :begin(side) => {
      state.change_link(link => link.begin(side)) catch refusal {
        return "err {replies.describe_begin_refusal(refusal)}"
      }

      "ok"
    }
    :end => {
      state.change_link(link => link.end()) catch _ { return "err no-window" }
      "ok"
    }
    :status => replies.listing(replies.status(state.link))
    :alarms => replies.listing(replies.alarms(state.link))
    :events(after) => replies.listing(state.log_after(after).map(replies.log_line))
    :report => replies.listing(state.count.map(replies.report) else [])
    :channels => replies.listing(replies.channels(state.link))
    :spans(side) => replies.listing(replies.spans(state.link.route(side)))
    :amps(side) => replies.listing(replies.amps(state.link, side))
    :receivers(side) => replies.listing(replies.receivers(state.link, side))
    :help => replies.listing(Verb.all.map(verb => "{verb.usage}"))
  }
}
