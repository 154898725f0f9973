// Carries out a request, and words its reply.
import ./admission { Refusal, Shortfall }
import ./protocol { Request, Verb }
import ./reports
import ./state { State }

// Returns the reply, without its last newline.
pub fn run(edit state: State, request: Request) -> Text {
  match request {
    :add(channel) => {
      state.change_link(link => link.add(channel)) catch refusal {
        return "err {describe_refusal(refusal)}"
      }

      "ok"
    }
    :drop(name) => {
      state.change_link(link => link.drop(name)) catch _ { return "err no-such-channel" }
      "ok"
    }
    :work(side, work) => {
      state.change_link(link => link.work_on(side, work)) catch part {
        return "err no-such-{part.name}"
      }

      "ok"
    }
    :status => listing(reports.status(state.link))
    :alarms => listing(reports.alarms(state.link))
    :events(after) => listing(state.log_after(after).map(reports.log_line))
    :channels => listing(reports.channels(state.link))
    :spans(side) => listing(reports.spans(state.link.route(side)))
    :amps(side) => listing(reports.amps(state.link, side))
    :receivers(side) => listing(reports.receivers(state.link, side))
    :help => listing(Verb.all.map(verb => "{verb.usage}"))
  }
}

fn describe_refusal(refusal: Refusal) -> Text {
  match refusal {
    :name_taken => "name-taken"
    :color_taken(holder) => "color-taken channel={holder}"
    :too_little_margin(Shortfall { channel, side, margin, required }) =>
      "too-little-margin channel={channel} route={side} margin={margin} required={required}"
  }
}

fn listing(lines: [Text]) -> Text {
  var reply = "ok {lines.size}"
  for line in lines { reply.add("\n{line}") }
  reply
}
