// Handles one connection: it reads each line, parses it, and sends the reply.
import net
import shared_state
import tasks
import server/listener
import ./commands
import ./protocol { Request }
import ./replies
import ./state { Shared, State }

const max_line_size = 256

pub const options: listener.Options = listener.Options {
  idle_timeout: 1h,  // People type these commands, and sit out the waiting period between them.
  read_timeout: 60s,
  shutdown_timeout: 4s,
  files_per_connection: 0,
  memory_per_connection: 256 << 10,  // for the longest reply, a full event log or report
  limits: tasks.Limits { cpu: :per_slice(10s), memory: 2 << 20 },
}

pub fn handle_connection(edit connection: listener.Connection) {
  // Only a line that was read up to its newline is carried out.
  claim before answer(_, request) {
    last listener.Connection.read_line returned line and last protocol.parse(line) returned request
  }

  loop {
    connection.mark_idle()  // A shutdown doesn't wait for a connection that is between requests.
    line = connection.read_line(max_line_size) catch reason {
      if reason is :closed | :idle | :draining | :full { refuse_unfinished_line(edit connection) }
      fail reason
    }

    if line.trim().is_empty() { continue }

    request = protocol.parse(line) catch e {
      match e {
        // This closes the connection, since the client may be speaking some other protocol.
        :not_a_command => return connection.send("err unknown-command\n")
        :bad_arguments(verb) => connection.send("err usage {verb.usage}\n")
      }

      continue
    }

    reply = shared_state.change(Shared, (state, _) => answer(edit state, request))
    connection.send("{reply}\n")
  }
}

// No more input will be read. What's left of a line isn't carried out, since it may be cut short.
fn refuse_unfinished_line(edit connection: listener.Connection) {
  line = connection.buffered()
  if line.has('\n') { return }  // A shutdown can leave whole lines unread.

  // `read_line` allows a byte too many, in case it's the CR of a CR LF.
  if (line.strip_suffix("\r") else line).size > max_line_size { fail listener.EndReason.too_long }
  if line.trim().is_empty() { return }

  connection.send("err incomplete-line\n")
  connection.mark_idle()  // Otherwise the listener would reset the connection.
  connection.flush()
}

// Brings the link up to the present, carries out the request, and returns the reply.
pub fn answer(edit state: State, request: Request) -> Text {
  claim before State.catch_up(_, now) { last Clock.monotonic returned now }
  claim before commands.run(_, _) { State.catch_up returned _ }

  // It's the state that caught up that gets the request, once, and every reply comes from that.
  claim before commands.run(current, _) {
    last Clock.monotonic returned now and current.uptime == now - current.started
  }

  claim commands.run.calls.size == 1
  claim before replies.reply(shown, outcome) {
    any commands.run(left, asked) returned found {
      asked == request and found == outcome and identical(left, shown)
    }
  }

  claim replies.reply returned result

  state.catch_up(Clock.monotonic())
  outcome = commands.run(edit state, request)
  replies.reply(state, outcome)
}

// The listener calls this whenever a connection ends, unless handle_connection returned normally.
pub fn send_goodbye(socket: net.Conn, reason: listener.EndReason) {
  match reason {
    :full => _ = Net.write(socket, "err server-full\n")
    :too_long => _ = Net.write(socket, "err line-too-long\n")
    :draining | :idle | :stopped(_) | :closed | :aborted => {}
  }
}
