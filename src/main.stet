// A TCP server that plays two optical routes between data centers. README.md has the protocol.
import cli
import net
import tasks
import server/listener
import ./commands
import ./link { Link }
import ./protection { WaitingPeriod }
import ./route { Route }
import ./state { Shared }
import ./talk

// The link only changes by a command or by the clock, and only when a request is answered.
claim never uses state.State.change_link except [commands.run, state.State.catch_up]
claim never uses commands.run except [talk.answer]
claim never uses state.State.catch_up except [talk.answer]
claim never uses talk.answer except [talk.handle_connection]

// The log is only handed the events that `record` has numbered.
claim never uses state.store except [state.State.record]

// Plays a main and a spare optical route, for rehearsing maintenance.
data Options is cli.Cli {
  listen: net.Address,             // where clients connect
  main: Text = "80,70,85,75",      // the length of each span of the main route, in km
  spare: Text = "90,85,95,80,90",  // the same for the spare route
  // how long the main route must be free of faults before traffic returns
  wait: WaitingPeriod = 5m,
}

fn read_route(lengths: Str) -> Route {
  Route.parse(lengths) else fail cli.invalid(
    "fiberlink",
    "a route is 1 to {route.max_spans} spans of 1 to {route.max_span_km} km, as in 80,70,85",
  )
}

// The exit code is 2 for a bad option, and 1 for any other failure.
fn main() {
  options = cli.read<Options>("fiberlink")
  address = options.listen
  start = Link.new(read_route(options.main), read_route(options.spare), options.wait)
  with Shared = state.new(start) {
    has_listened = listener.serve(
      address.host,
      address.port,
      talk.options,
      port => Console.line("listening on {address.line_with_port(port)}"),
      connection => talk.handle_connection(edit connection),
      talk.send_goodbye,
    )
    if not has_listened { tasks.quit(1) }
  }
}
