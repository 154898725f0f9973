// Runs commands on the default routes. They take no time here, so the times are exact.
import ./commands
import ./link { Link }
import ./protection { WaitingPeriod }
import ./protocol
import ./route { Route }
import ./state { State }

pub const cards = "add cards 24 400g"
pub const backup = "add backup 1 100g"

// Test files can only share methods of a type of their own.
pub type TestState { state: State }

pub fn new_state(waiting_period: WaitingPeriod = 10s) -> TestState {
  link = Link.new(Route.new([80, 70, 85, 75]), Route.new([90, 85, 95, 80, 90]), waiting_period)
  TestState { state: State.new(link, MonotonicTime.distant_past()) }
}

pub fn TestState.wait(edit self, time: Duration) {
  @state.catch_up(@state.started + @state.uptime + time)
}

pub fn TestState.ask(edit self, command: Str) -> List<Text> {
  commands.run(edit @state, protocol.parse(command)).lines().map(line => "{line}")
}

pub fn TestState.order(edit self, changes: [Str]) {
  for change in changes { expect @ask(change) == ["ok"] }
}

// `latest` and then `undo` both have to name the change.
pub fn TestState.undo(edit self, change: Str) {
  for command in ["latest", "undo"] { expect @ask(command) == ["ok 1", "change={change}"] }
}

pub fn TestState.shows(edit self) -> Text { @ask("status")[1] }

pub fn TestState.events(edit self) -> List<Text> {
  @ask("events")[1..].map(line => "{line.cut_text("event=").1 else panic("it has one")}")
}
