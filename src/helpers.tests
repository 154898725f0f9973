// What the test files share: ways to read a reply, and a state that takes commands with no server.
import ./commands
import ./link { Link }
import ./protection { WaitingPeriod }
import ./protocol
import ./replies
import ./route { Km, Route }
import ./state { State }

pub const cards = "add cards 24 400g"
pub const backup = "add backup 1 100g"

// What follows `key=` in a line.
pub fn field(line: Str, key: Str) -> Text {
  line.words().filter_map(word => word.strip_prefix("{key}=")).join("")
}

// The events in a reply to `events`, without their numbers and times.
pub fn events_in(reply: [Text]) -> List<Text> {
  reply[1..].map(line => "{line.cut_text("event=").1 else panic("it has one")}")
}

// Commands take no time here, so the times are exact. This wraps State because test files can only
// share methods of a type of their own.
pub data TestState { inner: State }

pub fn new_state(
  waiting_period: WaitingPeriod = 10s,
  main: [Km] = [80, 70, 85, 75],
  spare: [Km] = [90, 85, 95, 80, 90],
) -> TestState {
  link = Link.new(Route.new(main), Route.new(spare), waiting_period)
  TestState { inner: State.new(link, MonotonicTime.distant_past()) }
}

pub fn TestState.wait_until(edit self, uptime: Duration) {
  @inner.catch_up(@inner.started + uptime)
}

pub fn TestState.wait(edit self, time: Duration) { @wait_until(@inner.uptime + time) }

pub fn TestState.ask(edit self, command: Str) -> List<Text> {
  outcome = commands.run(edit @inner, protocol.parse(command))
  replies.reply(@inner, outcome).split('\n').map(line => "{line}")
}

// The lines of a listing, after the one that counts them.
pub fn TestState.listing(edit self, command: Str) -> List<Text> {
  lines = @ask(command)
  expect lines[0] == "ok {lines.size - 1}"
  lines[1..]
}

pub fn TestState.order(edit self, changes: [Str]) {
  for change in changes { expect @ask(change) == ["ok"] }
}

// `latest` and then `undo` both have to name the change.
pub fn TestState.undo(edit self, change: Str) {
  for command in ["latest", "undo"] { expect @ask(command) == ["ok 1", "change={change}"] }
}

// The first line of `status`, which says where the traffic is, how it's doing and when it returns.
pub fn TestState.traffic_status(edit self) -> Text { @ask("status")[1] }
