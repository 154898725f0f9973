// The state that all connections share. A change runs on a draft, so if it fails or panics, the
// state stays as it was and the other connections carry on.
import shared_state { Queue, SharedState, Visitor }
import ./alarms { Event }
import ./link { Link }

const max_log_size = 1000

pub shared port Shared = SharedState<State>

// `at` is the time since the server started.
pub data LogEntry { number: Int, at: Duration, event: Event }

// Other modules can only change the link through `change_link`, so no event misses the log.
pub type State {
  pub readonly link: Link,
  started: MonotonicTime,
  uptime: Duration = 0s,
  log: Queue<LogEntry> = Queue(),
  last_number: Int = 0,
}

fn State.visit_tables(edit self, edit visitor: Visitor) { @log.visit(edit visitor) }

pub fn new(take link: Link) -> SharedState<State> {
  shared_state.new(State.new(link, Clock.monotonic()), State.visit_tables)
}

pub fn State.new(take link: Link, started: MonotonicTime) -> State { State { link, started } }

// Nobody can see the link between commands, so it needs no timer. Each command calls this first,
// and a wait that ran out meanwhile ends before the command takes effect.
pub fn State.catch_up(edit self, now: MonotonicTime) {
  uptime = now - @started

  // Stop at the end of the wait, so that the return is logged with the time that it was due.
  if @link.protection.returns_in() is some(wait) and wait <= uptime - @uptime { @pass_time(wait) }
  @pass_time(uptime - @uptime)
}

fn State.pass_time(edit self, elapsed: Duration) {
  @uptime += elapsed
  @change_link(link => link.pass_time(elapsed))
}

pub fn State.change_link<E>(edit self, change: fn(edit Link) fails E) fails E {
  before = @link.protection
  change(edit @link)
  for event in alarms.events_between(before, @link.protection) {
    @last_number += 1
    @log.push_back(LogEntry { number: @last_number, at: @uptime, event })
    if @log.size() > max_log_size { _ = @log.pop_front() }
  }
}

pub fn State.log_after(self, number: Int) -> List<LogEntry> {
  var entries = List<LogEntry>()
  @log.each(entry => if entry.number > number { entries.push(entry) })
  entries
}
