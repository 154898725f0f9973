// The state that all connections share. A change runs on a draft, so if it fails or panics, the
// state stays as it was and the other connections carry on.
import shared_state { Queue, SharedState, Visitor }
import ./alarms { Event }
import ./count { Count }
import ./link { Link }
import ./protection { Protection }

const max_log_size = 1000

pub shared port Shared = SharedState<State>

// `at` is the time since the server started.
pub data LogEntry { number: Int, at: Duration, event: Event }

// Other modules can only change the link through `change_link`, so the log and the count miss
// nothing.
pub type State {
  pub readonly link: Link,
  pub readonly started: MonotonicTime,
  pub readonly uptime: Duration = 0s,
  pub readonly count: Count? = none,  // for the latest window
  log: Queue<LogEntry> = Queue(),
  last_number: Int = 0,

  // Every event that was ever put in the log, including those that it has since dropped.
  pub readonly logged: ProofOnly<List<Event>> = proof_only([]),
}
  claim @uptime >= 0s
  claim if @count is some(count) { count.is_in_step(@link) }
  claim @last_number == @logged.size

fn State.visit_tables(edit self, edit visitor: Visitor) { @log.visit(edit visitor) }

pub fn new(take link: Link) -> SharedState<State> {
  shared_state.new(State.new(link, Clock.monotonic()), State.visit_tables)
}

pub fn State.new(take link: Link, started: MonotonicTime) -> State { State { link, started } }

// Nobody can see the link between commands, so it needs no timer. Each command calls this first,
// and a wait that ran out meanwhile ends before the command takes effect.
pub fn State.catch_up(edit self, now: MonotonicTime) {
  claim @uptime == now - @started and @started == old @started
  claim @link.main == old @link.main and @link.spare == old @link.spare
  claim @link.channels == old @link.channels and identical(@link.latest, old @link.latest)

  // The wait loses exactly the time since the last call, unless the main route has a fault or a
  // window.
  spec before = old @link.protection
  spec elapsed = now - old @started - old @uptime
  spec is_held = before.main.has_fault() or before.window == :main
  claim @link.protection.wait_left
    == if is_held { before.waiting_period } else { max(before.wait_left - elapsed, 0s) }

  // Traffic returns exactly when that time covers the rest of the wait, and time alone never moves
  // it away.
  spec is_due = before.active is :spare and not is_held and elapsed >= before.wait_left
  claim @link.protection.active == if is_due { :main } else { before.active }

  // The return is all that's logged, and it has the time that it was due.
  claim @logged == if is_due { old @logged + [Event.switched(:main)] } else { old @logged }
  claim before State.record(state, _) { state.uptime == old @uptime + before.wait_left }

  // A running count gains exactly that time, or only the rest of the wait, which finishes it.
  claim if (old @link).traffic_margins() returns _ {
    if old @count is some(count_before) and count_before.stage is not :finished {
      @count is some(count)
        and count.is_after(if is_due { before.wait_left } else { elapsed }, old @link, count_before)
        and count.stage == (if is_due { :finished } else { count_before.stage })
        and count.switches == count_before.switches + (if is_due { 1 } else { 0 })
        and count.is_incomplete == count_before.is_incomplete
    }
  }

  claim if (old @count) is none or (old @count)?.stage == :finished {
    identical(@count, old @count)
  }

  uptime = now - @started

  // Stop at the end of the wait, so that the return is logged and counted when it was due.
  if @link.protection.returns_in() is some(wait) and wait <= uptime - @uptime { @pass_time(wait) }
  @pass_time(uptime - @uptime)
}

fn State.pass_time(edit self, elapsed: Duration) {
  require elapsed >= 0s

  claim if (old @link).traffic_margins() returns _ {
    if old @count is some(count_before) and count_before.stage is not :finished {
      @count is some(count) and count.is_after(elapsed, old @link, count_before)
    }
  }

  @uptime += elapsed
  if edit @count is some(count) { count.pass_time(@link, elapsed) }

  before = @link.protection
  @link.pass_time(elapsed)
  if @link.protection.active != before.active {
    count.follow(edit @count, before, @link)
    @log_change(before)
  }
}

pub fn State.change_link<R, E>(edit self, change: fn(edit Link) -> R fails E) -> R fails E {
  before = @link.protection
  outcome = change(edit @link)
  count.follow(edit @count, before, @link)
  @log_change(before)
  outcome
}

fn State.log_change(edit self, before: Protection) {
  claim @logged == old @logged + alarms.events_between(before, @link.protection)

  for event in alarms.events_between(before, @link.protection) { @record(event) }
}

fn State.record(edit self, event: Event) {
  claim @logged == old @logged + [event]
  claim store.calls.size == 1
  claim before store(_, entry) {
    entry.event == event and entry.number == (old @logged).size + 1 and entry.at == old @uptime
  }

  @last_number += 1
  @logged = proof_only(@logged + [event])
  store(edit @log, LogEntry { number: @last_number, at: @uptime, event })
}

// The proofs stop at this call, since a Queue makes no claims about what it holds.
fn store(edit log: Queue<LogEntry>, entry: LogEntry) {
  log.push_back(entry)
  if log.size() > max_log_size { _ = log.pop_front() }
}

pub fn State.log_after(self, number: Int) -> List<LogEntry> {
  var entries = List<LogEntry>()
  @log.each(entry => if entry.number > number { entries.push(entry) })
  entries
}
