// The state that all connections share. A change runs on a draft, so if it fails or panics, the
// state stays as it was and the other connections carry on.
import shared_state { SharedState }
import ./link { Link }

pub shared port Shared = SharedState<State>

pub data State { link: Link, now: MonotonicTime }

pub fn new(take link: Link) -> SharedState<State> {
  shared_state.new(State { link, now: Clock.monotonic() })
}

// Nobody can see the link between commands, so it needs no timer. Each command calls this first,
// and a wait that ran out meanwhile ends before the command takes effect.
pub fn State.catch_up(edit self, now: MonotonicTime) {
  @link.pass_time(now - @now)
  @now = now
}
