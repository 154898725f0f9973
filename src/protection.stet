// The switch at the receivers, which chooses the route that carries the traffic.
import ./health { Health }
import ./route { Side }

pub type WaitingPeriod = Duration where it >= 0s

pub type Protection {
  pub readonly waiting_period: WaitingPeriod,
  pub readonly main: Health = Health {},
  pub readonly spare: Health = Health {},
  pub readonly active: Side = :main,
  pub readonly wait_left: Duration = 0s,  // the fault-free time that the main route still owes
}
  claim 0s <= @wait_left <= @waiting_period

  // Any fault on the main route starts the whole wait again.
  claim if @main.has_fault() { @wait_left == @waiting_period }

  // Traffic is never left on the main route when the spare is better, or on the spare once the
  // wait is over.
  claim if @active is :main { not @spare.is_better_than(@main) }
  claim if @active is :spare { @main.has_fault() or @wait_left > 0s }

  // It only leaves for a better route, and only returns when the wait is over.
  claim every method {
    if old @active is :main and @active is :spare { @spare.is_better_than(@main) }
  }
  claim every method {
    if old @active is :spare and @active is :main { not @main.has_fault() and @wait_left == 0s }
  }

pub fn Protection.new(waiting_period: WaitingPeriod) -> Protection { Protection { waiting_period } }

// Takes in the routes' health after a change.
pub fn Protection.observe(edit self, main: Health, spare: Health) {
  claim @main == main and @spare == spare and @waiting_period == old @waiting_period

  // Only time shortens the wait, and only a fault on the main route lengthens it.
  claim @wait_left == if main.has_fault() { @waiting_period } else { old @wait_left }

  @main = main
  @spare = spare
  if main.has_fault() { @wait_left = @waiting_period }
  @active = choose(@active, main, spare, @wait_left)
}

pub fn Protection.pass_time(edit self, elapsed: Duration) {
  require elapsed >= 0s

  claim @main == old @main and @spare == old @spare and @waiting_period == old @waiting_period
  claim @wait_left
    == if @main.has_fault() { @waiting_period } else { max(old @wait_left - elapsed, 0s) }

  if @main.has_fault() { return }
  @wait_left -= min(elapsed, @wait_left)
  @active = choose(@active, @main, @spare, @wait_left)
}

// How soon traffic will return if nothing else happens, or none if it isn't waiting to.
pub fn Protection.returns_in(self) -> Duration? {
  claim (result is not none) == (@active is :spare and not @main.has_fault())
  claim if result is some(wait) { wait == @wait_left and wait > 0s }

  if @active is :spare and not @main.has_fault() { @wait_left } else { none }
}

// A fault on the spare doesn't cut the wait short, since SPEC.md asks for the full period.
fn choose(active: Side, main: Health, spare: Health, wait_left: Duration) -> Side {
  match active {
    :main => if spare.is_better_than(main) { :spare } else { :main }
    :spare => if not main.has_fault() and wait_left == 0s { :main } else { :spare }
  }
}
