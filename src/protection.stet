// The switch at the receivers, which chooses the route that carries the traffic.
import ./health { Health }
import ./route { Side }

pub type WaitingPeriod = Duration where it >= 0s

pub type BeginRefusal = window_open(on: Side) | route_in_use | spare_has_fault

pub data NoWindow {}

pub type Protection {
  pub readonly waiting_period: WaitingPeriod,
  pub readonly main: Health = Health {},
  pub readonly spare: Health = Health {},
  pub readonly active: Side = :main,
  pub readonly wait_left: Duration = 0s,  // the fault-free time that the main route still owes
  pub readonly window: Side? = none,      // the route that's out of service for maintenance
}
  claim 0s <= @wait_left <= @waiting_period

  // A route with an open window never carries traffic.
  claim @window != @active

  // Any fault or window on the main route starts the whole wait again.
  claim if @main.has_fault() or @window == :main { @wait_left == @waiting_period }

  // With no window open, traffic is never left on the main route when the spare is better, or on
  // the spare once the wait is over.
  claim if @window is none and @active is :main { not @spare.is_better_than(@main) }
  claim if @window is none and @active is :spare { @main.has_fault() or @wait_left > 0s }

  // It only leaves for a window or a better route, and only returns when the wait is over.
  claim every method except [begin] {
    if old @active is :main and @active is :spare { @spare.is_better_than(@main) }
  }
  claim every method {
    if old @active is :spare and @active is :main { not @main.has_fault() and @wait_left == 0s }
  }

pub fn Protection.new(waiting_period: WaitingPeriod) -> Protection { Protection { waiting_period } }

// Takes in the routes' health after a change.
pub fn Protection.observe(edit self, main: Health, spare: Health) {
  claim @main == main and @spare == spare and @waiting_period == old @waiting_period

  // Only time shortens the wait, and only a fault on the main route lengthens it.
  claim @wait_left == if main.has_fault() { @waiting_period } else { old @wait_left }

  @main = main
  @spare = spare
  if main.has_fault() { @wait_left = @waiting_period }
  @active = choose(@active, main, spare, @wait_left, @window)
}

pub fn Protection.begin(edit self, side: Side) fails BeginRefusal {
  if @window is some(open) { fail BeginRefusal.window_open(open) }
  if side is :spare and @active is :spare { fail BeginRefusal.route_in_use }
  if side is :main and @active is :main and @spare.has_fault() { fail BeginRefusal.spare_has_fault }

  @window = side
  if side is :main { @wait_left = @waiting_period }
  @active = choose(@active, @main, @spare, @wait_left, @window)
}

pub fn Protection.end(edit self) fails NoWindow {
  if @window is none { fail NoWindow {} }

  @window = none
  @active = choose(@active, @main, @spare, @wait_left, @window)
}

pub fn Protection.pass_time(edit self, elapsed: Duration) {
  require elapsed >= 0s

  claim @main == old @main and @spare == old @spare and @waiting_period == old @waiting_period
  claim @wait_left
    == if @main.has_fault() or @window == :main {
      @waiting_period
    } else {
      max(old @wait_left - elapsed, 0s)
    }

  if @main.has_fault() or @window == :main { return }
  @wait_left -= min(elapsed, @wait_left)
  @active = choose(@active, @main, @spare, @wait_left, @window)
}

// How soon traffic will return if nothing else happens, or none if it isn't waiting to.
pub fn Protection.returns_in(self) -> Duration? {
  claim (result is not none) == (@active is :spare and not @main.has_fault() and @window is none)
  claim if result is some(wait) { wait == @wait_left and wait > 0s }

  if @active is :spare and not @main.has_fault() and @window is none { @wait_left } else { none }
}

// A fault on the spare doesn't cut the wait short, since SPEC.md asks for the full period.
fn choose(active: Side, main: Health, spare: Health, wait_left: Duration, window: Side?) -> Side {
  match (window, active) {
    (some(:main), _) => :spare
    (some(:spare), _) => :main
    (none, :main) => if spare.is_better_than(main) { :spare } else { :main }
    (none, :spare) => if not main.has_fault() and wait_left == 0s { :main } else { :spare }
  }
}
