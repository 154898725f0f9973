const sound = Health {}
const cut = Health { first_cut: 1, lost: 2, short: 2 }
const degraded = Health { short: 1 }

// Traffic is on the spare, and the main route has just been spliced.
fn just_repaired(waiting_period: WaitingPeriod = 5m) -> Protection {
  var protection = Protection.new(waiting_period)
  protection.observe(cut, sound)
  protection.observe(sound, sound)
  protection
}

test "traffic returns at the very end of the wait" {
  var protection = just_repaired()
  protection.pass_time(5m - 1us)
  expect protection.active is :spare and protection.returns_in() == 1us
  protection.pass_time(1us)
  expect protection.active is :main and protection.returns_in() is none
}

test "even an instant's fault starts the wait again" {
  var protection = just_repaired()
  protection.pass_time(4m)
  protection.observe(each(cut, degraded), sound)
  protection.pass_time(each(0s, 1h))
  expect protection.returns_in() is none
  protection.observe(sound, sound)
  expect protection.returns_in() == 5m
}

test "a fault on the spare neither shortens the wait nor restarts it" {
  var protection = just_repaired()
  protection.pass_time(4m)
  protection.observe(sound, cut)
  expect protection.active is :spare and protection.returns_in() == 1m
}

test "with both routes cut, traffic takes whichever is spliced first" {
  var protection = Protection.new(5m)
  protection.observe(sound, cut)
  protection.observe(cut, cut)
  expect protection.active is :main

  if each(true, false) {
    protection.observe(sound, cut)
    expect protection.active is :main
  } else {
    protection.observe(cut, sound)
    expect protection.active is :spare
  }
}

expect just_repaired(0s).active is :main

test "a window on the main route starts the wait afresh, however short or long it is" {
  var protection = each(Protection.new(5m), just_repaired())
  protection.pass_time(5m - 1us)
  protection.begin(:main)
  protection.pass_time(each(0s, 1h))
  expect protection.active is :spare and protection.returns_in() is none
  protection.end()
  expect protection.active is :spare and protection.returns_in() == 5m
}

test "traffic stays on a cut route until the other one's window ends" {
  (side, main, spare) = each((Side.main, sound, cut), (Side.spare, cut, sound))
  var protection = Protection.new(0s)
  protection.begin(side)
  protection.observe(main, spare)
  protection.pass_time(1h)
  expect protection.active != side
  protection.end()
  expect protection.active == side
}

test "begin won't move traffic to a spare with a fault, even if the main route has one too" {
  var protection = Protection.new(5m)
  protection.observe(each(sound, degraded), each(degraded, cut))
  expect protection.begin(:main) fails :spare_has_fault
}
