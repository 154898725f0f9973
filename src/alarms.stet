// A route has one alarm at most, for the root of its trouble. A cut doesn't raise more for the
// amplifiers and channels that it darkens, or for a second cut that no light reaches.
import ./health { Health }
import ./protection { Protection }
import ./route { Side }

pub type Alarm = fiber_cut(span: Int) | channels_lost | low_margin

pub type Event =
  | raised(Side, Alarm)
  | cleared(Side, Alarm)
  | switched(to: Side)
  | began(Side)
  | ended(Side)

pub fn root_alarm(health: Health) -> Alarm? {
  claim (result is not none) == health.has_fault()
  claim if health.first_cut is some(span) {
    result == :fiber_cut(span)
  } else {
    result is not some(:fiber_cut(_))
  }

  // One lost channel is enough, however the others are doing.
  claim (result == :channels_lost) == (health.first_cut is none and health.lost > 0)

  if health.first_cut is some(span) { return :fiber_cut(span) }
  if health.lost > 0 { return :channels_lost }
  if health.short > 0 { return :low_margin }
  none
}

// What a change has caused, with the alarms and windows before the switch that they explain.
pub fn events_between(before: Protection, after: Protection) -> List<Event> {
  claim every event: Event {
    result.count(each => each == event) == if has_happened(event, before, after) { 1 } else { 0 }
  }

  var events =
    alarm_events(:main, before.main, after.main) + alarm_events(:spare, before.spare, after.spare)
  if after.window != before.window {
    if before.window is some(side) { events.push(:ended(side)) }
    if after.window is some(side) { events.push(:began(side)) }
  }

  if after.active != before.active { events.push(:switched(after.active)) }
  events
}

spec fn has_happened(event: Event, before: Protection, after: Protection) -> Bool {
  match event {
    :raised(side, alarm) => alarm_on(side, before) != alarm and alarm_on(side, after) == alarm
    :cleared(side, alarm) => alarm_on(side, before) == alarm and alarm_on(side, after) != alarm
    :switched(side) => before.active != side and after.active == side
    :began(side) => before.window != side and after.window == side
    :ended(side) => before.window == side and after.window != side
  }
}

spec fn alarm_on(side: Side, protection: Protection) -> Alarm? {
  root_alarm(if side is :main { protection.main } else { protection.spare })
}

// What a cut has to cause, whatever was wrong before. At or beyond an earlier cut, that's nothing.
// Otherwise its one alarm replaces any that the route had. With no window open, it moves the main
// route's traffic if the spare is whole and either can carry at least one channel or has none.
pub spec fn events_of_cut(
  before: Protection,
  channel_count: Int,
  side: Side,
  span: Int,
) -> [Event] {
  standing = alarm_on(side, before)
  if standing is some(:fiber_cut(earlier)) and earlier <= span { return [] }

  cleared: [Event] = if standing is some(alarm) { [:cleared(side, alarm)] } else { [] }
  spare_protects =
    before.spare.first_cut is none and (before.spare.lost < channel_count or channel_count == 0)
  moves_traffic =
    side is :main and before.active is :main and before.window is none and spare_protects
  switched: [Event] = if moves_traffic { [:switched(:spare)] } else { [] }
  cleared + [Event.raised(side, :fiber_cut(span))] + switched
}

fn alarm_events(side: Side, before: Health, after: Health) -> List<Event> {
  old_alarm = root_alarm(before)
  new_alarm = root_alarm(after)
  var events = List<Event>()
  if new_alarm == old_alarm { return events }
  if old_alarm is some(alarm) { events.push(:cleared(side, alarm)) }
  if new_alarm is some(alarm) { events.push(:raised(side, alarm)) }
  events
}
