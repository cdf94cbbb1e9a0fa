// When each machine came back, which is when it was first counted as up after it last went dark.
import ./outage { Time, Unit }

// A machine is `untimed` if it has never gone dark, or an earlier version didn't keep its time.
pub type Comeback = awaited | at(Time) | untimed

pub fn Comeback.time(self) -> Time? {
  if self is :at(time) { time } else { none }
}

pub fn Comeback.after(self, unit: Unit, now: Time) -> Comeback {
  if not unit.is_running() { return :awaited }
  if self == :awaited and unit.is_up() { :at(now) } else { self }
}
