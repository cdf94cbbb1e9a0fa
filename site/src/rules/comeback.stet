// When each machine came back, which is when it was first counted as up after it last went dark.
import ./outage { State, Time }

// A machine is `untimed` if it has never gone dark, or an earlier version didn't keep its time.
pub type Comeback = awaited | at(Time) | untimed

pub fn Comeback.time(self) -> Time? {
  if self is :at(time) { time } else { none }
}

pub fn Comeback.after(self, state: State, now: Time) -> Comeback {
  match state {
    :off | :failed => :awaited
    :on if self == :awaited => :at(now)
    else => self
  }
}
