// How a shutdown stands against the scheduled cut. Nothing here changes a plan.
import ./outage { Time }
import ./timetable { Step }

pub type Margin = to_spare(minutes: Int) | late(minutes: Int) | passed

// For a shutdown whose last machine will be off when it `ends`.
pub fn margin(cut: Time, ends: Time, now: Time) -> Margin {
  // Minutes to spare are rounded down, and minutes late up. Off exactly at the cut is in time.
  claim match result {
    :passed => cut <= now
    :to_spare(minutes) => now < cut and ends + 60 * minutes <= cut < ends + 60 * (minutes + 1)
    :late(minutes) => now < cut and cut + 60 * (minutes - 1) < ends <= cut + 60 * minutes
  }

  // The technician is never told that there's time while a machine would lose its mains.
  claim (result is :to_spare(_)) == (now < cut and ends <= cut)

  if cut <= now { return :passed }
  if ends <= cut { :to_spare((cut - ends) / 60) } else { :late((ends - cut).ceil_div(60)) }
}

// When to begin for the last machine to be off just at the cut, unless that has passed.
pub fn beginning(cut: Time, shutdown_minutes: Int, now: Time) -> Time? {
  claim (result is none) == (now + 60 * shutdown_minutes > cut)
  claim if result is some(begins) { begins + 60 * shutdown_minutes == cut }

  begins = cut - 60 * shutdown_minutes
  if now <= begins { begins } else { none }
}

// The positions of the machines that would still be running at the cut.
pub fn caught_by(cut: Time, steps: [Step]) -> List<Size> {
  steps.filter(it => it.ends > cut).map(it => it.at)
}

expect margin(600, 600, 0) == :to_spare(0) and margin(600, 541, 0) == :to_spare(0)
expect margin(600, 601, 0) == :late(1) and margin(600, 660, 599) == :late(1)
expect margin(600, 0, 600) == :passed
