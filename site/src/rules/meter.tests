// A plain meter to compare the estimates with. It goes by the log of what the technician reported,
// and shares no code with charge.stet.
import ./generated { Story }
import ./outage { Time }
import ./plant { Battery, Machine }
import ./run { Event }

// The energy in each battery at the end of a story, which has to be in a shutdown.
pub fn metered(story: Story) -> List<Int> {
  story.run.outage.batteries.map(battery => meter(battery, story))
}

fn meter(battery: Battery, story: Story) -> Int {
  machines = story.run.outage.plant().machines
  full = battery.rated_watts * battery.rated_minutes * 60 * battery.health / 100
  var energy = full, cut_at: Time? = none, read_at: Time? = none, is_restart = false
  for count, (time, event) in story.log + [(story.now, Event.power_back)] {
    match event {
      :power_cut => cut_at = time
      :cut_again => (energy, cut_at, read_at, is_restart) = (max(0, energy), time, none, false)
      :correct_cut(minutes) => cut_at = time - 60 * minutes
      :reading(id, percent) if id == battery.id and not is_restart => {
        (energy, read_at) = (full * percent / 100, time)
      }
      :battery_dead(id) if id == battery.id => (energy, read_at) = (0, time)
      :power_back => {
        is_restart = true
        from = read_at else cut_at else continue
        for at, machine in machines {
          if machine.battery == battery.id {
            energy -= drawn(machine, at, story.log[..count], from, time)
          }
        }
      }
      else => {}
    }
  }

  energy
}

// A machine draws from the cut until it was last reported off, and more while it was starting.
fn drawn(machine: Machine, at: Size, log: [(Time, Event)], from: Time, to: Time) -> Int {
  var is_on = machine.is_on, is_ticked: Bool? = none, is_starting = false
  var clock = from, seconds_on = 0, seconds_starting = 0
  for (time, event) in log + [(to, Event.power_back)] {
    if is_starting { seconds_starting += max(0, time - clock) }
    if is_on { seconds_on = max(0, time - from) }
    clock = max(clock, time)
    match event {
      :move(move, moved) if moved == at => {
        (is_on, is_starting) = (move is not :confirm_off | :give_up, move == :start)
      }
      :battery_dead(id) if id == machine.battery => (is_on, is_starting) = (false, false)
      :seen(id, is_seen) if id == machine.id => is_ticked = is_seen
      :back_to_restart | :cut_again => is_on = is_ticked.take() else is_on
      else => {}
    }
  }

  machine.watts * seconds_on + (machine.start_watts - machine.watts) * seconds_starting
}
