// What each battery would end a shutdown with, if its machines went dark at the planned times.
import ./charge { Cut, Drain, Respite }
import ./outage { Outage, Time }
import ./plant { Battery }
import ./timetable { Step }

// A battery is weak if its last machine would go dark with less than this left.
pub const reserve_percent = 25

// Once a battery is `clear`, nothing is left running on it.
pub type Outlook = clear | enough | tight | runs_out

// `clear_at` is when the battery's last machine goes dark.
pub data Forecast { battery: Battery, drain: Drain, clear_at: Time, watts: Int }

pub fn for_steps(
  steps: [Step],
  outage: Outage,
  cut: Cut?,
  respite: read Respite?,
  now: Time,
) -> List<Forecast> {
  var dark_times = outage.dark_times(now)
  for step in steps { dark_times[step.at] = step.ends }

  outage.batteries.map(battery => {
    drain = charge.drain(battery, outage, cut, dark_times, now, respite: respite)
    clear_at = drain.loads.map(it => it.until).max() else now
    Forecast { battery, drain, clear_at, watts: charge.load(battery.id, outage) }
  })
}

pub fn Forecast.spare_energy(self) -> Int { @drain.energy_at(@clear_at) }

pub fn Forecast.percent_at(self, time: Time) -> Int { @percent_of(@drain.energy_at(time)) }

pub fn Forecast.percent_of(self, energy: Int) -> Int {
  max(0, energy) * 100 / max(1, @battery.capacity())
}

pub fn Forecast.outlook(self) -> Outlook { @outlook_with(@spare_energy()) }

pub fn Forecast.outlook_with(self, spare_energy: Int) -> Outlook {
  if @watts == 0 { return :clear }
  if spare_energy <= 0 { return :runs_out }
  if @percent_of(spare_energy) < reserve_percent { :tight } else { :enough }
}

pub fn Forecast.is_weak(self) -> Bool { @outlook() is :tight | :runs_out }

pub fn Forecast.seconds_left(self, now: Time) -> Int? {
  charge.seconds_left(@drain.energy_at(now), @watts)
}
