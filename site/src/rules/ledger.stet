// What each battery would end with, and the risk of that, kept up to date as machines are moved.
// Working them out afresh for each order is too slow where there are many weak batteries.
import ./charge { Load }
import ./forecast { Forecast, reserve_percent }
import ./outage { Outage, Time }
import ./plant { AtOnce, Id }
import ./timetable { Step }

// How many batteries are `emptied`, and their `shortfall` below their reserves, in thousandths of
// their capacities. Risks compare in that order, so one more emptied is worse than any shortfall.
pub data Risk { emptied: Int = 0, shortfall: Int = 0 }
pub Risk is Ordered

fn risk_with(expected: Forecast, spare_energy: Int) -> Risk {
  outlook = expected.outlook_with(spare_energy)
  if outlook is :clear | :enough { return Risk {} }
  Risk {
    emptied: if outlook == :runs_out { 1 } else { 0 },
    shortfall: reserve_percent * 10 - spare_energy * 1000 / max(1, expected.battery.capacity()),
  }
}

pub type Ledger { accounts: List<Account>, entries: Map<Size, Entry>, pub readonly risk: Risk }

type Account { forecast: Forecast, spare_energy: Int, risk: Risk }

// A machine that's still to go dark, and the position of its battery's account.
type Entry { account: Size, seconds: Int, ready_at: Time, load: Load }

// `ready_times` says when each unit has no start left to wait for.
pub fn Ledger.new(
  outage: Outage,
  steps: [Step],
  forecasts: [Forecast],
  ready_times: [Time],
) -> Ledger {
  accounts = forecasts.map(it => Account {
    forecast: it,
    spare_energy: it.spare_energy(),
    risk: risk_with(it, it.spare_energy()),
  })

  var entries = Map<Size, Entry>()
  for step in steps {
    machine = outage.units[step.at].machine
    entries[step.at] = Entry {
      account: forecasts.find_where(it => it.battery.id == machine.battery)
        else panic("every machine has a battery"),
      seconds: 60 * machine.stop_minutes,
      ready_at: ready_times[step.at],
      load: Load { watts: machine.watts, until: step.ends },
    }
  }

  risk = Risk {
    emptied: accounts.sum(it => it.risk.emptied),
    shortfall: accounts.sum(it => it.risk.shortfall),
  }

  Ledger { accounts, entries, risk }
}

// The positions of the batteries' accounts, by how long each would last at its present load.
pub fn Ledger.shortest_lived_first(self, now: Time) -> List<Size> {
  positions = List.filled_by(@accounts.size, at => Size(at))
  positions.sorted_by(at => @accounts[at].forecast.seconds_left(now) else 0)
}

pub fn Ledger.battery_of(self, account: Size) -> Id { @accounts[account].forecast.battery.id }

pub fn Ledger.is_weak(self, account: Size) -> Bool { @accounts[account].risk != Risk {} }

// A stand-in for the timetable, in which part of an order can be moved without timing the rest.
// The next stop begins at `next_at`, and delays the one after by its share of its time among the
// `places`. So with one place the stops go one after another, and with more it's a rough estimate.
pub data Queue { next_at: Time, places: AtOnce }

// Has these units go dark in this order, and returns the queue behind them. One that has to wait
// for a start goes dark that much later, and is supposed to delay no other.
pub fn Ledger.follow_queue(edit self, order: [Size], queue: Queue) -> ignorable Queue {
  var time = queue.next_at
  for at in order {
    entry = @entries[at]
    until = max(time, entry.ready_at) + entry.seconds
    time += entry.seconds / queue.places
    @move(at, until)
  }

  Queue { ..queue, next_at: time }
}

pub fn Ledger.follow_steps(edit self, steps: [Step]) {
  for step in steps { @move(step.at, step.ends) }
}

fn Ledger.move(edit self, at: Size, until: Time) {
  edit entry = @entries[at]
  if entry.load.until == until { return }

  edit account = @accounts[entry.account]
  account.spare_energy += entry.load.used(account.forecast.drain.from, entry.load.until)
  entry.load.until = until
  account.spare_energy -= entry.load.used(account.forecast.drain.from, until)
  before = replace(edit account.risk, risk_with(account.forecast, account.spare_energy))
  @risk.emptied += account.risk.emptied - before.emptied
  @risk.shortfall += account.risk.shortfall - before.shortfall
}
