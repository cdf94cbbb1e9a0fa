// Puts the machines that are still to be stopped in order, given which batteries go first.
import ./outage { Outage, Time }
import ./plant { Id }
import ./timetable { Timetable }

// Of those machines, `users` has the ones that rely directly on each unit, `fed_by` has each
// battery's, and `by_kind` has them all.
pub type StopOrder {
  users: List<List<Size>>,
  all_users: List<Set<Size>>,
  fed_by: Map<Id, List<Size>>,
  by_kind: List<Size>,
}

pub fn StopOrder.new(outage: Outage, timetable: Timetable) -> StopOrder {
  units = outage.units
  waiting = outage.positions_where(it => it.state is :on | :starting)

  // Those that shed the most watts for each minute spent, on them and their users, go first.
  reliant = all_users(outage, timetable)
  var minutes = units.map(it => Int(it.machine.stop_minutes))
  for at, users in reliant {
    for user in users { minutes[at] += units[user].machine.stop_minutes }
  }

  var by_rate = copy waiting, fed_by = Map<Id, List<Size>>()
  by_rate.sort_with(
    (a, b) => units[a].machine.watts * minutes[b] > units[b].machine.watts * minutes[a]
  )
  for at in by_rate { fed_by.get_or_insert(units[at].machine.battery, []).push(at) }

  StopOrder {
    users: timetable.users_among(waiting),
    all_users: reliant,
    fed_by,
    by_kind: waiting.sorted_by(at => Int(units[at].machine.kind)),
  }
}

// For each unit, all that rely on it, however indirectly. This goes by what the shutdown began
// with, so that a battery's order doesn't shift as it's followed. A dead battery begins it afresh.
fn all_users(outage: Outage, timetable: Timetable) -> List<Set<Size>> {
  users = timetable.users_among(outage.positions_where(it => outage.is_planned_for(it)))
  List.filled_by(users.size, first => {
    var is_found = List.filled(users.size, false), left: List<Size> = [first], found = Set<Size>()
    while left.pop() is some(at) {
      if at != first { found.add(at) }
      for user in users[at] {
        if not replace(edit is_found[user], true) { left.push(user) }
      }
    }

    found
  })
}

// For each unit, when neither it nor any that relies on it should still be starting.
pub fn StopOrder.ready_times(self, outage: Outage, now: Time) -> List<Time> {
  starting = outage.positions_where(it => it.state == :starting)
  var times = List.filled(outage.units.size, now)
  for at, users in @all_users {
    for other in starting {
      if other == at or users.has(other) { times[at] = max(times[at], outage.units[other].due()) }
    }
  }

  times
}

pub fn StopOrder.machines(self, urgent: [Id]) -> List<Size> { @turns(urgent).flat_map(it => it) }

// Each urgent battery has a turn for its machines, and there's a last turn for the rest.
pub fn StopOrder.turns(self, urgent: [Id]) -> List<List<Size>> {
  var turns = List.filled(urgent.size + 1, List<Size>())
  var is_queued = List.filled(@users.size, false)
  for place, battery in urgent {
    own = @fed_by.get(battery) else continue
    for at in own { @add_after_users(edit turns[place], edit is_queued, at, own) }
  }

  for at in @by_kind {
    @add_after_users(edit turns[urgent.size], edit is_queued, at, [])
  }

  turns
}

// Of the machines that have to go before this one, the `favored` go first.
fn StopOrder.add_after_users(
  self,
  edit turn: List<Size>,
  edit is_queued: List<Bool>,
  at: Size,
  favored: [Size],
) {
  if is_queued[at] { return }
  is_queued[at] = true
  for user in favored {
    if @all_users[at].has(user) { @add_after_users(edit turn, edit is_queued, user, favored) }
  }

  // Most are queued already, and skipping their calls matters where many machines rely on many.
  for user in @users[at] {
    if not is_queued[user] { @add_after_users(edit turn, edit is_queued, user, favored) }
  }

  turn.push(at)
}
