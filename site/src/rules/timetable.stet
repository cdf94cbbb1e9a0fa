// Works out when each machine goes, given how they rank and how many may be stopping at once.
import ./outage { Outage, Time }
import ./plant { AtOnce }

// `sake_of` names the battery that the machine was brought forward for.
pub data Step { key at: Size, begins: Time, ends: Time, sake_of: Text? = none }

// A stop or a start that's under way.
type Wait { at: Size, until: Time, is_stop: Bool }

// `needs` has the positions of what each unit relies on. `holds` counts what each has to wait for:
// the running machines that rely on it, and its own start. `waits` is in order of time.
pub type Timetable {
  pub readonly at_once: AtOnce,
  pub readonly under_way: List<Step>,
  now: Time,
  seconds: List<Int>,
  needs: List<List<Size>>,
  holds: List<Int>,
  waits: List<Wait>,
}

pub fn Timetable.new(outage: Outage, at_once: AtOnce, now: Time) -> Timetable {
  units = outage.units
  positions = Map.of(outage.positions_where(_ => true), at => (units[at].machine.id, at))
  needs = units.map(unit => unit.machine.needed_ids().filter_map(id => positions.get(id)))
  var holds = List.filled(units.size, 0), under_way = List<Step>(), waits = List<Wait>()
  for at, unit in units {
    if not unit.is_running() { continue }
    for used in needs[at] { holds[used] += 1 }

    // One at a time, an overdue start keeps its rank, as if it had just been reported up.
    until = max(unit.due(), now)
    if unit.state == :stopping {
      under_way.push(Step { at, begins: unit.since, ends: until })
      waits.push(Wait { at, until, is_stop: true })
    } else if unit.state == :starting and (at_once > 1 or until > now) {
      holds[at] += 1
      waits.push(Wait { at, until, is_stop: false })
    }
  }

  waits.sort_by(it => it.until)
  seconds = units.map(it => 60 * it.machine.stop_minutes)
  Timetable { at_once, under_way, now, seconds, needs, holds, waits }
}

// For each unit, those of the `included` that rely on it directly.
pub fn Timetable.users_among(self, included: [Size]) -> List<List<Size>> {
  var users = List.filled(@needs.size, List<Size>())
  for user in included {
    for used in @needs[user] { users[used].push(user) }
  }

  users
}

// `ranked` has the machines that are still to be stopped. Whatever is overdue is supposed to end
// now, but only after the places that are really free have been filled.
pub fn Timetable.steps(self, ranked: [Size]) -> List<Step> {
  var steps = @under_way, stopping = Int(@under_way.size), holds = @holds, waits = @waits
  var time = @now, ranks = List<Size?>.filled(holds.size, none), ready = List<Size>()
  for rank, at in ranked {
    ranks[at] = rank
    if holds[at] == 0 { ready.push(rank) }
  }

  loop {
    while stopping < @at_once and not ready.is_empty() {
      at = ranked[ready.remove(0)]
      ends = time + @seconds[at]
      steps.push(Step { at, begins: time, ends })
      waits.insert(waits.partition_point(it => it.until <= ends), Wait {
        at,
        until: ends,
        is_stop: true,
      })

      stopping += 1
    }

    time = waits.first()?.until else return steps
    while waits.first()?.until == time {
      over = waits.remove(0)
      if over.is_stop { stopping -= 1 }
      for at in if over.is_stop { @needs[over.at][..] } else { [over.at] } {
        holds[at] -= 1
        if holds[at] == 0 and ranks[at] is some(rank) {
          ready.insert(ready.partition_point(it => it < rank), rank)
        }
      }
    }
  }
}
