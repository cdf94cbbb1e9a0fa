// Checks the minutes on a checklist, without knowing how the planner came by them.
import ./plant { Machine }

// `begins` is in minutes from the start of the shutdown.
pub data Stop { machine: Machine, begins: Int }

pub fn Stop.ends(self) -> Int { @begins + @machine.stop_minutes }

fn under_way(stops: [Stop], minute: Int) -> Size {
  stops.count(it => it.begins <= minute < it.ends())
}

pub spec fn is_well_paced(stops: [Stop], at_once: Int) -> Bool {
  // No stop begins while that many others are under way, or before all that rely on it are off.
  every stop in stops {
    under_way(stops, stop.begins) <= at_once and is_clear(stop, stops, stop.begins)
  }
    // From the start, and each time that a machine is off, no place is left free for one that could
    // go.
    and wastes_no_place(stops, at_once, 0)
    and every stop in stops { wastes_no_place(stops, at_once, stop.ends()) }
}

spec fn is_clear(stop: Stop, stops: [Stop], minute: Int) -> Bool {
  minute >= 0 and every user in stops {
    if user.machine.needs(stop.machine.id) { user.ends() <= minute }
  }
}

spec fn wastes_no_place(stops: [Stop], at_once: Int, minute: Int) -> Bool {
  under_way(stops, minute) >= at_once
    or every stop in stops { stop.begins <= minute or not is_clear(stop, stops, minute) }
}

pub fn passes(stops: [Stop], at_once: Int) -> Bool {
  claim if result { is_well_paced(stops, at_once) }

  with_free_place = ([0] + stops.map(it => it.ends())).filter(it => under_way(stops, it) < at_once)
  stops.all(stop => {
    earliest = clear_from(stop, stops)
    earliest <= stop.begins
      and under_way(stops, stop.begins) <= at_once
      and not with_free_place.any(it => earliest <= it < stop.begins)
  })
}

fn clear_from(stop: Stop, stops: [Stop]) -> Int {
  claim every minute: Int { is_clear(stop, stops, minute) == (result <= minute) }

  var earliest = 0
  for user in stops {
    if user.machine.needs(stop.machine.id) { earliest = max(earliest, user.ends()) }
  }

  earliest
}
