// Looks ahead in a restart. Each machine that's running leaves less room on its circuit, so one
// with a large surge may fit now and never again.
import ./outage { Outage, Unit }
import ./plant { Id }

// `users` has, for each unit, those that rely on it. Only a unit that needs a start has a demand,
// so a stray may ask for nothing, and still hold up its users. `room` has the watts that each
// circuit will have to spare once all the `wanted` machines have joined those that are up.
pub type Lookahead {
  users: List<List<Size>>,
  demands: List<Demand?>,
  room: Map<Id, Int>,
  wanted: List<Size>,
}

// `surge` is how much more than `watts` the machine draws as it starts.
type Demand { circuit: Id, watts: Int, surge: Int }

fn Demand.new(unit: Unit) -> Demand {
  (circuit, watts) = (unit.circuit, unit.machine.watts)
  Demand { circuit, watts, surge: unit.machine.start_watts - watts }
}

fn Demand.fits(self, room: Map<Id, Int>) -> Bool { @surge <= room[@circuit] }

// Of the machines that were on, those at `down` have to be started or checked. If no order fits
// them all, some are left stranded, so that there's an order for the rest.
pub fn Lookahead.new(outage: Outage, down: [Size]) -> Lookahead {
  var ahead = Lookahead {
    users: outage.units.map(unit => outage.positions_where(it => it.was_on() and it.needs(unit))),
    demands: outage.units.map(it => if it.needs_start() { some(Demand(it)) } else { none }),
    room: room_beside(outage, it => it.was_on() or it.state == :on),
    wanted: down,
  }

  if ahead.worst_misfit(down, copy ahead.room) is none { return ahead }
  for at in down { ahead.strand(at) }

  ahead.take_back(precedence(outage, ahead.users).filter(at => down.has(at)))
  ahead
}

// The order in which machines get room, which begins with all that the checklist restarts. It takes
// no notice of what's running, so starting one that has been given room can't change who else is.
fn precedence(outage: Outage, users: List<List<Size>>) -> List<Size> {
  listed = outage.positions_where(it => it.was_on())
  var dark = Lookahead {
    users,
    demands: outage.units.map(it => some(Demand(it))),
    room: room_beside(outage, it => it.was_on()),
    wanted: listed,
  }

  while dark.worst_misfit(dark.wanted, copy dark.room) is some(at) { dark.strand(at) }

  // Each machine that's stranded frees room, which may be enough for one that went before it.
  dark.take_back(dark.needs_first(listed.filter(at => not dark.wanted.has(at))))
  dark.needs_first(
    listed.sorted_by(
      at => (not dark.wanted.has(at), -dark.user_count(at), outage.units[at].machine.start_watts)
    )
  )
}

// The watts that each circuit has to spare while these machines are running.
fn room_beside(outage: Outage, is_counted: fn(Unit) -> Bool) -> Map<Id, Int> {
  var room = Map.of(outage.circuits, it => (it.id, Int(it.limit)))
  for unit in outage.units {
    if is_counted(unit) { room[unit.circuit] -= unit.machine.watts }
  }

  room
}

pub fn Lookahead.user_count(self, at: Size) -> Size { @users[at].size }

// Returns a machine that could never be started if this one went next.
pub fn Lookahead.crowded_out_by(self, at: Size) -> Size? {
  @worst_misfit(@wanted.filter(it => it != at), @room_with(at))
}

pub fn Lookahead.note_start(edit self, at: Size) {
  @room = @room_with(at)
  @wanted.retain(it => it != at)
}

// A stranded machine has no room kept for it, though it may turn out to fit.
fn Lookahead.room_with(self, at: Size) -> Map<Id, Int> {
  var room = @room
  if not @wanted.has(at) and @demands[at] is some(demand) { room[demand.circuit] -= demand.watts }
  room
}

fn Lookahead.strand(edit self, at: Size) {
  if not @wanted.has(at) { return }
  @wanted.retain(it => it != at)
  if @demands[at] is some(demand) { @room[demand.circuit] += demand.watts }
  for user in copy @users[at] { @strand(user) }
}

// Gives room to each in turn, if it fits beside those that have it. They have to be needs first.
fn Lookahead.take_back(edit self, stranded: [Size]) {
  var held_up = Set<Size>()
  for at in stranded {
    if held_up.has(at) or @worst_misfit(copy @wanted + [at], @room_with(at)) is not none {
      for user in @users[at] { held_up.add(user) }
    } else {
      @room = @room_with(at)
      @wanted.push(at)
    }
  }
}

// Keeps the group's order, except that each machine waits for those in it that it needs.
fn Lookahead.needs_first(self, group: [Size]) -> List<Size> {
  var unmet_needs = List.filled(@users.size, 0), left: List<Size> = group, order = List<Size>()
  for at in group {
    for user in @users[at] { unmet_needs[user] += 1 }
  }

  while left.find_where(at => unmet_needs[at] == 0) is some(next) {
    at = left.remove(next)
    order.push(at)
    for user in @users[at] { unmet_needs[user] -= 1 }
  }

  order
}

// Returns none if there's an order in which the whole group can start. It works backward, taking
// away any machine that could go last. That only makes room for the others, so it misses no order.
fn Lookahead.worst_misfit(self, group: [Size], take room: Map<Id, Int>) -> Size? {
  var left = Set.of(group)
  loop {
    last_ones = group.filter(at => left.has(at) and not @users[at].any(user => left.has(user)))
    fitting = last_ones.filter(at => @demands[at]?.fits(room) else true)
    if fitting.is_empty() {
      return last_ones.max_by(at => {
        demand = @demands[at] else panic("a machine with no demand always fits")
        demand.watts + demand.surge
      })
    }

    for at in fitting {
      _ = left.swap_remove(at)
      if @demands[at] is some(demand) { room[demand.circuit] += demand.watts }
    }
  }
}
