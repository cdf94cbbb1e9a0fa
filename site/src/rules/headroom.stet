// Looks ahead in a restart. Each machine that's running leaves less room on its circuit, so one
// with a large surge may fit now and never again.
import ./outage { Outage, Unit }
import ./plant { Id }

// `users` has, for each unit, those that rely on it. `room` has the watts that each circuit will
// have to spare once all the `wanted` machines have joined those that are up.
pub type Lookahead {
  users: List<List<Size>>,
  demands: List<Demand>,
  room: Map<Id, Int>,
  wanted: List<Size>,
}

// `surge` is how much more than `watts` the machine draws as it starts. A stray has started
// already, so it asks for nothing, though it still holds up those that rely on it.
type Demand { circuit: Id, watts: Int = 0, surge: Int = 0 }

fn Demand.new(unit: Unit) -> Demand {
  (circuit, watts) = (unit.circuit, unit.machine.watts)
  if unit.state is :stray | :starting { return Demand { circuit } }
  Demand { circuit, watts, surge: unit.machine.start_watts - watts }
}

fn Demand.fits(self, room: Map<Id, Int>) -> Bool { @watts == 0 or @surge <= room[@circuit] }

// Of the machines that were on, those at `down` have to be started. If no order fits them all, some
// are left stranded, so that there's an order for the rest.
pub fn Lookahead.new(outage: Outage, down: [Size]) -> Lookahead {
  var room = Map.of(outage.circuits, it => (it.id, Int(it.limit)))
  for unit in outage.units {
    if unit.was_on() or unit.state == :stray { room[unit.circuit] -= unit.machine.watts }
  }

  var ahead = Lookahead {
    users: outage.units.map(unit => outage.positions_where(it => it.was_on() and it.needs(unit))),
    demands: outage.units.map(it => Demand(it)),
    room,
    wanted: down,
  }

  while ahead.worst_misfit(ahead.wanted, copy ahead.room) is some(at) { ahead.strand(at) }
  ahead.take_back(down.filter(at => not ahead.wanted.has(at)))
  ahead
}

pub fn Lookahead.user_count(self, at: Size) -> Size { @users[at].size }

// Returns a machine that could never be started if this one went next.
pub fn Lookahead.crowded_out_by(self, at: Size) -> Size? {
  @worst_misfit(@wanted.filter(it => it != at), @room_with(at))
}

pub fn Lookahead.note_start(edit self, at: Size) {
  @room = @room_with(at)
  @wanted.retain(it => it != at)
}

// A stranded machine has no room kept for it, though it may turn out to fit.
fn Lookahead.room_with(self, at: Size) -> Map<Id, Int> {
  var room = @room
  if not @wanted.has(at) { room[@demands[at].circuit] -= @demands[at].watts }
  room
}

fn Lookahead.strand(edit self, at: Size) {
  if not @wanted.has(at) { return }
  @wanted.retain(it => it != at)
  @room[@demands[at].circuit] += @demands[at].watts
  for user in copy @users[at] { @strand(user) }
}

// Each machine that's stranded frees room, which may be enough for one that was stranded before it.
// So each has a second chance, once all that it needs has been taken back.
fn Lookahead.take_back(edit self, stranded: [Size]) {
  var unmet_needs = List.filled(@users.size, 0), left: List<Size> = stranded
  for at in stranded {
    for user in @users[at] { unmet_needs[user] += 1 }
  }

  while left.find_where(at => unmet_needs[at] == 0) is some(next) {
    at = left.remove(next)
    if @worst_misfit(copy @wanted + [at], @room_with(at)) is not none { continue }
    @room = @room_with(at)
    @wanted.push(at)
    for user in @users[at] { unmet_needs[user] -= 1 }
  }
}

// Returns none if there's an order in which the whole group can start. It works backward, taking
// away any machine that could go last. That only makes room for the others, so it misses no order.
fn Lookahead.worst_misfit(self, group: [Size], take room: Map<Id, Int>) -> Size? {
  var left = Set.of(group)
  loop {
    last_ones = group.filter(at => left.has(at) and not @users[at].any(user => left.has(user)))
    fitting = last_ones.filter(at => @demands[at].fits(room))
    if fitting.is_empty() {
      return last_ones.max_by(at => @demands[at].watts + @demands[at].surge)
    }

    for at in fitting {
      _ = left.swap_remove(at)
      room[@demands[at].circuit] += @demands[at].watts
    }
  }
}
