// What the technician enters: circuits feed batteries, batteries feed machines, and machines rely
// on each other.
import json { Json }
import unicode

// The plans are worked out afresh every second, which has to stay quick.
pub const max_machines = 200

pub type Id = Int where 0 <= it <= 1_000_000_000
pub type Watts = Int where 1 <= it <= 1_000_000, "Enter whole watts, from 1 to 1,000,000."
pub type Minutes = Int where 1 <= it <= 1440, "Enter whole minutes, from 1 to 1,440."
pub type Percent = Int where 0 <= it <= 100, "Enter a whole number from 0 to 100."
pub type Health = Int where 1 <= it <= 100, "Enter a whole number from 1 to 100."
pub type AtOnce = Int where 1 <= it <= 200, "Enter a whole number from 1 to 200."

pub const at_once_rule = "Machines at once has to be a whole number from 1 to 200."

// A Japanese keyboard may well type full-width digits.
pub fn parse_at_once(typed: Str) -> AtOnce? { AtOnce.of(try unicode.nfkc(typed).trim().to_int()) }

pub data Circuit { key id: Id, name: Text, limit: Watts }

// When it was new, the battery could carry `rated_watts` for `rated_minutes`. `health` is the
// percentage of that which age has left it.
pub data Battery {
  key id: Id,
  name: Text,
  circuit: Id,
  rated_watts: Watts,
  rated_minutes: Minutes,
  health: Health = 100,
}

// These are in the order that machines are usually shut down in.
pub table Kind | label: Str {
  terminal     | "Line PC"
  server       | "Server"
  storage      | "Storage"
  switch       | "Network switch"
}

// `switch` is the network switch that's used to reach the machine, and `is_on` is its answer to the
// roll call before a shutdown.
pub data Machine {
  key id: Id,
  name: Text,
  kind: Kind = :server,
  battery: Id,
  watts: Watts,
  start_watts: Watts,
  stop_minutes: Minutes = 1,
  start_minutes: Minutes = 1,
  relies_on: List<Id> = [],
  switch: Id? = none,
  is_on: Bool = true,
} where watts <= start_watts

// `at_once` is how many machines the technician can have shutting down together.
pub data Plant {
  circuits: List<Circuit>,
  batteries: List<Battery>,
  machines: List<Machine>,
  at_once: AtOnce = 1,
  scheduled_cut: Moment? = none,
}

pub Plant is Json { is_saved = true }

pub fn Plant.empty() -> Plant { Plant { circuits: [], batteries: [], machines: [] } }

// The energy in a full battery, in watt-seconds.
pub fn Battery.capacity(self) -> Int { @rated_watts * @rated_minutes * 60 * @health / 100 }

pub fn Machine.needs(self, other: Id) -> Bool {
  claim if @switch == other { result }
  claim if @relies_on.has(other) { result }

  @relies_on.has(other) or @switch == other
}

pub fn Machine.needed_ids(self) -> List<Id> {
  claim every other: Id { result.has(other) == @needs(other) }

  var ids = @relies_on
  if @switch is some(id) and not ids.has(id) { ids.push(id) }
  ids
}

pub fn Plant.circuit(self, id: Id) -> Circuit? { @circuits.first_where(it => it.id == id) }
pub fn Plant.battery(self, id: Id) -> Battery? { @batteries.first_where(it => it.id == id) }
pub fn Plant.machine(self, id: Id) -> Machine? { @machines.first_where(it => it.id == id) }

// Circuits, batteries and machines share one series of ids.
pub fn Plant.ids(self) -> List<Id> {
  @circuits.map(it => it.id) + @batteries.map(it => it.id) + @machines.map(it => it.id)
}

// The watts that a battery gives to the machines that are on.
pub fn Plant.battery_load(self, battery: Id) -> Int {
  @machines.sum(it => if it.is_on and it.battery == battery { Int(it.watts) } else { 0 })
}

pub fn Plant.circuit_load(self, circuit: Id) -> Int {
  @batteries.sum(it => if it.circuit == circuit { @battery_load(it.id) } else { 0 })
}
