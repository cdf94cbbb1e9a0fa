// Plants for the tests to share.
import ./outage { Outage, Time }
import ./plant { AtOnce, Battery, Circuit, Id, Machine, Minutes, Plant, Watts, max_machines }
import ./run { Run }

// The app relies on the database, and both are reached through the switch. The camera has a small
// battery to itself, and the spare is off.
pub fn workshop() -> Plant {
  Plant {
    circuits: [Circuit { id: 100, name: "Main", limit: 1000 }],
    batteries: [
      Battery { id: 200, name: "Big", circuit: 100, rated_watts: 600, rated_minutes: 30 },
      Battery {
        id: 201,
        name: "Small",
        circuit: 100,
        rated_watts: 100,
        rated_minutes: 10,
        health: 50,
      },
    ],
    machines: [
      Machine { id: 0, name: "Switch", kind: :switch, battery: 200, watts: 100, start_watts: 100 },
      Machine {
        id: 1,
        name: "Database",
        battery: 200,
        watts: 300,
        start_watts: 700,
        stop_minutes: 3,
        start_minutes: 4,
        switch: 0,
      },
      Machine {
        id: 2,
        name: "App",
        battery: 200,
        watts: 200,
        start_watts: 400,
        stop_minutes: 2,
        start_minutes: 3,
        relies_on: [1],
        switch: 0,
      },
      Machine {
        id: 3,
        name: "Camera",
        battery: 201,
        watts: 100,
        start_watts: 300,
        start_minutes: 2,
        switch: 0,
      },
      Machine {
        id: 4,
        name: "Spare",
        battery: 200,
        watts: 150,
        start_watts: 250,
        switch: 0,
        is_on: false,
      },
    ],
  }
}

// One battery, at just its rated load. The server is reached through the switch, and the spare is
// off.
pub fn closet(rated_minutes: Minutes = 20, rated_watts: Watts = 600) -> Plant {
  Plant {
    circuits: [Circuit { id: 100, name: "Main", limit: 1500 }],
    batteries: [Battery { id: 200, name: "UPS", circuit: 100, rated_watts, rated_minutes }],
    machines: [
      Machine { id: 0, name: "Switch", kind: :switch, battery: 200, watts: 100, start_watts: 150 },
      Machine {
        id: 1,
        name: "Server",
        battery: 200,
        watts: 500,
        start_watts: 900,
        stop_minutes: 2,
        switch: 0,
      },
      Machine { id: 2, name: "Spare", battery: 200, watts: 50, start_watts: 100, is_on: false },
    ],
  }
}

// Three PCs rely on the server, and all but the switch are reached through it. The camera has a
// small battery to itself.
pub fn line(at_once: AtOnce) -> Plant {
  pc = Machine {
    id: 0,
    name: "PC 1",
    kind: :terminal,
    battery: 200,
    watts: 100,
    start_watts: 200,
    stop_minutes: 2,
    relies_on: [3],
    switch: 5,
  }

  Plant {
    circuits: [Circuit { id: 100, name: "Main", limit: 3000 }],
    batteries: [
      Battery { id: 200, name: "Rack", circuit: 100, rated_watts: 700, rated_minutes: 30 },
      Battery { id: 201, name: "Small", circuit: 100, rated_watts: 100, rated_minutes: 7 },
    ],
    machines: List.filled_by(3, n => Machine { ..pc, id: n, name: "PC {n + 1}" }) + [
      Machine {
        id: 3,
        name: "Server",
        battery: 200,
        watts: 300,
        start_watts: 600,
        stop_minutes: 3,
        switch: 5,
      },
      Machine {
        id: 4,
        name: "Camera",
        battery: 201,
        watts: 100,
        start_watts: 200,
        stop_minutes: 4,
        switch: 5,
      },
      Machine { id: 5, name: "Switch", kind: :switch, battery: 200, watts: 100, start_watts: 200 },
    ],
    at_once,
  }
}

// The PCs' plant. Three PCs on the small battery rely on the server, which shares the rack with the
// switch. The other four are reached through that.
pub fn pcs_on_small() -> Plant {
  var plant = line(1)
  plant.machines.retain(it => it.name != "Camera")
  for at in 0..3 { plant.machines[at].battery = 201 }

  plant.batteries[0].rated_watts = 400
  (plant.batteries[1].rated_watts, plant.batteries[1].rated_minutes) = (300, 20)
  plant
}

// Circuit A has room for M1 or M3, but not both. M4 relies on M1, and fits only before M2.
pub fn tight() -> Plant {
  battery = Battery { id: 200, name: "UPS A", circuit: 100, rated_watts: 2000, rated_minutes: 60 }
  Plant {
    circuits: [
      Circuit { id: 100, name: "A", limit: 1700 },
      Circuit { id: 101, name: "B", limit: 1200 },
    ],
    batteries: [battery, Battery { ..battery, id: 201, name: "UPS B", circuit: 101 }],
    machines: [
      Machine { id: 0, name: "M1", battery: 200, watts: 400, start_watts: 1600 },
      Machine { id: 1, name: "M2", battery: 201, watts: 200, start_watts: 400 },
      Machine { id: 2, name: "M3", battery: 200, watts: 400, start_watts: 1600 },
      Machine { id: 3, name: "M4", battery: 201, watts: 400, start_watts: 1200, relies_on: [0] },
    ],
  }
}

pub fn begun(plant: Plant) -> Outage { Outage.begin(plant, 0) else panic("its roll call is sound") }

pub fn switch_off(edit outage: Outage, at: Size, now: Time) {
  expect outage.make(:stop, at, now) and outage.make(:confirm_off, at, now)
}

fn all_off(plant: Plant) -> Outage {
  var outage = begun(plant)
  while outage.units.any(it => it.is_running()) {
    for at in 0..plant.machines.size {
      if outage.allows(:stop, at) { switch_off(edit outage, at, 0) }
    }
  }

  outage
}

// The plant after a whole shutdown, when the power has just come back.
pub fn dark(plant: Plant) -> Outage {
  var outage = all_off(plant)
  outage.begin_restart()
  outage
}

// A run whose power was cut as it began.
pub fn cut_run(plant: Plant, at_once: AtOnce = 1) -> Run {
  var run = Run(begun(plant), at_once: at_once)
  expect run.apply(:power_cut, 0)
  run
}

// A run whose power has just come back, after a whole shutdown.
pub fn dark_run(plant: Plant) -> Run {
  var run = Run(all_off(plant))
  expect run.apply(:power_back, 0)
  run
}

pub fn as_rehearsal(take run: Run) -> Run {
  run.rehearsal_time = 0
  run
}

// A tree of machines on weak batteries and five circuits.
pub fn large(batteries: Size, machines: Size = max_machines) -> Plant {
  Plant {
    circuits: List.filled_by(5, n => Circuit { id: 1000 + n, name: "Circuit {n}", limit: 5000 }),
    batteries: List.filled_by(batteries, n => Battery {
      id: 2000 + n,
      name: "UPS {n}",
      circuit: 1000 + n % 5,
      rated_watts: 100 * machines / batteries,
      rated_minutes: 20 + 10 * (n % 20),
    }),
    machines: List.filled_by(machines, n => Machine {
      id: n,
      name: "Machine {n}",
      battery: 2000 + n % batteries,
      watts: 100,
      start_watts: 200 + n % 7 * 100,
      start_minutes: 1 + n % 4,
      switch: if n > 0 { n / 8 } else { none },
    }),
  }
}
