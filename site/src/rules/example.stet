// The plant that a first visit shows: a small press shop, whose line-side battery is getting old.
import ./plant { Battery, Circuit, Machine, Plant }

const server_room = 1
const shop_floor = 2

const rack_1 = 11
const rack_2 = 12
const line_side = 13

const core_switch = 21
const floor_switch = 22
const storage = 23
const directory = 24
const database = 25
const control = 26
const files = 27

pub fn press_shop() -> Plant {
  Plant {
    circuits: [
      Circuit { id: server_room, name: "Server room", limit: 1500 },
      Circuit { id: shop_floor, name: "Shop floor", limit: 600 },
    ],
    batteries: [
      Battery {
        id: rack_1,
        name: "Rack 1 UPS",
        circuit: server_room,
        rated_watts: 900,
        rated_minutes: 25,
      },
      Battery {
        id: rack_2,
        name: "Rack 2 UPS",
        circuit: server_room,
        rated_watts: 600,
        rated_minutes: 20,
        health: 90,
      },
      Battery {
        id: line_side,
        name: "Line-side UPS",
        circuit: shop_floor,
        rated_watts: 500,
        rated_minutes: 12,
        health: 55,
      },
    ],
    machines: on_rack_1 + on_rack_2 + on_line_side,
  }
}

const on_rack_1: List<Machine> = [
  Machine {
    id: core_switch,
    name: "Core switch",
    kind: :switch,
    battery: rack_1,
    watts: 80,
    start_watts: 120,
    start_minutes: 2,
  },
  Machine {
    id: storage,
    name: "Storage array",
    kind: :storage,
    battery: rack_1,
    watts: 260,
    start_watts: 760,
    stop_minutes: 2,
    start_minutes: 4,
    switch: core_switch,
  },
  Machine {
    id: directory,
    name: "Directory server",
    battery: rack_1,
    watts: 110,
    start_watts: 220,
    start_minutes: 2,
    switch: core_switch,
  },
  Machine {
    id: database,
    name: "Production DB",
    battery: rack_1,
    watts: 280,
    start_watts: 560,
    stop_minutes: 3,
    start_minutes: 4,
    relies_on: [storage, directory],
    switch: core_switch,
  },
]

const on_rack_2: List<Machine> = [
  Machine {
    id: control,
    name: "Kanban server",
    battery: rack_2,
    watts: 220,
    start_watts: 440,
    stop_minutes: 2,
    start_minutes: 3,
    relies_on: [database],
    switch: core_switch,
  },
  Machine {
    id: files,
    name: "Drawing archive",
    battery: rack_2,
    watts: 140,
    start_watts: 300,
    stop_minutes: 2,
    start_minutes: 2,
    relies_on: [storage, directory],
    switch: core_switch,
  },
  Machine {
    id: 28,
    name: "Lot tracing",
    battery: rack_2,
    watts: 180,
    start_watts: 380,
    stop_minutes: 2,
    start_minutes: 3,
    relies_on: [database],
    switch: core_switch,
  },
  Machine {
    id: 29,
    name: "Test server",
    battery: rack_2,
    watts: 150,
    start_watts: 320,
    switch: core_switch,
    is_on: false,
  },
]

const on_line_side: List<Machine> = [
  Machine {
    id: floor_switch,
    name: "Floor switch",
    kind: :switch,
    battery: line_side,
    watts: 40,
    start_watts: 60,
    switch: core_switch,
  },
  Machine {
    id: 30,
    name: "Vision inspection",
    battery: line_side,
    watts: 240,
    start_watts: 520,
    stop_minutes: 2,
    start_minutes: 3,
    relies_on: [files],
    switch: floor_switch,
  },
  Machine {
    id: 31,
    name: "Press line PC",
    kind: :terminal,
    battery: line_side,
    watts: 90,
    start_watts: 180,
    start_minutes: 2,
    relies_on: [control],
    switch: floor_switch,
  },
  Machine {
    id: 32,
    name: "Andon board",
    kind: :terminal,
    battery: line_side,
    watts: 60,
    start_watts: 100,
    switch: floor_switch,
  },
]
