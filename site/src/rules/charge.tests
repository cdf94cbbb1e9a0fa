import ./fixtures { begun, switch_off, workshop }

// The big battery holds 600 W × 30 min, or 1,080,000 watt-seconds. The app goes dark after two
// minutes, the database after five, and the switch after ten.
fn big_drain(cut: Cut?, now: Time) -> Drain {
  drain(workshop().batteries[0], begun(workshop()), cut, [600, 300, 120, 900, 900], now)
}

test "each machine drains its own battery until it goes dark, and the spare never does" {
  big = big_drain(Cut { at: 0 }, 0)
  expect big.energy_at(60) == 1_080_000 - 600 * 60
  expect big.energy_at(400) == 1_080_000 - 200 * 120 - 300 * 300 - 100 * 400
}

test "nothing is drained before the cut, even if the clock is put back" {
  expect big_drain(none, 500).energy_at(500) == 1_080_000
  expect big_drain(Cut { at: 200 }, 0).energy_at(100) == 1_080_000
  expect big_drain(Cut { at: 200 }, 0).energy_at(210) == 1_080_000 - 400 * 10
}

test "a reading replaces the estimate from then on" {
  var cut = Cut { at: 0 }
  cut.readings[200] = Reading { percent: 50, at: 200 }
  expect big_drain(cut, 0).energy_at(260) == 540_000 - 400 * 60
}

test "the load falls when a machine is dark, and not while it's shutting down" {
  var outage = begun(workshop())
  switch_off(edit outage, 2, 0)
  expect outage.make(:stop, 1, 0)
  expect load(200, outage) == 400 and load(201, outage) == 100
}

expect workshop().batteries[1].capacity() == 30_000
expect seconds_left(-5, 100) == 0
