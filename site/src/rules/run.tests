import ./example
import ./fixtures { begun }
import ./generated { any_plant }
import ./plant { Plant }

// Returns the energy that the first plan said each battery would end with, and what it does end
// with.
fn promised_and_actual(plant: Plant) -> (List<Int>, List<Int>) {
  var run = Run { outage: begun(plant), cut: Cut { at: 0 } }, now = 0
  promised = run.shutdown_plan(0).forecasts.map(it => it.spare_energy())
  while run.shutdown_plan(now).steps.first() is some(step) {
    expect run.apply(:move(:stop, step.at), now)
    now = step.ends
    expect run.apply(:move(:confirm_off, step.at), now)
  }

  (promised, run.shutdown_plan(now).forecasts.map(it => it.spare_energy()))
}

test "a weak battery keeps its place after it has shed some load" {
  (promised, actual) = promised_and_actual(example.press_shop())
  expect actual == promised
}

test "following the guide runs out no more batteries than it first said" (seed: Int) {
  (promised, actual) = promised_and_actual(any_plant(seed))
  expect actual.count(it => it <= 0) <= promised.count(it => it <= 0)
}
