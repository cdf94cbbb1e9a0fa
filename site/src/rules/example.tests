import ./faults
import ./fixtures { begun, dark }
import ./restart
import ./shutdown

test "the example shows a battery that's saved by bringing its machines forward" {
  expect faults.find(press_shop()) is none
  found = shutdown.plan(begun(press_shop()), none, 0)
  expect found.usual.map(it => it.outlook()) == [:enough, :enough, :runs_out]
  expect found.forecasts.all(it => it.outlook() == :enough)
  expect restart.stranded(dark(press_shop())).is_empty()
}
