import json
import ./charge { Cut }
import ./fixtures { as_rehearsal, begun, closet, dark_run, switch_off }
import ./generated { any_restart }
import ./run { charges }
import ./saved { Saved, Stored }

// Reads the run as the page would, and reports another cut.
fn cut_again(edit older: Run, now: Time) {
  repair_on_reading(edit older)
  repair_before_event(edit older, now)
  expect older.apply(:cut_again, now)
}

test "a restart that was saved without its charges is never given more than it had" (seed: Int) {
  story = any_restart(seed)
  if story.log.any(it => it.1 is :cut_again) { return }
  var whole = copy story.run, older = copy story.run
  older.respite = none
  expect whole.apply(:cut_again, story.now)
  cut_again(edit older, story.now)
  real = charges(whole, story.now)
  for at, guessed in charges(older, story.now) { expect guessed <= real[at] }
}

test "such a restart's charge and time are worked out from when its machines went dark" {
  var outage = begun(closet())
  switch_off(edit outage, 1, 120)
  is_early = each(false, true)
  if not is_early { switch_off(edit outage, 0, 180) }
  outage.begin_restart()
  expect outage.make(:start, if is_early { 1 } else { 0 }, 600)
  var run = Run(outage)
  run.cut = Cut { at: 0 }
  cut_again(edit run, 3600)

  // A switch that stayed on may have drawn until the server was started.
  expect charges(run, 3600) == [720_000 - 500 * 120 - 100 * if is_early { 600 } else { 180 }]
  last_dark = if is_early { 120 } else { 180 }
  expect run.objection_to_cut_at(last_dark) is none
  expect run.objection_to_cut_at(last_dark - 1) == :before_power_back
}

test "an outage that was saved without those times is given none that's wrong" (seed: Int) {
  story = any_restart(seed)
  var older = copy story.run
  older.comebacks = []
  repair_on_reading(edit older)
  for at in 0..older.outage.units.size {
    expect older.came_back()[at] is none or older.came_back()[at] == story.run.came_back()[at]
  }
}

// Saves the closet's run with neither a respite nor comebacks, and reads it back.
fn reopened(take older: Run) -> Saved {
  (older.respite, older.comebacks) = (none, [])
  json.try_decode<Saved>(json.encode(Stored { plant: closet(), run: older }))
    else panic("it's sound")
}

test "a restart that was saved without a respite knows whether anything has been started" {
  var saved = reopened(dark_run(closet()))
  expect saved.run?.has_started() == false
  saved.apply(:report(:move(:start, 0), none), 60)
  expect saved.run?.has_started() == true
  expect reopened(saved.run else panic("it goes on")).run?.has_started() == true
}

test "so does a rehearsal, which plays on" {
  var saved = reopened(as_rehearsal(dark_run(closet())))
  saved.apply(:play(60), 0)
  expect saved.run?.has_started() == true and saved.run?.came_back() == [some(60), none, none]
}
