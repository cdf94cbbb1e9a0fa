import json
import ./fixtures { workshop }
import ./plant { Battery, Machine }

fn after(changes: [Change]) -> Saved {
  var saved = Saved(workshop())
  for change in changes { saved.apply(change, 0) }
  saved
}

fn stop_app() -> Change { :report(:move(:stop, 2), none) }

test "a tab that hasn't heard of a real outage can't overwrite it" {
  var saved = after([:begin_run, stop_app()])
  stale = after([:begin_rehearsal])
  changes: List<Change> = [
    :begin_run,
    :begin_rehearsal,
    :edit_plant(:set_on(4, true), workshop()),
    :play(10),
    :end,
    :discard(stale.run else panic("it has begun"), :abandoned),
    :undo(stale, after([])),
  ]

  for change in changes { expect saved.apply(change, 60) fails :not_now }
}

test "Undo takes back the beginning of an outage only once its steps have been taken back" {
  (idle, fresh) = (after([]), after([:begin_run]))
  var saved = after([:begin_run, stop_app()])
  expect saved.apply(:undo(copy saved, idle), 0) fails :not_now
  saved.apply(:undo(copy saved, fresh), 0)
  saved.apply(:undo(fresh, idle), 0)
  expect saved == idle
}

test "a saved outage is refused if its roll call isn't the plant's" {
  text = json.encode(after([:begin_run]))
  expect json.try_decode<Saved>(text) == after([:begin_run])

  // The first machine that's off is the plant's spare.
  (start, rest) = text.cut_text(`"is_on":false`)
  expect json.try_decode<Saved>(start + `"is_on":true` + (rest else panic("one is off"))) is none
}

test "during an outage only the cut's schedule can be edited, and only until the cut" {
  schedule: Change = :edit_plant(:schedule_cut(Moment.from_seconds(600)), workshop())
  var saved = after([:begin_run, stop_app(), schedule])
  expect saved.apply(:edit_plant(:set_at_once(2), workshop()), 0) fails :not_now
  for event in [Event.power_cut, Event.power_back] {
    saved = after([:begin_run, :report(event, none)])
    expect saved.apply(schedule, 0) fails :not_now
  }

  saved = after([:begin_rehearsal])
  expect saved.apply(schedule, 0) fails :not_now
}

test "a form is told of another tab before a fault, and any other edit is told of the fault" {
  seen = workshop()
  var saved = after([
    :edit_plant(:put_battery(Battery { ..seen.batteries[1], health: 90 }), seen),
    :edit_plant(:put_machine(Machine { ..seen.machines[3], watts: 50 }), seen),
  ])

  misnamed = Machine { ..seen.machines[3], name: "App" }
  expect saved.apply(:edit_plant(:put_machine(misnamed), seen), 0) fails :out_of_date
  expect saved.apply(:edit_plant(:remove(201), seen), 0) fails :unsound(:no_battery("Camera"))
  expect saved.apply(:edit_plant(:remove(3), seen), 0) fails :out_of_date
}
