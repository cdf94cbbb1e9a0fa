import ./charge { Cut }
import ./fixtures { begun, dark, line, workshop }

test "a rehearsal checks a stray once what it needs is up, and its clock never goes back" {
  var run = Run { outage: dark(workshop()), rehearsal_time: 0 }
  run.outage.record_seen([1], 0)
  for _ in 0..60 {
    before = run.rehearsal_time else panic("it's a rehearsal")
    advance(edit run, 10)
    expect run.rehearsal_time is some(after) and after >= before
  }

  expect run.outage.units.all(it => it.was_on() == (it.state == :on))
}

test "a rehearsal keeps to the timetable" {
  var run = Run { outage: begun(line(2)), cut: Cut { at: 0 }, rehearsal_time: 0, at_once: 2 }
  for _ in 0..100 { advance(edit run, 7) }

  // These are the PCs, the server, the camera and the switch.
  expect run.outage.dark_times(0) == [2, 4, 6, 9, 4, 10].map(it => 60 * it)
}

test "a rehearsal notes when each machine came back" {
  var run = Run { outage: dark(workshop()), rehearsal_time: 0 }
  for _ in 0..100 { advance(edit run, 7) }

  // These are the switch, the database, the app, the camera and the spare.
  expect run.came_back() == [some(60), some(300), some(480), some(600), none]
}
