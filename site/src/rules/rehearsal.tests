import ./fixtures { as_rehearsal, cut_run, dark_run, line, workshop }
import ./run { Event }

test "a rehearsal checks a stray once what it needs is up, and its clock never goes back" {
  var run = as_rehearsal(dark_run(workshop()))
  for event in [Event.compare, Event.seen(1, true), Event.back_to_restart] {
    expect run.apply(event, 0)
  }

  for _ in 0..60 {
    before = run.rehearsal_time else panic("it's a rehearsal")
    advance(edit run, 10)
    expect run.rehearsal_time is some(after) and after >= before
  }

  expect run.outage.units.all(it => it.was_on() == it.is_up())
}

test "a rehearsal keeps to the timetable" {
  var run = as_rehearsal(cut_run(line(2), at_once: 2))
  for _ in 0..100 { advance(edit run, 7) }

  // These are the PCs, the server, the camera and the switch.
  expect run.outage.dark_times(0) == [2, 4, 6, 9, 4, 10].map(it => 60 * it)
}

test "a rehearsal notes when each machine came back" {
  var run = as_rehearsal(dark_run(workshop()))
  for _ in 0..100 { advance(edit run, 7) }

  // These are the switch, the database, the app, the camera and the spare.
  expect run.came_back() == [some(60), some(300), some(480), some(600), none]
}
