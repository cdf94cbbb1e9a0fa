import ./fixtures { dark, workshop }

test "a rehearsal checks a stray once what it needs is up, and its clock never goes back" {
  var run = Run { outage: dark(workshop()), rehearsal_time: 0 }
  run.outage.record_seen([1], 0)
  for _ in 0..60 {
    before = run.rehearsal_time else panic("it's a rehearsal")
    advance(edit run, 10)
    expect run.rehearsal_time is some(after) and after >= before
  }

  expect run.outage.units.all(it => it.was_on() == (it.state == :on))
}
