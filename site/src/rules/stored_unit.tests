import json

const machine =
  `{"id":0,"name":"Switch","kind":"switch","battery":200,"watts":100,"start_watts":100,`
    + `"stop_minutes":1,"start_minutes":1,"relies_on":[],"is_on":true}`

// A unit's JSON, with these fields after its machine and its circuit.
fn stored(fields: Str) -> Text { "\{\"machine\":{machine},\"circuit\":100,{fields}}" }

fn read(fields: Str) -> Unit {
  json.try_decode<Unit>(stored(fields)) else panic("it's sound")
}

test "each kind of stray is read, and written back, in the layout that it has always had" {
  cases: List<(Str, State, Stray?)> = [
    (`"state":"on","since":9,"lost_power":false,"is_orphan":false`, :on, none),
    (`"state":"stray","since":9,"lost_power":false,"is_orphan":false`, :on, :found),
    (`"state":"stray","since":9,"lost_power":false,"is_orphan":true`, :on, :orphaned),
    (`"state":"starting","since":9,"lost_power":true,"is_orphan":true`, :starting, :orphaned),
    (
      `"state":"stopping","since":9,"before_stop":{"was_stray":true,"since":5},"lost_power":false,"is_orphan":false`,
      :stopping,
      :found,
    ),
  ]

  for (fields, state, stray) in cases {
    unit = read(fields)
    expect unit.state == state and unit.stray == stray and json.encode(unit) == stored(fields)
  }
}

test "a machine that lost what it needs while it was stopping is read as an orphan" {
  unit = read(
    `"state":"stopping","since":9,"before_stop":{"was_stray":false,"since":5},"is_orphan":true`
  )
  expect unit.stray == :orphaned and unit.since_before_stop == 5
}

test "a flag that was left over from earlier in the outage makes no stray" {
  state = each("on", "off", "failed", "starting")
  was_stray = `"since":9,"before_stop":{"was_stray":true,"since":5}`
  expect not read("\"state\":\"{state}\",{was_stray},\"is_orphan\":{state != "starting"}")
    .is_stray()
}
