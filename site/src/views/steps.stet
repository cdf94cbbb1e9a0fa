// Parts that the shutdown and the restart share.
import ../rules/outage { Unit }
import ../state
import ./words

// How far a machine is through shutting down or starting.
pub view Progress(unit: Unit) {
  live elapsed = state.now - unit.since
  live expected = unit.due() - unit.since

  <progress
    aria-label="Time taken by {unit.machine.name}"
    value={@elapsed.clamp(0, @expected)}
    max={@expected}
  ></progress>
  <p class="elapsed muted">
    "{words.stopwatch(@elapsed)} of about {words.stopwatch(@expected)}"
    if @elapsed > @expected { ", so check on it" }
  </p>
}

pub fn status(unit: Unit) -> Text {
  match unit.state {
    :on => words.watts(unit.draw())
    :stopping => "Stopping, {words.watts(unit.draw())}"
    :starting => "Starting, {words.watts(unit.draw())}"
    :stray => "Found running, {words.watts(unit.draw())}"
    :failed => "Didn't start"
    :off => if unit.was_on() { "Dark" } else { "Off beforehand" }
  }
}
