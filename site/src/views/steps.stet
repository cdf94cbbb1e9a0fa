// Parts that the screens of an outage share.
import icons { Icon }
import ../rules/outage { Unit }
import ../state
import ./words

// How far a machine is through shutting down or starting.
pub view Progress(unit: Unit) {
  live elapsed = state.now - unit.since
  live expected = unit.due() - unit.since

  <progress
    aria-label="Time taken by {unit.machine.name}"
    value={@elapsed.clamp(0, @expected)}
    max={@expected}
  ></progress>
  <p class="elapsed muted">
    "{words.stopwatch(@elapsed)} of about {words.stopwatch(@expected)}"
    if @elapsed > @expected { ", so check on it" }
  </p>
}

// Waits to be told how a stop has ended.
pub view StopOutcome(unit: Unit, at: Size) {
  <button class="primary large" on.click={state.report(:move(:confirm_off, at))}>
    "{unit.machine.name} is off"
  </button>
  <button class="ghost small" on.click={state.report(:move(:resume, at))}>
    "It didn't shut down"
  </button>
}

// Waits to be told how a start has ended.
pub view StartOutcome(unit: Unit, at: Size) {
  <Progress unit={unit}/>
  <button class="primary large" on.click={state.report(:move(:confirm_on, at))}>
    "{unit.machine.name} is up"
  </button>
  <button
    class="ghost small"
    aria-label="{unit.machine.name} didn't start"
    on.click={state.report(:move(:give_up, at))}
  >
    "It didn't start, and is off again"
  </button>
}

pub view CutAgain() {
  if state.current_run is some(run) and run.can_cut_again() {
    <button on.click={state.report(:cut_again)}>
      <Icon name={icons.zap_off}/>"The power is cut again"
    </button>
  }
}

pub fn status(unit: Unit) -> Text {
  match unit.state {
    :on if unit.stray == :orphaned => "Lost what it needs, {words.watts(unit.draw())}"
    :on if unit.stray == :found => "Found running, {words.watts(unit.draw())}"
    :on => words.watts(unit.draw())
    :stopping => "Stopping, {words.watts(unit.draw())}"
    :starting => "Starting, {words.watts(unit.draw())}"
    :failed => "Didn't start"
    :off => if unit.was_on() { "Dark" } else { "Off beforehand" }
  }
}
