// What the scheduled cut means for a shutdown.
import locale
import ../rules/deadline
import ../rules/outage { Outage, Time }
import ../rules/shutdown { Plan }
import ../state
import ./words

pub view WhenToBegin(cut: Time, shutdown_minutes: Int) {
  if deadline.beginning(cut, shutdown_minutes, state.now) is some(begins) {
    <p class="schedule alert">
      <b>"Begin by {words.time_from_now(begins, state.now)}"</b>
      " for the last machine to be off at the cut."
    </p>
  } else if deadline.margin(cut, state.now + 60 * shutdown_minutes, state.now) is :late(minutes) {
    <p class="schedule alert danger">
      "If you begin now, you'll finish {words.minutes(minutes)} late."
    </p>
  } else {
    <p class="schedule alert warning">"The scheduled cut has passed."</p>
  }
}

pub view Margin(cut: Time, outage: Outage, plan: Plan) {
  match deadline.margin(cut, plan.ends() else state.now, state.now) {
    :to_spare(minutes) => <p class="schedule alert">
      "You have " <b>"{words.minutes(minutes)} to spare"</b> " before the cut."
    </p>
    :late(minutes) => <p class="schedule alert danger" tabindex="0">
      <b>"You'll finish {words.minutes(minutes)} late"</b>
      ", with {locale.list(outage.names(deadline.caught_by(cut, plan.steps)))} still running at the cut."
    </p>
    :passed => <p class="schedule alert warning" role="alert">
      <b>"Has the power been cut?"</b>
      " It was due by now. The batteries are counted only once you press The power is cut."
    </p>
  }
}
