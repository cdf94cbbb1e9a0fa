// What the scheduled cut means for a shutdown.
import ../rules/deadline
import ../rules/outage { Time }
import ../state
import ./words

pub view WhenToBegin(cut: Time, shutdown_minutes: Int) {
  if deadline.beginning(cut, shutdown_minutes, state.now) is some(begins) {
    <p class="schedule alert">
      <b>"Begin by {words.time_from_now(begins, state.now)}"</b>
      " for the last machine to be off at the cut."
    </p>
  } else if deadline.margin(cut, state.now + 60 * shutdown_minutes, state.now) is :late(minutes) {
    <p class="schedule alert danger">
      "If you begin now, you'll finish {words.minutes(minutes)} late."
    </p>
  } else {
    <p class="schedule alert warning">"The scheduled cut has passed."</p>
  }
}
