// What's saved in the browser. Other files can read it, and change it only by the functions here.
import json { Json }
import storage
import extra/undo
import ./rules/charge { Cut }
import ./rules/edits { Edit }
import ./rules/example
import ./rules/faults { SoundPlant }
import ./rules/outage { Outage, Time }
import ./rules/plant { Plant }
import ./rules/rehearsal
import ./rules/run { Event, Run }

pub const rehearsal_speed = 40

data Saved { plant: SoundPlant, run: Run? = none }
Saved is Json

// The browser may well lose its own power, and the area :unsent outlasts that.
live slot = storage.slot(
  "power-down",
  Saved { plant: example.press_shop() },
  area: :unsent,
  on.outside_change: @history.clear(),
)

var history = undo.History<Saved>.new(max_steps: 100)
var clock = read_clock()
pub var is_playing = false

pub live plant = @slot.value.plant
pub live current_run = @slot.value.run
pub live is_rehearsal = @current_run?.rehearsal_time is not none
pub live now = @current_run?.rehearsal_time else @clock
pub live is_unreadable = @slot.is_unreadable
pub live can_undo = @history.can_undo()

fn read_clock() -> Time { Clock.now().ms() / 1000 }

task tick {
  run while @current_run is not none

  loop {
    @clock = read_clock()
    await sleep(250ms)
  }
}

task play_rehearsal {
  run while @is_playing and @is_rehearsal

  loop {
    await sleep(250ms)
    var played = copy (@current_run else return)
    rehearsal.advance(edit played, rehearsal_speed / 4)
    if played != @current_run { @slot.set(Saved { plant: @plant, run: played }) }
  }
}

pub fn toggle_playing() { @is_playing = not @is_playing }

// Saves a change, as one step for Undo.
fn save(saved: Saved) {
  if saved == @slot.value { return }
  @history.record(@slot.value)
  @slot.set(saved)
}

pub fn undo_last() {
  @is_playing = false
  var saved = copy @slot.value
  if @history.undo(edit saved) { @slot.set(saved) }
}

// Returns why the change was refused, if it was.
pub fn edit_plant(change: Edit) -> Text? {
  if @current_run is not none { return "The plant can't be changed during an outage." }
  changed = edits.apply(@plant, change) catch fault { return fault.explain() }
  save(Saved { ..@slot.value, plant: changed })
  none
}

pub fn begin_run() {
  @clock = read_clock()
  outage = Outage.begin(@plant, @clock) else return
  save(Saved { plant: @plant, run: Run { outage } })
}

// A rehearsal supposes the worst, which is that the power is cut before anything is off.
pub fn begin_rehearsal() {
  at = read_clock()
  outage = Outage.begin(@plant, at) else return
  save(Saved { plant: @plant, run: Run { outage, cut: Cut { at }, rehearsal_time: at } })
  @is_playing = true
}

// Returns false if the event was refused.
pub fn report(event: Event) -> ignorable Bool {
  var changed = copy (@current_run else return false)
  @clock = read_clock()
  if not changed.apply(event, @now) { return false }
  save(Saved { plant: @plant, run: changed })
  true
}

// A limit that was corrected during a real outage is kept for the next one.
pub fn end_run() {
  ended = @current_run else return
  corrected = SoundPlant.of(Plant { ..@plant, circuits: ended.outage.circuits })
  save(Saved { plant: if @is_rehearsal { @plant } else { corrected else @plant }, run: none })
}
