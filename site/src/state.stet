// What's saved in the browser. Other files can read it, and change it only by the functions here.
import storage
import extra/undo
import widgets/toasts
import ./rules/edits { Edit }
import ./rules/example
import ./rules/outage { Time }
import ./rules/plant { Plant }
import ./rules/run { Event, Run }
import ./rules/saved { Change, Ending, Refusal, Saved, SavedPlant }

pub const rehearsal_speed = 40

const storage_key = "power-down"

// This is only read. It gives `slot` the plant to fall back on.
live fallback = storage.slot(storage_key, SavedPlant { plant: example.press_shop() }, area: :unsent)

// The browser may well lose its own power, and the area :unsent outlasts that.
live slot = storage.slot(
  storage_key,
  Saved(@fallback.value.plant),
  area: :unsent,
  on.outside_change: @history.clear(),
)

var history = undo.History<Saved>.new(max_steps: 100)
var clock = read_clock()
pub var is_playing = false

pub live plant = @slot.value.plant
pub live current_run = @slot.value.run
pub live scheduled_cut = @plant.scheduled_cut?.seconds()
pub live is_rehearsal = @current_run?.rehearsal_time is not none
pub live now = @current_run?.rehearsal_time else @clock
pub live is_unreadable = @slot.is_unreadable
pub live is_plant_unreadable = @fallback.is_unreadable
pub live has_save_failed = @slot.has_failed
pub live can_undo = @history.can_undo()

fn read_clock() -> Time { Clock.now().ms() / 1000 }

task tick {
  run while @current_run is not none or @scheduled_cut is not none

  loop {
    @clock = read_clock()
    await sleep(250ms)
  }
}

task play_rehearsal {
  run while @is_playing and @is_rehearsal

  loop {
    await sleep(250ms)
    _ = save(:play(rehearsal_speed / 4)) catch _ { continue }
  }
}

pub fn toggle_playing() { @is_playing = not @is_playing }

// Makes a change to the newest saved value, even if this tab hasn't heard of it yet. Returns the
// value that it replaced.
fn save(change: Change) -> Saved {
  time = read_clock()
  @clock = time
  @slot.change(newest => {
    before = copy newest
    newest.apply(change, time)
    before
  })
}

// Saves a change, as one step for Undo. Returns why it was refused, if it was.
fn take_step(change: Change) -> Refusal? {
  before = save(change) catch refusal { return refusal }
  if before != @slot.value { @history.record(before) }
  none
}

pub fn undo_last() {
  @is_playing = false
  var earlier = copy @slot.value
  if @history.undo(edit earlier) {
    _ = save(:undo(copy @slot.value, earlier)) catch _ { @history.clear() }
  }
}

// `seen` is the plant as it was when the technician began the change. Returns why that was refused,
// if it was.
pub fn edit_plant(change: Edit, take seen: Plant) -> Text? {
  match try take_step(:edit_plant(change, seen)) {
    :unsound(fault) => fault.explain()
    :out_of_date =>
      "That would overwrite a change from another tab. Look at that first, and start again."
    :not_now => "The plant can't be changed during an outage."
  }
}

pub fn begin_run() { _ = take_step(:begin_run) }

pub fn begin_rehearsal() {
  if take_step(:begin_rehearsal) is none { @is_playing = true }
}

// Returns false if the event was refused.
pub fn report(event: Event) -> ignorable Bool { take_step(:report(event, none)) is none }

// Reports what the technician has said yes to, unless the run has changed since they were asked.
pub fn report_agreed(event: Event, asked_about: Run) {
  if take_step(:report(event, asked_about)) == :out_of_date {
    toasts.show("The outage changed in another tab, so that wasn't done.", kind: :error)
  }
}

// Ends a rehearsal, or an outage whose second roll call matches its first.
pub fn end_run() { _ = take_step(:end) }

// Forgets a run that the technician has agreed to lose, unless it has changed since they were
// asked.
pub fn discard_run(agreed: Run, ending: Ending) {
  if take_step(:discard(agreed, ending)) is not none and @current_run is not none {
    toasts.show("The outage changed in another tab, so it has been kept.", kind: :error)
  }
}
