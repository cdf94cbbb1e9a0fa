// All that the page saves, and the changes that can be made to it. Once machines are dark, a real
// outage's roll call is the only record of what to restart, so the claims say when it can be lost.
import json { Json }
import ./charge { Cut }
import ./comparison
import ./edits { Edit }
import ./faults { Fault, SoundPlant }
import ./older_saves
import ./outage { Outage, Time, Unit, has_same_marks, is_same_outage }
import ./plant { Plant }
import ./rehearsal
import ./run { Event, Run }

pub type Saved { pub readonly plant: SoundPlant, pub readonly run: Run? = none }
  // An outage has the plant's own batteries and roll call, with no machine left out.
  claim if @run is some(current) {
    current.outage.batteries == @plant.batteries
      and current.outage.units.size == @plant.machines.size
      and every at, unit in current.outage.units { unit.machine == @plant.machines[at] }
  }
  // However old the outage is, its machines all have their comebacks.
  claim if @run is some(current) { current.comebacks.size == current.outage.units.size }

// A Saved as the browser holds it, which an earlier version may have written.
pub data Stored { plant: SoundPlant, run: Run? = none }
pub Stored is Json

pub Saved is StandIn {
  fn stand_in(self) -> Stored { Stored { plant: @plant, run: @run } }

  fn from_stand_in(take stored: Stored) -> Saved? {
    if edit stored.run is some(run) {
      if not is_outage_of(run.outage, stored.plant) { return none }
      older_saves.repair_on_reading(edit run)
    }

    Saved { plant: stored.plant, run: stored.run }
  }
}

fn is_outage_of(outage: Outage, plant: Plant) -> Bool {
  outage.batteries == plant.batteries and outage.units.map(it => it.machine) == plant.machines
}

pub fn Saved.new(take plant: SoundPlant) -> Saved { Saved { plant } }

// A Saved as it's read when its outage can't be.
pub data SavedPlant { plant: SoundPlant }
pub SavedPlant is Json

// `end` is for a run that has nothing to lose, and `discard` for one that the technician has agreed
// to lose. That, `undo`, `edit_plant` and a `report` that answers a question say what they expect
// to find, since another tab may have moved on.
pub type Change =
  | edit_plant(wanted: Edit, seen: Plant)
  | begin_run
  | begin_rehearsal
  | play(seconds: Size)
  | report(event: Event, asked_about: Run?)
  | end
  | discard(Run, Ending)
  | undo(from: Saved, to: Saved)

pub type Ending = finished | abandoned

pub type Refusal = unsound(Fault) | out_of_date | not_now

spec fn Saved.real_run(self) -> Run? {
  if @run?.rehearsal_time is none { @run } else { none }
}

// The only three ways to forget a real outage.
spec fn may_forget(run: Run, change: Change) -> Bool {
  match change {
    :end => run.seen_on is some(ticked)
      and every unit in run.outage.units { ticked.has(unit.machine.id) == unit.machine.is_on }
    :discard(agreed, _) => agreed == run
    :undo(_, _) => run.cut is none
      and run.outage.phase == :shutdown
      and every unit in run.outage.units { unit.is_up() or not unit.machine.is_on }
    else => false
  }
}

spec fn has_moved(before: Unit, after: Unit) -> Bool {
  after.state != before.state or after.is_up() != before.is_up()
}

pub fn Saved.apply(edit self, change: Change, clock: Time) {
  claim if fails { self == old self }
  claim if (old self).real_run() is some(before) and not may_forget(before, change) {
    @real_run() is some(after) and is_same_outage(before.outage, after.outage)
  }

  // Nor is one begun afresh, or played. Only a report, an Undo or a new schedule changes anything.
  claim if (old self).real_run() is some(before) and not may_forget(before, change) {
    change is :report(_, _) | :undo(_, _) | :edit_plant(:schedule_cut(_), _) or self == old self
  }

  // Scheduling the cut changes nothing else, so it changes no order and no battery's figures.
  claim if change is :edit_plant(:schedule_cut(moment), _) and succeeds {
    @run == old @run and @plant == Plant { ..old @plant, scheduled_cut: moment }
  }

  claim if change is :undo(from, to) and succeeds { old self == from and self == to }

  // An answer reaches a real outage only if it's still the one that the question was about.
  claim if change is :report(_, some(asked)) and (old self).real_run() is some(before) {
    fails or asked == before
  }

  // An edit overwrites or removes only what the technician had seen.
  claim if change is :edit_plant(_, seen) {
    every circuit in old @plant.circuits {
      @plant.circuits.has(circuit) or seen.circuits.has(circuit)
    }
      and every battery in old @plant.batteries {
        @plant.batteries.has(battery) or seen.batteries.has(battery)
      }
      and every machine in old @plant.machines {
        @plant.machines.has(machine) or seen.machines.has(machine)
      }
      and (@plant.at_once == old @plant.at_once or seen.at_once == old @plant.at_once)
      and (@plant.scheduled_cut == old @plant.scheduled_cut
        or seen.scheduled_cut == old @plant.scheduled_cut)
  }

  // What has gone since the technician began an edit stays gone, unless they replace the whole
  // plant.
  claim if change is :edit_plant(wanted, seen) and wanted is not :replace(_) {
    every circuit in seen.circuits {
      @plant.circuit(circuit.id) is none or (old @plant).circuit(circuit.id) is not none
    }
      and every battery in seen.batteries {
        @plant.battery(battery.id) is none or (old @plant).battery(battery.id) is not none
      }
      and every machine in seen.machines {
        @plant.machine(machine.id) is none or (old @plant).machine(machine.id) is not none
      }
  }

  // Nothing but an edit or an Undo touches the machines and batteries that were entered.
  claim if change is not :edit_plant(_, _) | :undo(_, _) {
    @plant.machines == old @plant.machines and @plant.batteries == old @plant.batteries
  }

  // Finishing a real outage clears the scheduled cut. Abandoning one, or a rehearsal, keeps it.
  claim if change is not :edit_plant(_, _) | :undo(_, _) and succeeds {
    is_finished = change is :end | :discard(_, :finished) and (old self).real_run() is not none
    @plant.scheduled_cut == if is_finished { none } else { old @plant.scheduled_cut }
  }

  // A number that's changed during an outage doesn't outlast it, and each begins with the plant's.
  claim change is :edit_plant(_, _) | :undo(_, _) or @plant.at_once == old @plant.at_once
  claim if change is :begin_run | :begin_rehearsal and succeeds { @run?.at_once == @plant.at_once }

  // A move that the run allows is neither refused nor dropped.
  claim if change is :report(:move(move, at), none) and old @run is some(before) {
    succeeds == (before.seen_on is none and before.outage.allows(move, at))
      and (fails
        or (@run is some(after) and has_moved(before.outage.units[at], after.outage.units[at])))
  }

  // An outage begins with no machine marked, and only a dead battery or Undo changes the marks.
  claim if change is not :report(:battery_dead(_), _) | :undo(_, _) and @run is some(after) {
    if old @run is some(before) {
      has_same_marks(before.outage, after.outage)
    } else {
      every unit in after.outage.units { not unit.lost_power }
    }
  }

  // The technician isn't trapped in an outage either.
  claim if old @run is some(before) and change is :end | :discard(_, _) {
    if may_forget(before, change) { succeeds and @run is none }
  }

  match change {
    :edit_plant(wanted, seen) if @can_edit(wanted) => @plant = edited(@plant, wanted, seen)
    :begin_run | :begin_rehearsal if @run is none => {
      outage = Outage.begin(@plant, clock) else fail Refusal.not_now
      var run = Run(outage, at_once: @plant.at_once)

      // A rehearsal supposes the worst, which is that the power is cut before anything is off.
      if change is :begin_rehearsal { (run.cut, run.rehearsal_time) = (Cut { at: clock }, clock) }
      @run = run
    }
    :play(seconds) if @run is some(before) and before.rehearsal_time is some(now) => {
      var run = copy before
      older_saves.repair_before_event(edit run, now)
      rehearsal.advance(edit run, seconds)
      if run == before { fail Refusal.not_now }
      @run = run
    }
    :report(event, asked_about) if @run is some(before) => {
      // A rehearsal plays on behind a question.
      if before.rehearsal_time is none and asked_about is some(asked) and asked != before {
        fail Refusal.out_of_date
      }

      now = before.rehearsal_time else clock
      var run = copy before
      older_saves.repair_before_event(edit run, now)
      if not run.apply(event, now) { fail Refusal.not_now }
      @run = run
    }
    :end if @run is some(run) and has_nothing_to_lose(run) => @forget_run(:finished)
    :discard(agreed, ending) if @run == agreed => @forget_run(ending)
    :undo(from, to) if self == from and @can_go_back_to(to) => self = to
    else => fail Refusal.not_now
  }
}

fn Saved.can_edit(self, wanted: Edit) -> Bool {
  run = @run else return true
  wanted is :schedule_cut(_) and run.awaits_cut()
}

// `seen` is the plant as it was when the technician began the edit.
fn edited(plant: Plant, wanted: Edit, seen: Plant) -> SoundPlant {
  after = edits.apply(copy plant, wanted)
  is_overtaken = undoes_another_tab(plant, after, seen, may_restore: wanted is :replace(_))

  // Mending a form's fault would be no use if it's overtaken too, so that's the thing to say.
  if is_overtaken and wanted.is_saving_form() { fail Refusal.out_of_date }
  if faults.find(after) is some(fault) { fail Refusal.unsound(fault) }
  if is_overtaken { fail Refusal.out_of_date }
  after
}

// Whether going from `before` to `after` takes back a change that was made since `seen`. This goes
// by the plants alone, so it covers any kind of edit. Only a new field of Plant has to join it.
fn undoes_another_tab(before: Plant, after: Plant, seen: Plant, may_restore: Bool = false) -> Bool {
  loses_unseen(before.circuits, after.circuits, seen.circuits)
    or loses_unseen(before.batteries, after.batteries, seen.batteries)
    or loses_unseen(before.machines, after.machines, seen.machines)
    or loses_unseen([before.at_once], [after.at_once], [seen.at_once])
    or loses_unseen([before.scheduled_cut], [after.scheduled_cut], [seen.scheduled_cut])
    or (not may_restore and restores_removed(before, after, seen))
}

fn loses_unseen<T: Equal>(before: [T], after: [T], seen: [T]) -> Bool {
  before.any(it => not after.has(it) and not seen.has(it))
}

fn restores_removed(before: Plant, after: Plant, seen: Plant) -> Bool {
  seen.circuits.any(it => before.circuit(it.id) is none and after.circuit(it.id) is not none)
    or seen.batteries.any(it => before.battery(it.id) is none and after.battery(it.id) is not none)
    or seen.machines.any(it => before.machine(it.id) is none and after.machine(it.id) is not none)
}

fn has_nothing_to_lose(run: Run) -> Bool {
  if run.rehearsal_time is not none { return true }
  seen_on = run.seen_on else return false
  not comparison.verdicts(run.outage, seen_on).any(it => it.is_difference)
}

// A limit that was corrected during a real outage is kept for the next one.
fn Saved.forget_run(edit self, ending: Ending) {
  ended = @run.take() else return
  if ended.rehearsal_time is not none { return }
  if ending == :finished { @plant.scheduled_cut = none }
  corrected = SoundPlant.of(Plant { ..copy @plant, circuits: ended.outage.circuits })
  if corrected is some(plant) { @plant = plant }
}

fn Saved.can_go_back_to(self, earlier: Saved) -> Bool {
  run = @run else return true
  if run.rehearsal_time is not none or is_untouched(run) { return true }
  Plant { ..copy earlier.plant, scheduled_cut: @plant.scheduled_cut } == @plant
    and earlier.run is some(before)
    and before.rehearsal_time is none
}

fn is_untouched(run: Run) -> Bool {
  run.cut is none
    and run.outage.phase == :shutdown
    and run.outage.units.all(it => it.is_up() or not it.was_on())
}
