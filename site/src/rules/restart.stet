// Plans a staggered restart, by playing the rest of it through on a copy of the Outage.
import ./headroom { Lookahead }
import ./outage { Move, Outage, Time, load_on }

pub data Step { key at: Size, begins: Time, ends: Time }

// Why a machine that's down shouldn't be started yet. Only the last is advice, and not a rule.
pub type Hold = needs(List<Size>) | no_room | crowds_out(Size)

// What each circuit carries for a while, in the order of the outage's circuits.
pub data Span { begins: Time, ends: Time, loads: List<Int> }

// Those that are `ready` can all be started now, together. A machine that's down has no step if it
// can't be started as things stand.
pub data Plan { ready: List<Size>, steps: List<Step>, spans: List<Span>, holds: Map<Size, Hold> }

pub fn Plan.step_for(self, at: Size) -> Step? { @steps.first_where(it => it.at == at) }

// The name of a machine that there would be no room for, if this one were started now.
pub fn Plan.crowded_out_by(self, at: Size, outage: Outage) -> Text? {
  if @holds.get(at) is some(:crowds_out(other)) { return outage.units[other].machine.name }
  none
}

pub fn plan(outage: Outage, now: Time) -> Plan {
  down = outage.positions_where(it => it.was_on() and (it.needs_start() or it.is_stray()))
  ahead = Lookahead(outage, down)
  var holds = Map<Size, Hold>()
  for at in down {
    if hold_on(at, outage, ahead) is some(hold) { holds[at] = hold }
  }

  // Those that most others are waiting for go first, and then the hardest to fit.
  queue = down.sorted_by(at => (-ahead.user_count(at), -outage.units[at].machine.start_watts))
  var trial = Trial { outage, ahead, queue, time: now, steps: under_way(outage, now) }
  ready = trial.start_what_fits()
  while trial.wait_for_next() { _ = trial.start_what_fits() }
  Plan { ready, steps: trial.steps, spans: trial.spans, holds }
}

fn under_way(outage: Outage, now: Time) -> List<Step> {
  starting = outage.positions_where(it => it.state == :starting)
  starting
    .map(at => Step { at, begins: outage.units[at].since, ends: max(outage.units[at].due(), now) })
    .sorted_by(it => it.begins)
}

// The copy that a plan is played through on.
type Trial {
  outage: Outage,
  ahead: Lookahead,
  queue: List<Size>,
  time: Time,
  steps: List<Step>,
  spans: List<Span> = [],
}

fn Trial.start_what_fits(edit self) -> List<Size> {
  var started = List<Size>()
  for at in @queue {
    if @outage.units[at].state != :off or not @outage.allows(:start, at) { continue }
    if @ahead.crowded_out_by(at) is none and @outage.make(:start, at, @time) {
      @ahead.note_start(at)
      @steps.push(Step { at, begins: @time, ends: @outage.units[at].due() })
      started.push(at)
    }
  }

  started
}

// Returns false if there's nothing to wait for.
fn Trial.wait_for_next(edit self) -> Bool {
  ends = max(@time, next_due(@outage) else return false)
  loads = @outage.circuits.map(it => load_on(@outage.units, it.id))
  @spans.push(Span { begins: @time, ends, loads })
  @time = ends
  confirm_due(edit @outage, ends)
  true
}

fn hold_on(at: Size, outage: Outage, ahead: Lookahead) -> Hold? {
  missing = outage.positions_where(it => not it.is_up() and outage.units[at].needs(it))
  if not missing.is_empty() { return :needs(missing) }
  if outage.units[at].is_running() { return none }
  if not outage.allows(:start, at) { return :no_room }
  :crowds_out(try ahead.crowded_out_by(at))
}

// The machines that are waiting for the technician to say that they're off, or up.
fn awaited(outage: Outage) -> List<Size> {
  running = outage.positions_where(it => it.is_running())
  running.filter(at => outage.allows(:confirm_off, at) or outage.allows(:confirm_on, at))
}

pub fn next_due(outage: Outage) -> Time? { awaited(outage).map(at => outage.units[at].due()).min() }

// What would be reported by now, if each machine took just as long as was entered.
pub fn due_reports(outage: Outage, now: Time) -> List<(Move, Size)> {
  due = awaited(outage).filter(at => outage.units[at].due() <= now)
  due.map(
    at => (if outage.units[at].state == :stopping { Move.confirm_off } else { Move.confirm_on }, at)
  )
}

fn confirm_due(edit outage: Outage, now: Time) {
  for (move, at) in due_reports(outage, now) { _ = outage.make(move, at, now) }
}

// The restart list, with those that are back first, and those that have no step last.
pub fn listed(outage: Outage, found: Plan) -> List<Size> {
  claim every at in result { at < outage.units.size }
  claim every at, unit in outage.units {
    result.count(it => it == at) == if unit.machine.is_on { 1 } else { 0 }
  }

  var ranks = outage.units.map(it => if it.state == :on { -1 } else { Int(found.steps.size) })
  for rank, step in found.steps { ranks[step.at] = rank }
  outage.restart_list(ranks)
}
