// Leads the restart, starting as many machines at once as the circuits have room for.
import icons { Icon }
import widgets/dialog
import ../rules/outage { Outage, load_on }
import ../rules/restart { Hold, Plan }
import ../state
import ./charts { LoadCharts }
import ./circuit_board { CircuitBoard }
import ./steps { CutAgain, StartOutcome, StopOutcome }
import ./words

pub view Restart(outage: Outage, has_started: Bool) {
  live plan = restart.plan(outage, state.now)
  live listed = restart.listed(outage, @plan)
  live unlisted = outage.positions_where(it => not it.was_on())
  live current = (@listed + @unlisted).filter(at => is_current(at, outage, @plan))
  live back = @listed.count(at => outage.units[at].is_up())

  <div class="workspace">
    <div class="guide stack" tabindex="-1">
      if not has_started {
        button = if @current.is_empty() { "Compare with before" } else { "Compare early" }
        <p class="alert warning">
          "If any machine came on by itself, let it finish starting, and then tick it on {button}."
        </p>
      }
      for at in @current { <CurrentStep outage={outage} plan={@plan} at={at}/> }
      if @current.is_empty() {
        <Ending missing={@listed.count(at => not outage.units[at].is_running())}/>
      }
      for unit in outage.units.filter(it => it.state == :on and not it.was_on())
          key unit.machine.id {
        <p class="finding alert warning">
          "{unit.machine.name} shouldn't be on. Its {words.watts(unit.draw())} count until you untick it on Compare."
        </p>
      }
      <section class="panel">
        <h2>"Restart list"</h2>
        <ol class="steps">
          for at in @listed { <Entry outage={outage} plan={@plan} at={at}/> }
        </ol>
      </section>
    </div>
    <div class="stack">
      <div class="toolbar row">
        <span role="status"><b>"{@back} of {@listed.size}"</b>" back on"</span>
        if not @current.is_empty() and not outage.units.any(it => it.is_changing()) {
          <button class="ghost" on.click={state.report(:compare)}>"Compare early"</button>
        }
        <CutAgain/>
      </div>
      <CircuitBoard outage={outage}/>
      <LoadCharts circuits={outage.circuits} spans={@plan.spans}/>
    </div>
  </div>
}

// Whether a machine needs the technician now.
fn is_current(at: Size, outage: Outage, plan: Plan) -> Bool {
  match outage.units[at].state {
    :stopping | :starting | :failed => true
    :off => plan.ready.has(at)
    :on => outage.allows(:confirm_on, at)
  }
}

view CurrentStep(outage: Outage, plan: Plan, at: Size) {
  live unit = outage.units[at]
  live name = @unit.machine.name

  <section class="panel now">
    <p class="eyebrow">
      if @unit.state == :off { "Ready to start" } else { {steps.status(@unit)} }
    </p>
    <h2 class="headline">{@name}</h2>
    match @unit.state {
      :starting => <StartOutcome unit={@unit} at={at}/>
      :on => {
        <p class="muted">
          "It was running without something that it needs, so check that it works."
        </p>
        <button class="primary large" on.click={state.report(:move(:confirm_on, at))}>
          "{@name} is up"
        </button>
      }
      :stopping => {
        <p class="muted">"It was still shutting down when the restart began."</p>
        <StopOutcome unit={@unit} at={at}/>
      }
      else => {
        <p class="muted">{surge(outage, at)}</p>
        <button
          class="primary large"
          disabled={not outage.allows(:start, at)}
          on.click={start(at, plan.crowded_out_by(at, outage))}
        >
          if @unit.state == :failed { "Try {@name} again" } else { "Start {@name}" }
        </button>
      }
    }
  </section>
}

fn surge(outage: Outage, at: Size) -> Text {
  unit = outage.units[at]
  circuit = outage.circuit_of(unit)
  peak = load_on(outage.units, circuit.id) + unit.machine.start_watts
  "Starting it takes {circuit.name} to {peak.with_commas()} of {words.watts(circuit.limit)}."
}

view Ending(missing: Int) {
  <section class="panel now">
    if missing == 0 {
      <h2 class="headline">"Everything on the list is up."</h2>
    } else {
      <h2 class="headline">"{missing.with_noun("machine", "machines")} can't be started."</h2>
      <p class="muted">
        "The list says why. If a circuit's limit was entered wrongly, correct it on the diagram."
      </p>
    }
    <button class="primary large" on.click={state.report(:compare)}>"Compare with before"</button>
  </section>
}

view Entry(outage: Outage, plan: Plan, at: Size) {
  live unit = outage.units[at]
  live name = @unit.machine.name

  <li>
    <span class="when">
      if @unit.is_up() {
        <span class="success"><Icon name={icons.check}/><span class="sr-only">"Up"</span></span>
      } else if is_current(at, outage, plan) {
        "Now"
      } else if @unit.state == :on {
        "On"
      } else if plan.step_for(at) is some(step) {
        "+{words.stopwatch(step.begins - state.now)}"
      } else {
        <b class="danger">"Held"</b>
      }
    </span>
    <div>
      <b class="name">{@name}</b>
      if plan.holds.get(at) is some(hold) {
        <small class="muted">{explain(hold, outage, at)}</small>
      }
      if @unit.is_up() and @unit.went_dark is none {
        <small class="muted">"Never went off"</small>
      }
    </div>
    if outage.allows(:start, at) and not is_current(at, outage, plan) {
      <button
        class="small"
        aria-label="Start {@name} early"
        on.click={start(at, plan.crowded_out_by(at, outage))}
      >
        "Start"
      </button>
    }
  </li>
}

fn explain(hold: Hold, outage: Outage, at: Size) -> Text {
  match hold {
    :needs(others) => "Waits for {words.few(outage.names(others))}"
    :no_room => "No room. {surge(outage, at)}"
    :crowds_out(other) => "Leaves room for {outage.units[other].machine.name}"
  }
}

// Asks first, if this start would leave no room for another machine.
action start(at: Size, crowded_out: Text?) {
  skip if running

  run = copy (state.current_run else return)
  if crowded_out is some(name) {
    detail = "It fits now, but then there would be no room to start {name}."
    if not await dialog.confirm("Start it now?", detail: detail, accept: "Start it anyway") {
      return
    }
  }

  state.report_agreed(:move(:start, at), run)
}
