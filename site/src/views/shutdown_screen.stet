// Leads the shutdown, with a machine for each place that's free.
import icons { Icon }
import widgets/dialog
import widgets/toasts
import ../rules/outage { Outage, Unit }
import ../rules/preview
import ../rules/run { Run }
import ../rules/timetable { Step }
import ../state
import ./battery_board { BatteryBoard, MinutesLeft }
import ./charts { ChargeCharts }
import ./corrections { CorrectCut }
import ./findings { Findings }
import ./schedule { Margin }
import ./settings { AtOnceSetting, ScheduleSetting }
import ./steps { StartOutcome }
import ./stop_reports { SeveralStopping, Stopping }
import ./words

pub view Shutdown(run: Run) {
  live plan = run.shutdown_plan(state.now)
  live stopping = run.outage.positions_where(it => it.state == :stopping)
  live starting = run.outage.positions_where(it => it.state == :starting)
  live waiting = @plan.steps.filter(it => not @stopping.has(it.at))
  live offered = run.offered(@plan)
  live next = @waiting.filter(it => @offered.has(it.at))
  live later = @waiting.filter(it => not @offered.has(it.at))

  <div class="workspace">
    <div class="guide stack" tabindex="-1">
      if run.awaits_cut() and state.scheduled_cut is some(cut) {
        <Margin cut={cut} outage={run.outage} plan={@plan}/>
      }
      <MinutesLeft run={run} forecasts={@plan.forecasts}/>
      if @stopping is [at] and run.at_once == 1 {
        <Stopping unit={run.outage.units[at]} at={at}/>
      } else if not @stopping.is_empty() {
        <SeveralStopping outage={run.outage} positions={@stopping}/>
      }
      if @plan.steps.is_empty() {
        <AllDark/>
      } else if @next is [step] {
        <NextStep outage={run.outage} step={step}/>
      } else if not @next.is_empty() {
        <NextSteps outage={run.outage} steps={@next}/>
      }
      for at in @starting { <Starting unit={run.outage.units[at]} at={at}/> }
      <Findings findings={preview.about_shutdown(run.outage, @plan)}/>
      if not @later.is_empty() {
        <section class="panel">
          <h2>"After that"</h2>
          <ol class="steps">
            for step in @later {
              <StepRow
                outage={run.outage}
                step={step}
                when="+{words.stopwatch(step.begins - state.now)}"
              />
            }
          </ol>
        </section>
      }
    </div>
    <div class="stack">
      <Mains run={run}/>
      <BatteryBoard run={run} forecasts={@plan.forecasts}/>
      if not @plan.steps.is_empty() {
        <ChargeCharts plan={@plan} from={run.cut?.at else state.now} now={state.now}/>
      }
    </div>
  </div>
}

view NextStep(outage: Outage, step: Step) {
  live name = outage.units[step.at].machine.name

  <section class="panel now offer">
    <p class="eyebrow">{step_numbers(outage, 1)}</p>
    <h2 class="headline">{@name}</h2>
    if step.sake_of is some(battery) {
      <p class="warning"><b>"Brought forward for {battery}"</b></p>
    }
    <p class="muted">"Nothing that's running relies on it. Press this as you give the command."</p>
    <button class="primary large" on.click={state.report(:move(:stop, step.at))}>
      "Shut down {@name}"
    </button>
  </section>
}

view NextSteps(outage: Outage, steps: [Step]) {
  <section class="panel now offers">
    <p class="eyebrow">{step_numbers(outage, steps.size)}</p>
    <h2 class="headline">"{steps.size} machines can go now."</h2>
    <p class="muted">"Nothing that's running relies on them. Press as you give the commands."</p>
    <button class="primary large" on.click={stop_all(steps.map(it => it.at))}>
      "Shut down these {steps.size}"
    </button>
    <ol class="steps">
      for step in steps { <StepRow outage={outage} step={step} when="Now"/> }
    </ol>
  </section>
}

fn stop_all(shown: List<Size>) {
  if not state.report(:stop_all(shown)) {
    toasts.show("One of those can no longer be stopped, so none was.", kind: :error)
  }
}

fn step_numbers(outage: Outage, count: Int) -> Text {
  total = outage.units.count(it => outage.is_in_shutdown(it))
  begun = total - outage.units.count(it => it.is_running() and it.state != :stopping)
  if count == 1 { return "Step {begun + 1} of {total}" }
  "Steps {begun + 1} to {begun + count} of {total}"
}

view Starting(unit: Unit, at: Size) {
  <section class="panel now">
    <p class="eyebrow">{steps.status(unit)}</p>
    <h2 class="headline">{unit.machine.name}</h2>
    <p class="muted">
      "It was still starting when the power went. Once it's up, it can be shut down."
    </p>
    <StartOutcome unit={unit} at={at}/>
  </section>
}

view AllDark() {
  <section class="panel now">
    <p class="eyebrow">"Shutdown complete"</p>
    <h2 class="headline">"Every machine is dark."</h2>
    if state.has_save_failed {
      <p class="alert danger">"Keep this page open. This browser couldn't save the shutdown."</p>
    } else {
      <p class="muted">
        "This browser will remember what to restart. Before you close this page, check in a new tab "
        "that it opens without the network."
      </p>
    }
    <button class="primary large" on.click={state.report(:power_back)}>"The power is back"</button>
  </section>
}

view StepRow(outage: Outage, step: Step, when: Str) {
  live unit = outage.units[step.at]
  live users = running_users(outage, @unit)

  <li>
    <span class="when">{when}</span>
    <div>
      <b>{@unit.machine.name}</b>
      if step.sake_of is some(battery) {
        <small class="warning">"Brought forward for {battery}"</small>
      }
      if not @users.is_empty() {
        <small class="muted">"Stays on for {words.few(@users)}"</small>
      }
    </div>
    if outage.allows(:stop, step.at) {
      <button
        class="small"
        aria-label="Shut down {@unit.machine.name}"
        on.click={state.report(:move(:stop, step.at))}
      >
        "Shut down"
      </button>
    }
  </li>
}

fn running_users(outage: Outage, unit: Unit) -> List<Text> {
  outage.names(outage.positions_where(it => it.is_running() and it.needs(unit)))
}

view Mains(run: Run) {
  <div class="toolbar row">
    if run.cut is some(cut) {
      <div class="row">
        <span role="timer">
          "The power has been off for " <b>{words.stopwatch(state.now - cut.at)}</b>
        </span>
        <CorrectCut/>
      </div>
    } else {
      <span>"Battery times suppose that the power is cut now."</span>
      <button on.click={state.report(:power_cut)}>
        <Icon name={icons.zap_off}/>"The power is cut"
      </button>
    }
    if run.outage.units.any(it => it.is_running()) {
      <button class="ghost" on.click={restart_early(run)}>"Restart early"</button>
    }
  </div>
  <div class="toolbar row">
    <AtOnceSetting at_once={run.at_once}/>
    if run.awaits_cut() { <ScheduleSetting/> }
  </div>
}

action restart_early(run: Run) {
  skip if running

  detail = "Do this only if the mains is on. The machines that are still running will stay on."
  if await dialog.confirm("End the shutdown here?", detail: detail, accept: "Begin the restart") {
    state.report_agreed(:power_back, run)
  }
}
