// The machines that are shutting down, each waiting to be reported off.
import ../rules/outage { Outage, Unit }
import ../state
import ./steps { Progress, StopOutcome }

pub view Stopping(unit: Unit, at: Size) {
  <section class="panel now">
    <p class="eyebrow">"Shutting down"</p>
    <h2 class="headline">{unit.machine.name}</h2>
    <Progress unit={unit}/>
    <StopOutcome unit={unit} at={at}/>
  </section>
}

// Eight of these rows fit a phone's screen, and they keep their order as machines come and go.
pub view SeveralStopping(outage: Outage, positions: [Size]) {
  <section class="panel now several">
    <h2 class="eyebrow">"{positions.size} shutting down"</h2>
    <ul>
      for at in positions {
        name = outage.units[at].machine.name
        <li>
          <button class="primary" on.click={state.report(:move(:confirm_off, at))}>
            "{name} is off"
          </button>
          <button
            class="ghost small"
            aria-label="{name} didn't shut down"
            on.click={state.report(:move(:resume, at))}
          >
            "Didn't shut down"
          </button>
          <div class="taken"><Progress unit={outage.units[at]}/></div>
        </li>
      }
    </ul>
  </section>
}
