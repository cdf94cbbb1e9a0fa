// The machines that are shutting down, each waiting to be reported off.
import ../rules/outage { Outage }
import ../state
import ./steps { Progress }

pub view Stopping(outage: Outage, at: Size) {
  live name = outage.units[at].machine.name

  <section class="panel now">
    <p class="eyebrow">"Shutting down"</p>
    <h2 class="headline">{@name}</h2>
    <Progress unit={outage.units[at]}/>
    <button class="primary large" on.click={state.report(:move(:confirm_off, at))}>
      "{@name} is off"
    </button>
    <button class="ghost small" on.click={state.report(:move(:resume, at))}>
      "It didn't shut down"
    </button>
  </section>
}

// Eight of these rows fit a phone's screen, and they keep their order as machines come and go.
pub view SeveralStopping(outage: Outage, positions: [Size]) {
  <section class="panel now several">
    <h2 class="eyebrow">"{positions.size} shutting down"</h2>
    <ul>
      for at in positions {
        name = outage.units[at].machine.name
        <li>
          <button class="primary" on.click={state.report(:move(:confirm_off, at))}>
            "{name} is off"
          </button>
          <button
            class="ghost small"
            aria-label="{name} didn't shut down"
            on.click={state.report(:move(:resume, at))}
          >
            "Didn't shut down"
          </button>
          <div class="taken"><Progress unit={outage.units[at]}/></div>
        </li>
      }
    </ul>
  </section>
}
