// The page's name, how far the outage has got, and the ways back.
import icons { Icon }
import widgets/dialog
import ../rules/run { Run, Stage }
import ../state
import ./plant_menu { PlantMenu }

table Heading | label: Str {
  prepare     | "Prepare"
  shutdown    | "Shut down"
  restart     | "Restart"
  compare     | "Compare"
}

table heading_for(stage: Stage?) -> Heading {
  none              => :prepare
  some(:shutdown)   => :shutdown
  some(:restart)    => :restart
  some(:compare(_)) => :compare
}

pub view TopBar() {
  live current = heading_for(state.current_run?.stage())

  <header>
    <h1><span class="mark"><Icon name={icons.power}/></span>"Power-Down Guide"</h1>
    <ol aria-label="Stages">
      for heading in Heading.all {
        <li
          class.done={Int(heading) < Int(@current)}
          aria-current={if heading == @current { "step" } else { "false" }}
        >
          {heading.label}
        </li>
      }
    </ol>
    <div class="buttons">
      <button
        class="ghost"
        aria-label="Undo"
        disabled={not state.can_undo}
        on.click={state.undo_last()}
      >
        <Icon name={icons.undo_2}/><span class="wide-only">"Undo"</span>
      </button>
      if @current == :prepare {
        <PlantMenu/>
      } else if state.current_run is some(run) and not state.is_rehearsal {
        <button class="ghost" on.click={abandon(run)}>"Abandon"</button>
      }
    </div>
  </header>
  if state.is_rehearsal { <RehearsalBar/> }
}

view RehearsalBar() {
  <aside class="row" aria-label="Rehearsal">
    <p>
      <b>"This is a rehearsal, at {state.rehearsal_speed} times real speed."</b>
      " Leave the real machines alone."
    </p>
    <button class="small" on.click={state.toggle_playing()}>
      <Icon name={if state.is_playing { icons.pause } else { icons.play }}/>
      if state.is_playing { "Pause" } else { "Play" }
    </button>
    <button class="small" on.click={state.end_run()}>"End the rehearsal"</button>
  </aside>
}

action abandon(run: Run) {
  skip if running

  detail = "The guide will forget which machines it has switched off."
  if await dialog.confirm(
    "Abandon this outage?",
    detail: detail,
    accept: "Abandon it",
    is_destructive: true,
  ) {
    state.discard_run(run, :abandoned)
  }
}
