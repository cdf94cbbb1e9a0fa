// The page's name, how far the outage has got, and the ways back.
import icons { Icon }
import widgets/dialog
import ../rules/run { Run }
import ../state
import ./plant_menu { PlantMenu }

table Stage | label: Str {
  prepare   | "Prepare"
  shutdown  | "Shut down"
  restart   | "Restart"
  compare   | "Compare"
}

pub view TopBar() {
  live current = stage_of(state.current_run)

  <header>
    <h1><span class="mark"><Icon name={icons.power}/></span>"Power-Down Guide"</h1>
    <ol aria-label="Stages">
      for stage in Stage.all {
        <li
          class.done={Int(stage) < Int(@current)}
          aria-current={if stage == @current { "step" } else { "false" }}
        >
          {stage.label}
        </li>
      }
    </ol>
    <div class="buttons">
      <button
        class="ghost"
        aria-label="Undo"
        disabled={not state.can_undo}
        on.click={state.undo_last()}
      >
        <Icon name={icons.undo_2}/><span class="wide-only">"Undo"</span>
      </button>
      if @current == :prepare {
        <PlantMenu/>
      } else if state.current_run is some(run) and not state.is_rehearsal {
        <button class="ghost" on.click={abandon(run)}>"Abandon"</button>
      }
    </div>
  </header>
  if state.is_rehearsal { <RehearsalBar/> }
}

view RehearsalBar() {
  <aside class="row" aria-label="Rehearsal">
    <p>
      <b>"This is a rehearsal, at {state.rehearsal_speed} times real speed."</b>
      " Leave the real machines alone."
    </p>
    <button class="small" on.click={state.toggle_playing()}>
      <Icon name={if state.is_playing { icons.pause } else { icons.play }}/>
      if state.is_playing { "Pause" } else { "Play" }
    </button>
    <button class="small" on.click={state.end_run()}>"End the rehearsal"</button>
  </aside>
}

fn stage_of(current_run: Run?) -> Stage {
  run = current_run else return :prepare
  if run.seen_on is not none { return :compare }
  if run.outage.phase == :shutdown { :shutdown } else { :restart }
}

action abandon(run: Run) {
  skip if running

  detail = "The guide will forget which machines it has switched off."
  if await dialog.confirm(
    "Abandon this outage?",
    detail: detail,
    accept: "Abandon it",
    is_destructive: true,
  ) {
    state.discard_run(run, :abandoned)
  }
}
