// A guide to shutting a factory's servers down for a power cut, and to bringing them back.
import icons { Icon }
import widgets/dialog
import widgets/tooltips
import ./state
import ./views/editor { Editor }
import ./views/prepare { Prepare }
import ./views/restart_screen { Restart }
import ./views/shutdown_screen { Shutdown }

action abandon() {
  skip if running

  detail = "The guide will forget which machines it has switched off."
  if await dialog.confirm(
    "Abandon this outage?",
    detail: detail,
    accept: "Abandon it",
    is_destructive: true,
  ) {
    state.end_run()
  }
}

view Page() {
  <div class="page">
    <header>
      <h1><span class="mark"><Icon name={icons.power}/></span>"Power-Down Guide"</h1>
      <button class="ghost" disabled={not state.can_undo} on.click={state.undo_last()}>
        <Icon name={icons.undo_2}/>"Undo"
      </button>
      if state.current_run is not none {
        <button class="ghost" on.click={abandon()}>"Abandon"</button>
      }
    </header>
    <main>
      if state.is_unreadable {
        <p class="alert danger" role="alert">
          "What was saved in this browser couldn't be read, so this is the example plant."
        </p>
      }
      if state.current_run is some(run) {
        match run.outage.phase {
          :shutdown => <Shutdown run={run}/>
          :restart => <Restart outage={run.outage}/>
        }
      } else {
        <Prepare plant={state.plant}/>
      }
    </main>
    <Editor/>
    <dialog.ConfirmDialog/>
    <tooltips.Tooltips/>
  </div>
}
