// A guide to shutting a factory's servers down for a power cut, and to bringing them back.
import site
import extra/undo
import widgets/dialog
import widgets/toasts
import widgets/tooltips
import ./rules/run { Run }
import ./state
import ./views/compare_screen { Compare }
import ./views/editor { Editor }
import ./views/prepare { Prepare }
import ./views/restart_screen { Restart }
import ./views/shutdown_screen { Shutdown }
import ./views/top_bar { TopBar }

// The guide switches the network off, so it has to open without one.
const config = site.Config { offline: site.Offline { routes: ["", "index.html"] } }

// No handler, action or task can save anything but a Change, which is held to the claims in
// rules/saved.stet.
claim never uses Storage.set except [state.save]

// An outage that isn't over is forgotten only once the technician has said yes.
claim before state.save(change) {
  if change is :discard(_, _) { dialog.confirm returned true }
}

// The guide never decides by itself that a battery is dead.
claim before state.save(change) {
  if change is :report(:battery_dead(_), _) { dialog.confirm returned true }
}

// Only Undo puts back an earlier value.
claim before state.save(change) {
  if change is :undo(_, _) { undo.History.undo returned true }
}

view Page() {
  <div class="page">
    <TopBar/>
    <main tabindex="-1">
      if state.is_plant_unreadable {
        <p class="alert danger" role="alert">
          "What was saved in this browser couldn't be read, so this is the example plant."
        </p>
      } else if state.is_unreadable {
        <p class="alert danger" role="alert">
          "The saved outage couldn't be read. The ticks still show what was on before it, so leave "
          "them as they are, and go by the Checklist."
        </p>
      }
      if state.current_run is some(run) {
        <Guide run={run}/>
      } else {
        <Prepare plant={state.plant}/>
      }
    </main>
    <Editor/>
    <dialog.ConfirmDialog/>
    <toasts.ToastList/>
    <tooltips.Tooltips/>
  </div>
}

view Guide(run: Run) {
  match run.stage() {
    :shutdown => <Shutdown run={run}/>
    :restart => <Restart outage={run.outage} has_started={run.has_started()}/>
    :compare(seen_on) => <Compare run={run} seen_on={seen_on}/>
  }
}
