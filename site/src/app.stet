// A guide to shutting a factory's servers down for a power cut, and to bringing them back.
import icons { Icon }
import widgets/tooltips
import ./state
import ./views/editor { Editor }
import ./views/prepare { Prepare }

view Page() {
  <div class="page">
    <header>
      <h1><span class="mark"><Icon name={icons.power}/></span>"Power-Down Guide"</h1>
      <button class="ghost" disabled={not state.can_undo} on.click={state.undo_last()}>
        <Icon name={icons.undo_2}/>"Undo"
      </button>
    </header>
    <main>
      if state.is_unreadable {
        <p class="alert danger" role="alert">
          "What was saved in this browser couldn't be read, so this is the example plant."
        </p>
      }
      <Prepare plant={state.plant}/>
    </main>
    <Editor/>
    <tooltips.Tooltips/>
  </div>
}
