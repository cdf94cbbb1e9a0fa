// A guide to shutting a factory's servers down for a power cut, and to bringing them back.
import icons { Icon }
import ./state
import ./views/plant_board { PlantBoard }

view Page() {
  <div class="page">
    <header>
      <h1><span class="mark"><Icon name={icons.power}/></span>"Power-Down Guide"</h1>
    </header>
    <main><PlantBoard plant={state.plant}/></main>
  </div>
}
