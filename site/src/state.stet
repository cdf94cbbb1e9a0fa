// What's saved in the browser. Other files can read it, and change it only by the functions here.
import json { Json }
import storage
import ./rules/example
import ./rules/faults { SoundPlant }

data Saved { plant: SoundPlant }
Saved is Json

// The browser may well lose its own power, and the area :unsent outlasts that.
live slot = storage.slot("power-down", Saved { plant: example.press_shop() }, area: :unsent)

pub live plant = @slot.value.plant
