// What's on the workbench: the design, and how it's shown. It's saved in the browser.
import json { Json }
import storage
import ./rules/design { Design }
import ./rules/length { Units }
import ./rules/starters

data Saved is Json { design: Design, units: Units = :inches }

live store = storage.slot("bench", Saved { design: starters.first_design() })

pub live design = @store.value.design
pub live units = @store.value.units

pub fn change(make_change: fn(edit Design)) {
  var changed = @design
  make_change(edit changed)
  @store.change(saved => saved.design = changed)
}

pub fn set_units(chosen: Units) { @store.change(saved => saved.units = chosen) }
