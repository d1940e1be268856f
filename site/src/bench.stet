// What's on the workbench: the design, and how it's shown.
import ./rules/length { Units }
import ./rules/starters

pub var design = starters.first_design()
pub var units = Units.inches
