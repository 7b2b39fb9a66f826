// A flash mapping layer that can erase every copy of a sector.

pub module

import ./chip

pub type Geometry = chip.Geometry
pub type Chip = chip.Chip
