// Watches a stack of cartons being built, and fires stored actions when it needs a tie sheet.

pub module

must only panic explicitly

import ./patterns

pub type Millimeters = patterns.Millimeters
pub type Pallet = patterns.Pallet
pub type Corner = patterns.Corner
pub type Carton = patterns.Carton
pub type Pattern = patterns.Pattern
pub type BadPattern = patterns.BadPattern
