// Watches a stack of cartons being built, and fires stored actions when it needs a tie sheet.

pub module

must only panic explicitly

import ./patterns
import ./stacks

pub type Millimeters = patterns.Millimeters
pub type Pallet = patterns.Pallet
pub type Corner = patterns.Corner
pub type Carton = patterns.Carton
pub type Pattern = patterns.Pattern
pub type BadPattern = patterns.BadPattern

pub type ColumnLimit = stacks.ColumnLimit
pub type Product = stacks.Product
pub type Stack = stacks.Stack
pub type Clearance = stacks.Clearance
pub type BadReport = stacks.BadReport
pub type Held = stacks.Held
