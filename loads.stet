// What's on a pallet. A stack and its record share these types.

import ./patterns { Layer }
import ./tiesheet { Product }

pub data Load {
  id: Text,
  product: Product,
  layers: Size,
  unlocked: Size,
  has_sheet_on_top: Bool,
  top: Layer?,
  // It's there if the top layer can be taken back.
  below: Below? = none,
}

// What the top layer was put on. If that included a sheet, the top layer says so.
pub data Below { top: Layer?, unlocked: Size }

// Whether one more layer could have made a column of N, before any sheet that's now on top.
pub fn Load.could_fill_column(self) -> Bool {
  limit = @product.column_limit
  if @has_sheet_on_top { @layers + 1 >= limit } else { @unlocked + 1 == limit }
}

// The load as it would be after a take-back, if there can be one.
pub fn Load.taken_back(self) -> Load? {
  below = try @below
  Load {
    ..self,
    layers: try Size.of(@layers - 1),
    unlocked: below.unlocked,
    has_sheet_on_top: try @top?.is_on_sheet,
    top: below.top,
    below: none,
  }
}

pub fn Load.is_possible(self) -> Bool {
  if (@top is none) != (@layers == 0) { return false }
  if not @has_sheet_on_top { return @could_count(@unlocked) }

  // If any count could be under the sheet, then one of these could.
  in_column = if @below is some(below) { below.unlocked + 1 } else { 2 }
  @unlocked == 0 and (@could_count(0) or @could_count(1) or @could_count(in_column))
}

// Whether this could have been the count just after the top layer was cleared.
pub fn Load.could_count(self, count: Int) -> Bool {
  top = @top else return count == 0
  if top.is_locked { return count == 0 and @layers > 1 }
  if @below is some(below) and count != below.unlocked + 1 { return false }
  if top.is_on_sheet or @layers == 1 { return count == 1 }

  // It added one to the layer below, and the first layer always counts.
  (if @layers == 2 { 2 } else { 1 }) <= count <= min(@layers, @product.column_limit)
}
