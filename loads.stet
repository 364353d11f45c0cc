// What's on a pallet. A stack and its record share these types.

import ./firing { Firing }
import ./patterns { Layer }
import ./progress { Status }
import ./tiesheet { Product }

pub data Load {
  id: Text,
  product: Product,
  layers: Size,
  unlocked: Size,
  has_sheet_on_top: Bool,
  top: Layer?,
  // It's kept from a clearance until a take-back.
  below: Below? = none,
}

// What the top layer was put on. If that included a sheet, the top layer says so.
pub data Below { top: Layer?, unlocked: Size }

// What always holds of a stack's load and its actions' progress.
pub spec fn Load.is_sound(self, firing: Firing) -> Bool {
  @unlocked <= @product.column_limit
    and @unlocked <= @layers
    and (if @has_sheet_on_top { @unlocked == 0 } else { not firing.is_sheet_laid() })
    and (@top is none) == (@layers == 0)
    and (firing.other_layer is :top) == (@below is not none)
    and @is_sound_below(other_sheet: firing.other.statuses[firing.lay_index])
}

// What's below the top layer is a pallet that keeps those rules, and that gave the count.
spec fn Load.is_sound_below(self, other_sheet: Status) -> Bool {
  below = @below else return other_sheet is :waiting
  @top is some(top)
    and below.unlocked <= @product.column_limit
    and below.unlocked < @layers
    and (if top.is_on_sheet { below.unlocked == 0 } else { other_sheet is not :done })
    and (below.top is none) == (@layers == 1)
    and (@has_sheet_on_top or @unlocked == if top.is_locked { 0 } else { below.unlocked + 1 })
}

pub fn Load.empty(take id: Text, take product: Product) -> Load {
  Load { id, product, layers: 0, unlocked: 0, has_sheet_on_top: false, top: none }
}

// Whether its count and its top two layers agree with each other, as some stack's could.
pub fn Load.is_possible(self) -> Bool {
  has_top_if_any_layer = (@top is none) == (@layers == 0)
  has_top_if_any_layer and @has_possible_count() and @locks_as_recorded()
}

fn Load.has_possible_count(self) -> Bool {
  if not @has_sheet_on_top { return @could_count(@unlocked) }

  // The sheet has wiped the count out, but the top layer must have had one.
  @unlocked == 0 and @could_count(@least_count())
}

// Whether this could have been the count just after the top layer was cleared.
fn Load.could_count(self, count: Int) -> Bool {
  top = @top else return count == 0

  // The first layer has nothing to lock into.
  if top.is_locked { return count == 0 and @layers > 1 }

  // Any other adds one to the count below, which is 0 on a sheet or the bare pallet.
  if @below is some(below) and count != below.unlocked + 1 { return false }
  most = if top.is_on_sheet { 1 } else { min(@layers, @product.column_limit) }
  @least_count() <= count <= most
}

// The lowest that the count could have been, just after the top layer was cleared.
fn Load.least_count(self) -> Int {
  top = @top else return 0
  if top.is_locked { return 0 }

  // It added one to the count below. The first layer always counts, unless a sheet covers it.
  is_on_first_layer = @layers == 2 and not top.is_on_sheet
  max(@below?.unlocked else 0, Int(is_on_first_layer)) + 1
}

// The top layer's `is_locked` can be tested again for as long as the layer below it is kept.
fn Load.locks_as_recorded(self) -> Bool {
  (some(upper), some(lower)) = (@top, @below?.top) else return true
  upper.is_locked
    == upper.pattern().locks_into(lower.pattern(), @product.pallet, @product.min_overlap)
}

// Whether the top layer made a column of N, before any sheet that's now on top.
pub fn Load.could_be_full_column(self) -> Bool {
  limit = @product.column_limit
  @unlocked == limit or (@has_sheet_on_top and @could_count(limit))
}

// Whether one more layer could have made a column of N, before any sheet that's now on top.
pub fn Load.could_fill_column(self) -> Bool {
  limit = @product.column_limit
  if @has_sheet_on_top { @layers + 1 >= limit } else { @unlocked + 1 == limit }
}

// Whether the top layer could stand in the place of one that made a column of N, and was taken
// back.
pub fn Load.could_have_replaced_full_column(self) -> Bool {
  before = @taken_back() else return @layers >= @product.column_limit
  before.could_fill_column()
}

// The load as it would be after a take-back, if there can be one.
pub fn Load.taken_back(self) -> Load? {
  below = try @below
  Load {
    ..self,
    layers: try Size.of(@layers - 1),
    unlocked: below.unlocked,
    has_sheet_on_top: try @top?.is_on_sheet,
    top: below.top,
    below: none,
  }
}
