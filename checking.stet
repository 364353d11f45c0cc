// Whether a record describes a stack that calls could have led to. It doesn't find every impossible
// one, but what it refuses has to stay refused.

part of records

// A stack would take centuries to count this far, and has as far again to go before it overflows.
pub const max_count = 1 << 55

pub fn Record.is_possible(self) -> Bool {
  if @load.layers > max_count or @firing.doubts > max_count { return false }
  if not (@load.is_possible() and @firing.is_possible() and @could_have_started()) { return false }

  // A record in the first format has no other layer. Only here is it judged by different rules.
  other = @firing.other else return @fits_first_format()
  if @load.below is none { @fits_without_below(other) } else { @fits_with_below(other) }
}

// An action starts only on a column of N, and in its turn.
fn Record.could_have_started(self) -> Bool {
  index = @started else return true
  @load.unlocked == @load.product.column_limit and @firing.could_start(index)
}

// There were no take-backs then, so any action that has fired did so on the layers that are there.
fn Record.fits_first_format(self) -> Bool {
  proved require @firing.is_possible()

  @load.below is none
    and @could_have_doubts(tallest: @load.layers)
    and could_have_fired_on(@load, @firing.next(), @firing.lay_index)
}

// The top layer can be taken back, so `top` is its progress. That has to fit what's below it.
fn Record.fits_with_below(self, top: Progress) -> Bool {
  proved require @firing.is_possible() and top.statuses.size == @firing.statuses.size

  before = @load.taken_back() else return false
  @could_have_doubts(tallest: @load.layers)
    and could_be_next(@load, @firing.next(), @firing.lay_index)
    and before.is_possible()
    and could_be_next(before, top, @firing.lay_index)
}

// A layer may just have been taken back, so `above` is the progress of the one above that.
fn Record.fits_without_below(self, above: Progress) -> Bool {
  proved require @firing.is_possible() and above.statuses.size == @firing.statuses.size

  could_have_been_held = has_no_sheet(above, @firing.lay_index) and @load.could_fill_column()
  @could_have_doubts(tallest: @load.layers + 1)
    and could_be_next(@load, @firing.next(), @firing.lay_index)
    and (above.is_fresh() or could_have_been_held)
}

// A doubt comes from an action, and none fires until the stack has been N layers tall.
fn Record.could_have_doubts(self, tallest: Int) -> Bool {
  @firing.doubts == 0 or tallest >= @load.product.column_limit
}

// Whether the next layer's actions could have got this far on this very load.
fn could_have_fired_on(load: Load, next: Progress, lay_index: Size) -> Bool {
  proved require lay_index < next.statuses.size

  is_sheet_missing = next.statuses[lay_index] is :done and not load.has_sheet_on_top
  next.is_fresh() or (load.could_be_full_column() and not is_sheet_missing)
}

// The same, or else they fired on a top layer that has since been taken back and replaced.
fn could_be_next(load: Load, next: Progress, lay_index: Size) -> Bool {
  proved require lay_index < next.statuses.size

  could_have_fired_on(load, next, lay_index)
    or (has_no_sheet(next, lay_index) and load.could_have_replaced_full_column())
}

// A layer can be taken back only if `lay_sheet` has certainly done nothing for the one above it.
fn has_no_sheet(above: Progress, lay_index: Size) -> Bool {
  proved require lay_index < above.statuses.size

  above.statuses[lay_index] is :waiting
}

// Whether each layer's progress is possible in itself, and the two share no doubt.
pub fn SavedFiring.is_possible(self) -> Bool {
  if @lay_index >= @names.size or not @could_reach(@next()) { return false }
  other = @other else return true  // The first format has only the next layer.
  @could_reach(other) and other.statuses.all(status => {
    not (status is :in_doubt(doubt, _) and has_doubt(@statuses, doubt))
  })
}

// Whether these actions could have got this far for one layer. They fire in turn, and each doubt
// has a number of its own that has been given out.
fn SavedFiring.could_reach(self, progress: Progress) -> Bool {
  if progress.statuses.size != @names.size { return false }
  for index, status in progress.statuses {
    if status is not :waiting and not is_turn_of(index, progress, @lay_index) { return false }
    :in_doubt(doubt, _) = status else continue
    if not 1 <= Int(doubt) <= @doubts { return false }
    if has_doubt(progress.statuses[..index], doubt) { return false }
  }

  true
}

fn has_doubt(statuses: [Status], doubt: Doubt) -> Bool {
  statuses.any(status => status is :in_doubt(own, _) and own == doubt)
}

pub fn SavedFiring.could_start(self, index: Size) -> Bool {
  @statuses.get(index) is some(:waiting) and is_turn_of(index, @next(), @lay_index)
}

// An alert waits for an empty magazine, and any other action for those before it to succeed.
fn is_turn_of(index: Size, progress: Progress, lay_index: Size) -> Bool {
  proved require index < progress.statuses.size

  if index > lay_index { return progress.owes_alerts }
  progress.statuses[..index].all(status => status is :done)
}
