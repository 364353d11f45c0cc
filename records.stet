// What's saved of a stack, and the text that it's saved as.

import crc
import json { Json }
import ./firing { Doubt }
import ./loads { Load }
import ./progress { Progress, Status }

// `started` is the index of the action that was about to run, if there was one.
pub data Record { load: Load, firing: SavedFiring, started: Size? = none }

pub Record is Json {
  is_saved = true
  firing as "progress"
}

// A `Firing`, with its actions' names in place of the actions. The next layer's `Progress` is
// spread around `lay_index`, since that's the order in users' files. Read it by `next`.
pub data SavedFiring {
  names: List<Text>,
  statuses: List<Status>,
  lay_index: Size,
  owes_alerts: Bool,
  doubts: Size,
  // It's none in a record from before layers could be taken back.
  other: Progress? = none,
}

pub SavedFiring is Json { other as "aside" }

pub fn SavedFiring.next(self) -> Progress {
  Progress { statuses: @statuses, owes_alerts: @owes_alerts }
}

// Why a stack can't be restored. A `damaged` record may be cut short, or describe an impossible
// stack. `other_pallet` holds the id that's in the record.
pub type BadRecord = damaged | other_pallet(Text) | other_actions

BadRecord is Shown {
  fn text(self) -> Text {
    match self {
      :damaged => "the record is damaged"
      :other_pallet(id) => "the record is of another pallet, \"{id}\""
      :other_actions => "the record's actions differ from those given, in name, role or order"
    }
  }
}

// One line: a checksum, a space, and the JSON that the checksum is of.
pub fn encode(record: Record) -> Text {
  body = json.encode(record)
  "{checksum(body)} {body}"
}

pub fn decode(text: [u8]) -> Record? {
  (sum, rest) = text.cut(' ')
  body = try rest
  if sum != checksum(body).bytes { return none }
  record = try json.try_decode<Record>(try body.utf8())
  if record.is_possible() { record } else { none }
}

fn checksum(body: [u8]) -> Text { Int(crc.crc32(0, body)).hex(8) }

// A stack would take centuries to count this far, and has as far again to go before it overflows.
pub const max_count = 1 << 55

// Whether its counts, its top layer and its actions' progress agree with each other.
pub fn Record.is_possible(self) -> Bool {
  if not @load.is_possible() or not @firing.is_possible() { return false }
  if @load.layers > max_count or @firing.doubts > max_count { return false }

  // Actions only fire on a column of N, though its top layer may have been taken back since.
  limit = @load.product.column_limit
  may_have_taken_back = @load.below is none and @firing.other is not none
  if @firing.doubts > 0 and @load.layers + Int(may_have_taken_back) < limit { return false }
  if @started is some(index) and not (@load.unlocked == limit and @firing.could_start(index)) {
    return false
  }

  if not allows(@load, @firing.next(), @firing) { return false }
  other = @firing.other else return @load.below is none
  if @load.below is none {
    // It's for the layer above one that was taken back, and that had no sheet on top.
    return other.is_fresh()
      or (other.statuses[@firing.lay_index] is :waiting and @load.could_fill_column())
  }

  @load.taken_back() is some(before) and before.is_possible() and allows(before, other, @firing)
}

// Whether the actions could have got this far for the next layer.
fn allows(load: Load, progress: Progress, saved: SavedFiring) -> Bool {
  proved require saved.lay_index < progress.statuses.size

  limit = load.product.column_limit
  lay_status = progress.statuses[saved.lay_index]
  if lay_status is :done and not load.has_sheet_on_top { return false }
  if progress.is_fresh() { return true }

  // They fired on a column of N, though a sheet may have been laid on that since.
  if load.has_sheet_on_top and load.could_count(limit) { return true }
  if load.unlocked == limit { return true }

  // Or else the top layer has taken the place of the one that they fired on.
  if saved.other is none or lay_status is not :waiting { return false }
  if load.taken_back() is some(before) { before.could_fill_column() } else { load.layers >= limit }
}

pub fn SavedFiring.is_possible(self) -> Bool {
  if @lay_index >= @names.size or not @could_reach(@next()) { return false }
  other = @other else return true
  @could_reach(other) and other.statuses.all(status => {
    not (status is :in_doubt(doubt, _) and has_doubt(@statuses, doubt))
  })
}

// Whether these actions could have got this far for one layer.
fn SavedFiring.could_reach(self, progress: Progress) -> Bool {
  if progress.statuses.size != @names.size { return false }
  for index, status in progress.statuses {
    if status is not :waiting and not is_turn_of(index, progress, @lay_index) { return false }
    :in_doubt(doubt, _) = status else continue
    if not 1 <= Int(doubt) <= @doubts { return false }
    if has_doubt(progress.statuses[..index], doubt) { return false }
  }

  true
}

fn has_doubt(statuses: [Status], doubt: Doubt) -> Bool {
  statuses.any(status => status is :in_doubt(own, _) and own == doubt)
}

pub fn SavedFiring.could_start(self, index: Size) -> Bool {
  @statuses.get(index) is some(:waiting) and is_turn_of(index, @next(), @lay_index)
}

// Whether the firing has got as far as this action.
fn is_turn_of(index: Size, progress: Progress, lay_index: Size) -> Bool {
  proved require index < progress.statuses.size

  if index > lay_index { return progress.owes_alerts }
  progress.statuses[..index].all(status => status is :done)
}
