// What's saved of a stack, and the text that it's saved as.

import crc
import json { Json }
import ./firing { Status }
import ./patterns { Carton, Corner }
import ./tiesheet { Product }

// `started` is the index of the action that was about to run, if there was one.
pub data Record { load: Load, progress: Progress, started: Size? = none }

pub Record is Json { is_saved = true }

// What's on the pallet.
pub data Load {
  id: Text,
  product: Product,
  layers: Size,
  unlocked: Size,
  has_sheet_on_top: Bool,
  top: TopLayer?,
}

pub data TopLayer {
  pattern_name: Text,
  corner: Corner,
  cartons: List<Carton>,
  is_locked: Bool,
  is_on_sheet: Bool,
}

// A `Firing`, with its actions' names in place of the actions.
pub data Progress {
  names: List<Text>,
  statuses: List<Status>,
  lay_index: Size,
  owes_alerts: Bool,
  doubts: Size,
}

// Why a stack can't be restored. A `damaged` record may be cut short, or describe an impossible
// stack.
pub type BadRecord = damaged | other_actions

BadRecord is Shown {
  fn text(self) -> Text {
    match self {
      :damaged => "the record is damaged"
      :other_actions => "the record's actions differ from those given, in name, role or order"
    }
  }
}

// One line: a checksum, a space, and the JSON that the checksum is of.
pub fn encode(record: Record) -> Text {
  body = json.encode(record)
  "{checksum(body)} {body}"
}

pub fn decode(text: [u8]) -> Record? {
  (sum, rest) = text.cut(' ')
  body = try rest
  if sum != checksum(body).bytes { return none }
  record = try json.try_decode<Record>(try body.utf8())
  if record.is_possible() { record } else { none }
}

fn checksum(body: [u8]) -> Text { Int(crc.crc32(0, body)).hex(8) }

// A stack would take centuries to count this far, and has as far again to go before it overflows.
pub const max_count = 1 << 55

// Whether its counts, its top layer and its actions' progress agree with each other.
pub fn Record.is_possible(self) -> Bool {
  if not @load.is_possible() or not @progress.is_possible() { return false }
  if @load.layers > max_count or @progress.doubts > max_count { return false }

  // Actions only fire on a column of N, though a sheet may have been laid on that since.
  limit = @load.product.column_limit
  if @progress.doubts > 0 and @load.layers < limit { return false }
  if @progress.statuses[@progress.lay_index] is :done and not @load.has_sheet_on_top {
    return false
  }

  if @started is some(index) {
    return @load.unlocked == limit and @progress.could_start(index)
  }

  if @progress.is_fresh() { return true }
  if @load.has_sheet_on_top { @load.could_count(limit) } else { @load.unlocked == limit }
}

fn Load.is_possible(self) -> Bool {
  if (@top is none) != (@layers == 0) { return false }
  if not @has_sheet_on_top { return @could_count(@unlocked) }

  // If any count could be under the sheet, then one of these could.
  @unlocked == 0 and (@could_count(0) or @could_count(1) or @could_count(2))
}

// Whether this could have been the count just after the top layer was cleared.
fn Load.could_count(self, count: Int) -> Bool {
  top = @top else return count == 0
  if top.is_locked { return count == 0 and @layers > 1 }
  if top.is_on_sheet or @layers == 1 { return count == 1 }

  // It added one to the layer below, and the first layer always counts.
  (if @layers == 2 { 2 } else { 1 }) <= count <= min(@layers, @product.column_limit)
}

pub fn Progress.is_possible(self) -> Bool {
  if @lay_index >= @names.size or @statuses.size != @names.size { return false }
  for index, status in @statuses {
    if status is not :waiting and not @is_turn_of(index) { return false }
    :in_doubt(doubt, _) = status else continue
    if not 1 <= Int(doubt) <= @doubts { return false }
    if @statuses[..index].any(other => other is :in_doubt(own, _) and own == doubt) { return false }
  }

  true
}

fn Progress.is_fresh(self) -> Bool {
  not @owes_alerts and @statuses.all(status => status is :waiting)
}

pub fn Progress.could_start(self, index: Size) -> Bool {
  @statuses.get(index) is some(:waiting) and @is_turn_of(index)
}

// Whether the firing has got as far as this action.
fn Progress.is_turn_of(self, index: Size) -> Bool {
  proved require index < @statuses.size

  if index > @lay_index { @owes_alerts } else { @statuses[..index].all(status => status is :done) }
}
