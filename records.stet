// What's saved of a stack, and the text that it's saved as.

import crc
import json { Json }
import ./firing { Doubt }
import ./patterns { Carton, Corner }
import ./progress { Progress, Status }
import ./tiesheet { Product }

// `started` is the index of the action that was about to run, if there was one.
pub data Record { load: Load, firing: SavedFiring, started: Size? = none }

pub Record is Json {
  is_saved = true
  firing as "progress"
}

// What's on the pallet.
pub data Load {
  id: Text,
  product: Product,
  layers: Size,
  unlocked: Size,
  has_sheet_on_top: Bool,
  top: TopLayer?,
  // It's there if the top layer can be taken back.
  below: LoadBelow? = none,
}

pub data LoadBelow { top: TopLayer?, unlocked: Size }

pub data TopLayer {
  pattern_name: Text,
  corner: Corner,
  cartons: List<Carton>,
  is_locked: Bool,
  is_on_sheet: Bool,
}

// A `Firing`, with its actions' names in place of the actions. The next layer's `Progress` is
// spread around `lay_index`, since that's the order in users' files. Read it by `next`.
pub data SavedFiring {
  names: List<Text>,
  statuses: List<Status>,
  lay_index: Size,
  owes_alerts: Bool,
  doubts: Size,
  // It's none in a record from before layers could be taken back.
  other: Progress? = none,
}

pub SavedFiring is Json { other as "aside" }

pub fn SavedFiring.next(self) -> Progress {
  Progress { statuses: @statuses, owes_alerts: @owes_alerts }
}

// Why a stack can't be restored. A `damaged` record may be cut short, or describe an impossible
// stack. `other_pallet` holds the id that's in the record.
pub type BadRecord = damaged | other_pallet(Text) | other_actions

BadRecord is Shown {
  fn text(self) -> Text {
    match self {
      :damaged => "the record is damaged"
      :other_pallet(id) => "the record is of another pallet, \"{id}\""
      :other_actions => "the record's actions differ from those given, in name, role or order"
    }
  }
}

// One line: a checksum, a space, and the JSON that the checksum is of.
pub fn encode(record: Record) -> Text {
  body = json.encode(record)
  "{checksum(body)} {body}"
}

pub fn decode(text: [u8]) -> Record? {
  (sum, rest) = text.cut(' ')
  body = try rest
  if sum != checksum(body).bytes { return none }
  record = try json.try_decode<Record>(try body.utf8())
  if record.is_possible() { record } else { none }
}

fn checksum(body: [u8]) -> Text { Int(crc.crc32(0, body)).hex(8) }

// A stack would take centuries to count this far, and has as far again to go before it overflows.
pub const max_count = 1 << 55

// Whether its counts, its top layer and its actions' progress agree with each other.
pub fn Record.is_possible(self) -> Bool {
  if not @load.is_possible() or not @firing.is_possible() { return false }
  if @load.layers > max_count or @firing.doubts > max_count { return false }

  // Actions only fire on a column of N, though its top layer may have been taken back since.
  limit = @load.product.column_limit
  may_have_taken_back = @load.below is none and @firing.other is not none
  if @firing.doubts > 0 and @load.layers + Int(may_have_taken_back) < limit { return false }
  if @started is some(index) and not (@load.unlocked == limit and @firing.could_start(index)) {
    return false
  }

  if not @load.allows(@firing.next(), @firing) { return false }
  other = @firing.other else return @load.below is none
  if @load.below is none {
    // It's for the layer above one that was taken back, and that had no sheet on top.
    return other.is_fresh()
      or (other.statuses[@firing.lay_index] is :waiting and @load.could_fill_column())
  }

  @load.taken_back() is some(before) and before.is_possible() and before.allows(other, @firing)
}

// Whether the actions could have got this far for the next layer.
fn Load.allows(self, progress: Progress, saved: SavedFiring) -> Bool {
  proved require saved.lay_index < progress.statuses.size

  limit = @product.column_limit
  lay_status = progress.statuses[saved.lay_index]
  if lay_status is :done and not @has_sheet_on_top { return false }
  if progress.is_fresh() { return true }

  // They fired on a column of N, though a sheet may have been laid on that since.
  if @has_sheet_on_top and @could_count(limit) { return true }
  if @unlocked == limit { return true }

  // Or else the top layer has taken the place of the one that they fired on.
  if saved.other is none or lay_status is not :waiting { return false }
  if @taken_back() is some(before) { before.could_fill_column() } else { @layers >= limit }
}

// Whether one more layer could have made a column of N, before any sheet that's now on top.
fn Load.could_fill_column(self) -> Bool {
  limit = @product.column_limit
  if @has_sheet_on_top { @layers + 1 >= limit } else { @unlocked + 1 == limit }
}

// The load as it would be after a take-back, if there can be one.
fn Load.taken_back(self) -> Load? {
  below = try @below
  Load {
    ..self,
    layers: try Size.of(@layers - 1),
    unlocked: below.unlocked,
    has_sheet_on_top: try @top?.is_on_sheet,
    top: below.top,
    below: none,
  }
}

fn Load.is_possible(self) -> Bool {
  if (@top is none) != (@layers == 0) { return false }
  if not @has_sheet_on_top { return @could_count(@unlocked) }

  // If any count could be under the sheet, then one of these could.
  in_column = if @below is some(below) { below.unlocked + 1 } else { 2 }
  @unlocked == 0 and (@could_count(0) or @could_count(1) or @could_count(in_column))
}

// Whether this could have been the count just after the top layer was cleared.
fn Load.could_count(self, count: Int) -> Bool {
  top = @top else return count == 0
  if top.is_locked { return count == 0 and @layers > 1 }
  if @below is some(below) and count != below.unlocked + 1 { return false }
  if top.is_on_sheet or @layers == 1 { return count == 1 }

  // It added one to the layer below, and the first layer always counts.
  (if @layers == 2 { 2 } else { 1 }) <= count <= min(@layers, @product.column_limit)
}

pub fn SavedFiring.is_possible(self) -> Bool {
  if @lay_index >= @names.size or not @could_reach(@next()) { return false }
  other = @other else return true
  @could_reach(other) and other.statuses.all(status => {
    not (status is :in_doubt(doubt, _) and has_doubt(@statuses, doubt))
  })
}

// Whether these actions could have got this far for one layer.
fn SavedFiring.could_reach(self, progress: Progress) -> Bool {
  if progress.statuses.size != @names.size { return false }
  for index, status in progress.statuses {
    if status is not :waiting and not is_turn_of(index, progress, @lay_index) { return false }
    :in_doubt(doubt, _) = status else continue
    if not 1 <= Int(doubt) <= @doubts { return false }
    if has_doubt(progress.statuses[..index], doubt) { return false }
  }

  true
}

fn has_doubt(statuses: [Status], doubt: Doubt) -> Bool {
  statuses.any(status => status is :in_doubt(own, _) and own == doubt)
}

pub fn SavedFiring.could_start(self, index: Size) -> Bool {
  @statuses.get(index) is some(:waiting) and is_turn_of(index, @next(), @lay_index)
}

// Whether the firing has got as far as this action.
fn is_turn_of(index: Size, progress: Progress, lay_index: Size) -> Bool {
  proved require index < progress.statuses.size

  if index > lay_index { return progress.owes_alerts }
  progress.statuses[..index].all(status => status is :done)
}
