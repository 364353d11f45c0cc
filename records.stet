// What's saved of a stack, and the text that it's saved as.

import crc
import json { Json }
import ./firing { Status }
import ./patterns { Carton, Corner }
import ./tiesheet { Product }

// `started` is the index of the action that was about to run, if there was one.
pub data Record { load: Load, progress: Progress, started: Size? = none }

pub Record is Json { is_saved = true }

// What's on the pallet.
pub data Load {
  id: Text,
  product: Product,
  layers: Size,
  unlocked: Size,
  has_sheet_on_top: Bool,
  top: TopLayer?,
}

pub data TopLayer {
  pattern_name: Text,
  corner: Corner,
  cartons: List<Carton>,
  is_locked: Bool,
  is_on_sheet: Bool,
}

// A `Firing`, with its actions' names in place of the actions.
pub data Progress {
  names: List<Text>,
  statuses: List<Status>,
  lay_index: Size,
  owes_alerts: Bool,
  doubts: Size,
}

// Why a stack can't be restored. A `damaged` record may be cut short, or describe an impossible
// stack.
pub type BadRecord = damaged | other_actions

BadRecord is Shown {
  fn text(self) -> Text {
    match self {
      :damaged => "the record is damaged"
      :other_actions => "the record's actions differ from those given, in name, role or order"
    }
  }
}

// One line: a checksum, a space, and the JSON that the checksum is of.
pub fn encode(record: Record) -> Text {
  body = json.encode(record)
  "{checksum(body)} {body}"
}

pub fn decode(text: [u8]) -> Record? {
  (sum, rest) = text.cut(' ')
  body = try rest
  if sum != checksum(body).bytes { return none }
  record = try json.try_decode<Record>(try body.utf8())
  if record.is_possible() { record } else { none }
}

fn checksum(body: [u8]) -> Text { Int(crc.crc32(0, body)).hex(8) }

pub fn Record.is_possible(self) -> Bool {
  @load.is_possible()
    and @progress.is_possible()
    and (@load.has_sheet_on_top or @progress.statuses[@progress.lay_index] is not :done)
    and if @started is some(index) { @progress.could_start(index) } else { true }
}

fn Load.is_possible(self) -> Bool {
  (@top is none) == (@layers == 0)
    and @unlocked <= min(@layers, @product.column_limit)
    and (@unlocked == 0 or not @has_sheet_on_top)
}

pub fn Progress.is_possible(self) -> Bool {
  if @lay_index >= @names.size or @statuses.size != @names.size { return false }
  for index, status in @statuses {
    if status is not :waiting and not @is_turn_of(index) { return false }
    :in_doubt(doubt, _) = status else continue
    if not 1 <= Int(doubt) <= @doubts { return false }
    if @statuses[..index].any(other => other is :in_doubt(own, _) and own == doubt) { return false }
  }

  true
}

fn Progress.could_start(self, index: Size) -> Bool {
  @statuses.get(index) is some(:waiting) and @is_turn_of(index)
}

// Whether the firing has got as far as this action.
fn Progress.is_turn_of(self, index: Size) -> Bool {
  if index > @lay_index {
    @owes_alerts
  } else {
    @statuses.first_items(index).all(status => status is :done)
  }
}
