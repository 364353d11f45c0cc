// What's saved of a stack, and the text that it's saved as.

part checking

import crc
import json { Json }
import ./firing { Doubt }
import ./loads { Load }
import ./progress { Progress, Status }

// `started` is the index of the action that was about to run, if there was one.
pub data Record { load: Load, firing: SavedFiring, started: Size? = none }

pub Record is Json {
  is_saved = true
  firing as "progress"
}

// A `Firing`, with its actions' names in place of the actions. The next layer's `Progress` is
// spread around `lay_index`, since that's the order in users' files. Read it by `next`.
pub data SavedFiring {
  names: List<Text>,
  statuses: List<Status>,
  lay_index: Size,
  owes_alerts: Bool,
  doubts: Size,
  // Only a record in the first format, from before layers could be taken back, lacks this.
  other: Progress? = none,
}

pub SavedFiring is Json { other as "aside" }

pub fn SavedFiring.next(self) -> Progress {
  Progress { statuses: @statuses, owes_alerts: @owes_alerts }
}

// Why a stack can't be restored. A `damaged` record may be cut short, or describe an impossible
// stack. `other_pallet` holds the id that's in the record.
pub type BadRecord = damaged | other_pallet(Text) | other_actions

BadRecord is Shown {
  fn text(self) -> Text {
    match self {
      :damaged => "the record is damaged"
      :other_pallet(id) => "the record is of another pallet, \"{id}\""
      :other_actions => "the record's actions differ from those given, in name, role or order"
    }
  }
}

// One line: a checksum, a space, and the JSON that the checksum is of.
pub fn encode(record: Record) -> Text {
  body = json.encode(record)
  "{checksum(body)} {body}"
}

pub fn decode(text: [u8]) -> Record? {
  (sum, rest) = text.cut(' ')
  body = try rest
  if sum != checksum(body).bytes { return none }
  record = try json.try_decode<Record>(try body.utf8())
  if record.is_possible() { record } else { none }
}

fn checksum(body: [u8]) -> Text { Int(crc.crc32(0, body)).hex(8) }
