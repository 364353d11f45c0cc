// What's saved of a stack, and the text that it's saved as.

import crc
import json { Json }
import ./firing { Status }
import ./patterns { Carton, Corner }
import ./tiesheet { Product }

// `started` is the index of the action that was about to run, if there was one.
pub data Record { load: Load, progress: Progress, started: Size? = none }

pub Record is Json { is_saved = true }

// What's on the pallet.
pub data Load {
  id: Text,
  product: Product,
  layers: Size,
  unlocked: Size,
  has_sheet_on_top: Bool,
  top: TopLayer?,
}

pub data TopLayer {
  pattern_name: Text,
  corner: Corner,
  cartons: List<Carton>,
  is_locked: Bool,
  is_on_sheet: Bool,
}

// A `Firing`, with its actions' names in place of the actions.
pub data Progress {
  names: List<Text>,
  statuses: List<Status>,
  lay_index: Size,
  owes_alerts: Bool,
  doubts: Size,
}

// One line: a checksum, a space, and the JSON that the checksum is of.
pub fn encode(record: Record) -> Text {
  body = json.encode(record)
  "{checksum(body)} {body}"
}

fn checksum(body: [u8]) -> Text { Int(crc.crc32(0, body)).hex(8) }
