// A layer's pattern: where its cartons stand on the pallet.

part layers, locking, matching

import json { Json }

pub type Millimeters = Int where 1 <= it <= 0x7fff_ffff

// The length runs from left to right, and the width from front to back.
pub data Pallet { length: Millimeters, width: Millimeters }

pub table Corner | is_right: Bool | is_back: Bool {
  front_left     | false          | false
  front_right    | true           | false
  back_left      | false          | true
  back_right     | true           | true
}

// x and y are the millimeters from the pattern's corner to the carton's nearest sides, measured
// inward along the pallet's length and width. They're negative where the carton overhangs.
pub data Carton { x: i32, y: i32, length: Millimeters, width: Millimeters }

// The cartons are numbered and measured from one corner of the pallet.
pub type Pattern { pub readonly corner: Corner, pub readonly cartons: List<Carton> }
  claim is_pattern(@cartons)

spec fn is_pattern(cartons: [Carton]) -> Bool {
  not cartons.is_empty() and every i in 0..cartons.size {
    every j in 0..i { not collide(cartons[j], cartons[i]) }
  }
}

// A collision holds the two cartons' indexes in the list.
pub type BadPattern = no_cartons | collision(Int, Int)

BadPattern is Shown {
  fn text(self) -> Text {
    match self {
      :no_cartons => "the pattern has no cartons"
      :collision(first, second) => "the cartons at indexes {first} and {second} overlap"
    }
  }
}

// Cartons that overlap are refused, since one that was listed twice would pass for two supports.
pub fn Pattern.new(corner: Corner, take cartons: List<Carton>) -> Pattern fails BadPattern {
  claim if succeeds { result.corner == corner and result.cartons == old cartons }

  // A pattern is refused only for one of these reasons, and the one that's given is true.
  claim if fails problem {
    match problem {
      :no_cartons => (old cartons).is_empty()
      :collision(first, second) => 0 <= first < second < (old cartons).size
        and collide((old cartons)[first], (old cartons)[second])
    }
  }

  if cartons.is_empty() { fail :no_cartons }
  for i, carton in cartons {
    if cartons[..i].find_where(other => collide(other, carton)) is some(j) { fail :collision(j, i) }
  }

  Pattern { corner, cartons }
}

fn collide(a: Carton, b: Carton) -> Bool {
  // Cartons collide just when some square millimeter is under both, so they may touch.
  claim result == any x: Int {
    any y: Int { covers(a, x, y) and covers(b, x, y) }
  }

  do_overlap =
    a.x < b.x + b.length and b.x < a.x + a.length and a.y < b.y + b.width and b.y < a.y + a.width
  spec x = Int(max(a.x, b.x))
  spec y = Int(max(a.y, b.y))
  prove if do_overlap { covers(a, x, y) and covers(b, x, y) }
  do_overlap
}

spec fn covers(carton: Carton, x: Int, y: Int) -> Bool {
  carton.x <= x < carton.x + carton.length and carton.y <= y < carton.y + carton.width
}
