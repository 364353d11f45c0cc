// Patterns that several files' tests share. All are of 400 by 200 mm cartons.

import ./patterns { Carton, Corner, Pallet, Pattern }

pub const pallet = Pallet { length: 600, width: 400 }

pub fn along(x: i32, y: i32) -> Carton { Carton { x, y, length: 400, width: 200 } }
pub fn across(x: i32, y: i32) -> Carton { Carton { x, y, length: 200, width: 400 } }

pub fn pattern(corner: Corner, cartons: [Carton]) -> Pattern {
  Pattern.new(corner, cartons) catch e { panic("{e}") }
}

// One carton across the pallet at the corner's end, and two along it.
pub fn brick(corner: Corner) -> Pattern {
  pattern(corner, [across(0, 0), along(200, 0), along(200, 200)])
}

// The product "bricks" has two patterns, "left" and "right", which lock into each other.
pub fn find_pattern(product: Str, name: Str) -> Pattern? {
  match (product, name) {
    ("bricks", "left") => brick(:front_left)
    ("bricks", "right") => brick(:front_right)
    else => none
  }
}
