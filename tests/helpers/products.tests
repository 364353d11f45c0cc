// The products that the tests stack, and their patterns.

import tiesheet { Carton, ColumnLimit, Pallet, Pattern, Product }

// The patterns of soap are README.md's. They're mirror images, so each locks into the other.
pub fn lookup(_product: Str, name: Str) -> Pattern? {
  cartons: List<Carton> = [
    Carton { x: 0, y: 0, length: 400, width: 800 },
    Carton { x: 400, y: 0, length: 800, width: 400 },
    Carton { x: 400, y: 400, length: 800, width: 400 },
  ]

  match name {
    "A" => Pattern.new(:front_left, cartons)
    "B" => Pattern.new(:front_right, cartons)
    else => none
  }
}

pub const soap = Product {
  name: "soap",
  pallet: Pallet { length: 1200, width: 800 },
  column_limit: 2,
}

// Tiles have one pattern, whatever its name, and it never locks.
pub fn slab(_product: Str, _name: Str) -> Pattern? {
  Pattern.new(:front_left, [Carton { x: 0, y: 0, length: 600, width: 400 }])
}

pub fn tile(column_limit: ColumnLimit) -> Product {
  Product { name: "tile", pallet: Pallet { length: 600, width: 400 }, column_limit }
}
