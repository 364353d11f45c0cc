import ./samples { across, along, brick, pallet, pattern }

test "a brick pattern locks only into its mirror image" {
  upper = each(Corner.all)
  lower = each(Corner.all)
  expect brick(upper).locks_into(brick(lower), pallet) == (upper.is_right != lower.is_right)
}

test "a pinwheel locks into one that turns the other way" {
  square = Pallet { length: 600, width: 600 }
  cartons = [along(0, 0), across(400, 0), along(200, 400), across(0, 200)]
  below = pattern(:front_left, cartons)
  expect pattern(each(:front_right, :back_left), cartons).locks_into(below, square)
  expect not pattern(each(:front_left, :back_right), cartons).locks_into(below, square)
}

test "a bridge needs the minimum overlap, in either direction" {
  shift: i32 = each(0, 24, 25, 175, 176)
  is_bridge = shift == 25 or shift == 175
  columns = pattern(:front_left, [across(0, 0), across(200, 0)])
  rows = pattern(:front_left, [along(0, 0), along(0, 200)])
  expect pattern(:front_left, [across(shift, 0)]).locks_into(columns, pallet) == is_bridge
  expect pattern(:front_left, [along(0, shift)]).locks_into(rows, pallet) == is_bridge
  expect pattern(:front_left, [along(0, shift)]).locks_into(rows, pallet, min_overlap: 24)
    == (shift > 0)
}

test "one carton that stands in a column leaves the layer unlocked" {
  below = pattern(:front_left, [across(0, 0), across(200, 0), across(400, 0)])
  expect pattern(:front_left, [along(0, 0), along(0, 200)]).locks_into(below, pallet)
  expect not brick(:front_right).locks_into(below, pallet)
}

test "a carton on a larger one doesn't lock until it reaches the next by the minimum overlap" {
  slab = Carton { x: 0, y: 0, length: 400, width: 400 }
  below = pattern(:front_left, [slab, across(400, 0)])
  x: i32 = each(0, 100, 200, 224, 225)
  small = Carton { x, y: 100, length: 200, width: 200 }
  expect pattern(:front_left, [small]).locks_into(below, pallet) == (x == 225)
}

// This is the limit that README.md warns of.
test "two towers lock if each does, though no carton ties one to the other" {
  long = Pallet { length: 1200, width: 400 }
  cartons = brick(:front_left).cartons + [across(600, 0), along(800, 0), along(800, 200)]
  expect pattern(:front_right, cartons).locks_into(pattern(:front_left, cartons), long)
}

test "a carton over empty space bridges nothing" {
  expect not pattern(:front_left, [along(900, 0)]).locks_into(brick(:front_left), pallet)
}

test "the largest measurements don't overflow" {
  huge = 0x7fff_ffff
  offset = each(i32.min_value(), i32.max_value())
  layer = pattern(each(Corner.all), [Carton { x: offset, y: offset, length: huge, width: huge }])
  expect not layer.locks_into(layer, Pallet { length: huge, width: huge }, huge)
}

// The model lays each pattern out as the squares of a small grid, and counts the squares' rows and
// columns. It shares no arithmetic with the code.
type Offset = i32 where -1 <= it <= 4
type Side = Int where 1 <= it <= 4
type Overlap = Int where 1 <= it <= 2
data Sketch { x: Offset, y: Offset, length: Side, width: Side }

const grid = Pallet { length: 6, width: 5 }

fn squares(carton: Carton, corner: Corner) -> List<(Int, Int)> {
  (start_x, step_x, start_y, step_y) = match corner {
    :front_left => (0, 1, 0, 1)
    :front_right => (5, -1, 0, 1)
    :back_left => (0, 1, 4, -1)
    :back_right => (5, -1, 4, -1)
  }

  var covered = List<(Int, Int)>()
  for i in 0..carton.length {
    for j in 0..carton.width {
      covered.push((start_x + step_x * (carton.x + i), start_y + step_y * (carton.y + j)))
    }
  }

  covered
}

fn model_locks(layer: Pattern, below: Pattern, min_overlap: Int) -> Bool {
  for carton in layer.cartons {
    var supports = 0
    for other in below.cartons {
      under = squares(other, below.corner)
      common = squares(carton, layer.corner).filter(square => under.has(square))
      columns = Set.of(common.map(square => square.0))
      rows = Set.of(common.map(square => square.1))
      if columns.size >= min_overlap and rows.size >= min_overlap { supports += 1 }
    }

    if supports < 2 { return false }
  }

  true
}

// Keeps each carton that lands on free squares.
fn sketched(corner: Corner, first: Sketch, rest: [Sketch]) -> Pattern {
  var cartons = List<Carton>(), taken = Set<(Int, Int)>()
  for Sketch { x, y, length, width } in [first].list() + rest {
    carton = Carton { x, y, length, width }
    covered = squares(carton, corner)
    if covered.any(square => taken.has(square)) { continue }
    taken.extend(covered)
    cartons.push(carton)
  }

  pattern(corner, cartons)
}

test "the locking test agrees with a count of grid squares" (
  upper: (Corner, Sketch, List<Sketch>),
  lower: (Corner, Sketch, List<Sketch>),
  min_overlap: Overlap,
) {
  layer = sketched(upper.0, upper.1, upper.2)
  below = sketched(lower.0, lower.1, lower.2)
  expect layer.locks_into(below, grid, min_overlap) == model_locks(layer, below, min_overlap)

  // A whole random layer seldom locks, so its cartons are also tried alone.
  for carton in layer.cartons {
    alone = pattern(layer.corner, [carton])
    expect alone.locks_into(below, grid, min_overlap) == model_locks(alone, below, min_overlap)
  }
}
