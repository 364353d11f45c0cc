fn carton_at(x: i32, y: i32) -> Carton { Carton { x, y, length: 400, width: 200 } }

test "cartons may touch, and may overhang the pallet" {
  cartons: List<Carton> = [carton_at(-20, 0), carton_at(380, 0), carton_at(0, 200)]
  expect Pattern.new(:back_left, cartons).cartons == cartons
}

test "a pattern needs a carton" { expect Pattern.new(:front_left, []) fails :no_cartons }

test "cartons that overlap are refused, and named" {
  intruder = each(carton_at(0, 0), carton_at(399, 199), carton_at(-399, -199))
  expect Pattern.new(:front_left, [carton_at(0, 0), carton_at(900, 0), intruder]) fails :collision(
    0,
    2,
  )
  expect "{BadPattern.collision(0, 2)}" == "the cartons at indexes 0 and 2 overlap"
}

test "a carton is refused on another's square, and accepted anywhere around it" {
  fixed = Carton { x: 0, y: 0, length: 3, width: 2 }
  for length in 1..=5 {
    for width in 1..=4 {
      for x in -6..=4 {
        for y in -5..=3 {
          moved = Carton { x: i32(x), y: i32(y), length, width }
          if squares(fixed).has_any(squares(moved)) {
            expect Pattern.new(:front_left, [fixed, moved]) fails :collision(0, 1)
          } else {
            expect Pattern.new(:front_left, [fixed, moved]) succeeds
          }
        }
      }
    }
  }
}

type Offset = i32 where -4 <= it <= 8
type Side = Int where 1 <= it <= 3
data Sketch { x: Offset, y: Offset, length: Side, width: Side }

fn squares(carton: Carton) -> Set<(Int, Int)> {
  var covered = Set<(Int, Int)>()
  for i in 0..carton.length {
    for j in 0..carton.width { covered.add((carton.x + i, carton.y + j)) }
  }

  covered
}

test "a pattern grows by any carton that lands on free squares, and by no other" (
  corner: Corner,
  sketches: List<Sketch>,
) {
  var kept = List<Carton>()
  for Sketch { x, y, length, width } in sketches {
    carton = Carton { x, y, length, width }
    if kept.find_where(other => squares(other).has_any(squares(carton))) is some(hit) {
      expect Pattern.new(corner, kept + [carton]) fails :collision(hit, kept.size)
    } else {
      kept.push(carton)
      expect Pattern.new(corner, kept).cartons == kept
    }
  }
}
