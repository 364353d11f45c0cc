fn carton_at(x: i32, y: i32) -> Carton { Carton { x, y, length: 400, width: 200 } }

test "cartons may touch, and may overhang the pallet" {
  cartons: List<Carton> = [carton_at(-20, 0), carton_at(380, 0), carton_at(0, 200)]
  expect Pattern.new(:back_left, cartons).cartons == cartons
}

test "a pattern needs a carton" { expect Pattern.new(:front_left, []) fails :no_cartons }

test "cartons that overlap are refused, and named" {
  intruder = each(carton_at(0, 0), carton_at(399, 199), carton_at(-399, -199))
  expect Pattern.new(:front_left, [carton_at(0, 0), carton_at(900, 0), intruder]) fails :collision(
    0,
    2,
  )
  expect "{BadPattern.collision(0, 2)}" == "the cartons at indexes 0 and 2 overlap"
}
