import ./samples { brick, find_pattern, pallet }

fn soap(column_limit: ColumnLimit) -> Product { Product { name: "soap", pallet, column_limit } }

fn new_stack(column_limit: ColumnLimit) -> Stack { Stack.new("pallet 7", soap(column_limit)) }

fn Stack.next(edit self, name: Str) -> Clearance { @report_layer(@layers + 1, name, find_pattern) }

test "each unlocked layer adds one, and an interlock starts again from zero" {
  var stack = new_stack(3), counts = List<Int>()
  for name in ["left", "left", "left", "right", "right", "left", "right"] {
    clearance = stack.next(name)
    expect clearance
      == Clearance { layer: counts.size + 1, is_locked: stack.unlocked == 0, is_on_sheet: false }
    counts.push(stack.unlocked)
  }

  expect counts == [1, 2, 3, 0, 1, 0, 0]
}

test "a layer past the limit is held until there's a sheet" {
  var stack = new_stack(1)
  _ = stack.next("left")
  expect stack.next("left") fails Held { layer: 2 }
  stack.report_sheet(under_layer: 2)
  expect stack.unlocked == 0
  expect stack.next("left") == Clearance { layer: 2, is_locked: false, is_on_sheet: true }
  expect stack.unlocked == 1
}

test "a repeated report gets the same answer, and isn't counted" {
  var stack = new_stack(3)
  first = stack.next("left")
  expect stack.report_layer(1, "left", find_pattern) == first
  expect stack.layers == 1 and stack.unlocked == 1
}

test "a layer out of turn is refused, and so is another pattern for a cleared layer" {
  var stack = new_stack(3)
  for _ in 0..2 { _ = stack.next("left") }
  layer = each(Int.min_value(), 0, 1, 2, 4, Int.max_value())
  expect stack.report_layer(layer, "right", find_pattern) fails BadReport.wrong_layer(3)
  expect stack.layers == 2 and stack.unlocked == 2
}

test "a late report of a sheet doesn't reset the count" {
  var stack = new_stack(3)
  stack.report_sheet(under_layer: 1)
  _ = stack.next("left")
  stack.report_sheet(under_layer: 1)
  expect stack.unlocked == 1
  _ = stack.next("left")
  expect stack.report_sheet(under_layer: each(1, 2, 4)) fails :wrong_layer(3)
  expect stack.unlocked == 2
}

data CatalogDown {}

fn broken_lookup(_product: Str, _name: Str) -> Pattern? { fail CatalogDown {} }

test "a lookup that fails or finds nothing changes nothing" {
  var stack = new_stack(3)
  expect stack.next("spiral") fails BadReport.unknown_pattern("spiral")
  expect stack.report_layer(1, "left", broken_lookup) fails CatalogDown {}
  expect stack.layers == 0 and stack.unlocked == 0
}

test "a layer is judged against what was placed, even if the product data has changed since" {
  var stack = new_stack(3)
  _ = stack.next("left")
  expect stack.report_layer(2, "left", (_, _) => brick(:front_right)).is_locked
}

test "the product's own minimum overlap is used" {
  min_overlap = each(200, 201)
  var stack = Stack.new("pallet 7", Product { ..soap(3), min_overlap })
  _ = stack.next("left")
  expect stack.next("right").is_locked == (min_overlap == 200)
}
