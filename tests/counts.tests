// Counts the unlocked layers, and refuses reports that are out of turn. These stacks have no saver.

import tiesheet { BadReport, Clearance, Pattern, Product, Stack }
import ./helpers/cell {
  Cell, FakeCell, actions, fired_by_layer, new_stack, report_next, stack_at_limit,
}
import ./helpers/products { lookup, soap }

with Cell = FakeCell {}

test "each unlocked layer adds one, and an interlock starts again from zero" {
  tiesheet.watch(() => {
    var stack = new_stack(3), counts = List<Int>()
    for name in ["A", "A", "A", "B", "B", "A", "B"] {
      clearance = report_next(edit stack, name)
      expect clearance
        == Clearance { layer: counts.size + 1, is_locked: stack.unlocked == 0, is_on_sheet: false }
      counts.push(stack.unlocked)
    }

    expect counts == [1, 2, 3, 0, 1, 0, 0] and fired_by_layer() == ""
  })
}

test "a repeated report gets the same answer, and isn't counted" {
  tiesheet.watch(() => {
    var stack = new_stack(3)
    first = report_next(edit stack, "A")
    expect stack.report_layer(1, "A", lookup) == first
    expect stack.layers == 1 and stack.unlocked == 1
  })
}

test "a layer out of turn is refused, and so is another pattern for a cleared layer" {
  tiesheet.watch(() => {
    var stack = new_stack(3)
    for _ in 0..2 { _ = report_next(edit stack, "A") }
    layer = each(Int.min_value(), 0, 1, 2, 4, Int.max_value())
    expect stack.report_layer(layer, "B", lookup) fails BadReport.wrong_layer(3)
    expect stack.layers == 2 and stack.unlocked == 2
  })
}

test "a late report of a sheet doesn't reset the count" {
  tiesheet.watch(() => {
    var stack = new_stack(3)
    stack.report_sheet(under_layer: 1)
    _ = report_next(edit stack, "A")
    stack.report_sheet(under_layer: 1)
    expect stack.unlocked == 1
    _ = report_next(edit stack, "A")
    expect stack.report_sheet(under_layer: each(1, 2, 4)) fails :wrong_layer(3)
    expect stack.unlocked == 2
  })
}

data CatalogDown {}

fn broken_lookup(_product: Str, _name: Str) -> Pattern? { fail CatalogDown {} }

test "a lookup that fails or finds nothing changes nothing" {
  tiesheet.watch(() => {
    var stack = new_stack(3)
    expect report_next(edit stack, "spiral") fails BadReport.unknown_pattern("spiral")
    expect stack.report_layer(1, "A", broken_lookup) fails CatalogDown {}
    expect stack.layers == 0 and stack.unlocked == 0
  })
}

test "a layer is judged against what was placed, even if the product data has changed since" {
  tiesheet.watch(() => {
    var stack = new_stack(3)
    _ = report_next(edit stack, "A")
    expect stack.report_layer(2, "A", (product, _) => lookup(product, "B")).is_locked
  })
}

test "the product's own minimum overlap is used" {
  tiesheet.watch(() => {
    min_overlap = each(400, 401)
    var stack = Stack.new("pallet 7", Product { ..soap, column_limit: 3, min_overlap }, actions())
    _ = report_next(edit stack, "A")
    expect report_next(edit stack, "B").is_locked == (min_overlap == 400)
  })
}

test "a layer on a sheet counts as zero if it locks into the one under the sheet" {
  tiesheet.watch(() => {
    var stack = stack_at_limit()
    stack.report_sheet(under_layer: 2)
    expect report_next(edit stack, "B")
      == Clearance { layer: 2, is_locked: true, is_on_sheet: true }
    expect not report_next(edit stack, "B").is_on_sheet and fired_by_layer() == ""
  })
}
