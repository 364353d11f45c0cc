// Repeats the last report, when the product data may have changed since it was cleared.

import tiesheet { BadPattern, BadReport, Carton, Clearance, Corner, NotSaved, Pattern, Stack }
import ./helpers/cell {
  Cell, FakeCell, actions, clear, fired, locked, on_sheet, r1_of, restart, saves, stack_of, state,
}
import ./helpers/products { lookup, soap }

with Cell = FakeCell {}

// Reports a layer of B, when that name gives A's cartons.
fn report_changed(edit stack: Stack, layer: Int) -> Clearance {
  stack.report_layer(layer, "B", (product, _) => lookup(product, "A"))
}

type Setup = restarted | with_saver | with_no_saver

test "a repeat is refused if its pattern has changed, and the layer can then be taken back" {
  tiesheet.watch(() => {
    setup = each(Setup.all)
    var stack = if setup is :with_no_saver {
      Stack.new("pallet 7", soap, actions())
    } else {
      stack_of("")
    }

    clear(edit stack, "A A B")
    if setup is :restarted { stack = restart() }
    before = saves()
    expect report_changed(edit stack, 3) fails BadReport.pattern_changed("B")
    expect state(stack) == (3, 0, false) and fired() == "" and saves() == before

    stack.take_back(3)
    expect report_changed(edit stack, 3) == on_sheet
    expect stack.unlocked == 1 and fired() == "slow, lay"
  })
}

test "after a take-back, a repeat and the next layer both go by the cartons that were placed" {
  tiesheet.watch(() => {
    var stack = r1_of("A B")
    stack.take_back(2)
    expect stack.report_layer(
      1,
      "A",
      (product, _) => lookup(product, "B"),
    ) fails BadReport.pattern_changed("A")
    expect saves() == 3
    expect stack.report_layer(2, "A", (product, _) => lookup(product, "B")) == locked(2)
    expect stack.unlocked == 0
  })
}

fn carton(x: i32, y: i32, length: tiesheet.Millimeters, width: tiesheet.Millimeters) -> Carton {
  Carton { x, y, length, width }
}

// B's cartons, from the front left and in another order.
const renumbered: List<Carton> = [
  carton(0, 400, 800, 400),
  carton(800, 0, 400, 800),
  carton(0, 0, 800, 400),
]

fn repeat_as(edit stack: Stack, corner: Corner, cartons: [Carton]) -> Clearance {
  stack.report_layer(2, "B", (_, _) => Pattern.new(corner, cartons))
}

test "a repeat goes by where the cartons stand, and fails with its lookup" {
  tiesheet.watch(() => {
    var stack = stack_of("A B")
    expect repeat_as(edit stack, each(:front_left, :back_left), renumbered) == locked(2)

    var moved = copy renumbered
    moved[1].x = 801
    expect repeat_as(edit stack, :front_left, moved) fails BadReport.pattern_changed("B")
    expect stack.report_layer(2, "B", (_, _) => none) fails BadReport.unknown_pattern("B")
    expect repeat_as(edit stack, :front_left, []) fails BadPattern.no_cartons
    expect stack.report_layer(
      2,
      "A",
      (_, _) => panic("it was looked up"),
    ) fails BadReport.wrong_layer(3)
    expect saves() == 2
    expect stack.report_layer(3, "A", lookup) == locked(3) and stack.unlocked == 0
  })
}

test "a pattern has changed if it has a carton more or less, or one of another size" {
  tiesheet.watch(() => {
    var stack = stack_of("A B")
    cartons: List<Carton> = each(
      copy renumbered[..2],
      renumbered + [carton(1200, 0, 10, 10)],
      renumbered[..2] + [carton(0, 0, 799, 400)],
      renumbered[..2] + [carton(0, 0, 800, 399)],
    )

    expect repeat_as(edit stack, :front_left, cartons) fails BadReport.pattern_changed("B")
  })
}

test "a repeat that's refused doesn't save over a take-back that failed to save" {
  tiesheet.watch(() => {
    var stack = stack_of("A B")
    Cell.disk = :unsure
    expect stack.take_back(2) fails NotSaved { .. }
    Cell.disk = :working
    before = saves()
    expect report_changed(edit stack, 2) fails BadReport.pattern_changed("B")
    expect stack.report_layer(2, "B", (_, _) => none) fails BadReport.unknown_pattern("B")
    expect saves() == before
    expect stack.report_layer(2, "B", lookup) == locked(2) and saves() == before + 1
  })
}

expect "{BadReport.pattern_changed("B")}" == "the pattern B has changed since the layer was cleared"
