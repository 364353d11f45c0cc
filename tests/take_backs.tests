// Takes layers back. N is 2, so a third layer of A needs a sheet and one of B locks.

import tiesheet { BadReport, BadTakeBack, Clearance, Doubt, Fault, NotSaved, Stack }
import ./helpers/cell {
  Cell, FakeCell, actions, actions_without_alerts, clear, fired, hold, in_doubt, locked, no_reply,
  on_sheet, r1_of, report, restart, restart_r1, save, saves, stack_of, stack_of_two, state,
  unlocked,
}
import ./helpers/products { lookup, soap }

with Cell = FakeCell {}

// Tries a take-back, which has to be refused, and to change and save nothing.
fn refusal(edit stack: Stack, layer: Int) -> BadTakeBack {
  before = (state(stack), saves())
  stack.take_back(layer) catch BadTakeBack(reason) {
    expect (state(stack), saves()) == before
    return reason
  }

  panic("the layer was taken back")
}

test "a layer that's taken back can be reported with another pattern, with or without a saver" {
  tiesheet.watch(() => {
    var stack = if each(true, false) {
      stack_of("")
    } else {
      Stack.new("pallet 7", soap, actions())
    }

    clear(edit stack, "A A")
    stack.take_back(2)
    expect state(stack) == (1, 1, false)
    expect stack.report_layer(2, "B", lookup) == locked(2)
    expect stack.unlocked == 0 and fired() == ""
  })
}

test "taking back an interlock brings back the count and the clearance under it" {
  tiesheet.watch(() => {
    var stack = stack_of("A A B")
    expect stack.unlocked == 0
    stack.take_back(3)
    expect state(stack) == (2, 2, false) and saves() == 4
    expect stack.report_layer(2, "A", lookup) == unlocked(2) and saves() == 4
    expect report(edit stack) == on_sheet
    expect stack.unlocked == 1 and fired() == "slow, lay"
  })
}

test "only the last layer can be taken back, and only one for each clearance" {
  tiesheet.watch(() => {
    var stack = stack_of("A B")
    for layer in [0, 1, 3, Int.min_value(), Int.max_value()] {
      expect refusal(edit stack, layer) == :not_last_layer(2)
    }

    stack.take_back(2)
    for layer in [2, 1] { expect refusal(edit stack, layer) == :nothing_to_take_back }
    expect stack.report_layer(2, "A", lookup) == unlocked(2) and stack.unlocked == 2
    stack.take_back(2)
    expect state(stack) == (1, 1, false)
  })
}

test "taking back the first layer leaves an empty pallet" {
  tiesheet.watch(() => {
    var stack = stack_of("")
    for layer in [0, 1] { expect refusal(edit stack, layer) == :nothing_to_take_back }
    clear(edit stack, "A")
    stack.take_back(1)
    expect state(stack) == (0, 0, false)
    expect stack.report_layer(1, "B", lookup) == unlocked(1) and stack.unlocked == 1
  })
}

test "a layer with a sheet on top can't be taken back" {
  tiesheet.watch(() => {
    var stack = stack_of("A B")
    stack.report_sheet(under_layer: 3)
    expect refusal(edit stack, 2) == :sheet_on_top and stack.has_sheet_on_top
    expect stack.report_layer(3, "B", lookup) == on_sheet
    expect stack.unlocked == 1 and fired() == ""
  })
}

test "a layer still counts if its take-back can't be saved" {
  tiesheet.watch(() => {
    var stack = stack_of("A B")
    Cell.disk = each(:full, :unsure)
    expect stack.take_back(2) fails NotSaved { reason: "disk full" }
    expect state(stack) == (2, 0, false)

    Cell.disk = :working
    stack.take_back(2)
    expect state(stack) == (1, 1, false)
  })
}

test "the sheet under a layer that's taken back stays, and isn't laid again" {
  tiesheet.watch(() => {
    var stack = stack_of_two()
    is_by_hand = each(true, false)
    if is_by_hand { stack.report_sheet(under_layer: 3) }
    for _ in 0..2 {
      expect report(edit stack) == on_sheet and stack.unlocked == 1
      stack.take_back(3)
      expect state(stack) == (2, 0, true)
    }

    expect fired() == if is_by_hand { "" } else { "slow, lay" }
    clear(edit stack, "A A A")
    expect fired() == if is_by_hand { "slow, lay" } else { "slow, lay, slow, lay" }
  })
}

test "a held layer that's cleared by an interlock and taken back is held as it was" {
  tiesheet.watch(() => {
    var stack = stack_of_two()
    first = hold(edit stack, [none, no_reply])
    clear(edit stack, "B")
    expect stack.resolve(Doubt(1), true) fails BadReport.doubt_not_open(_)
    stack.take_back(3)
    expect state(stack) == (2, 2, false) and hold(edit stack) == first

    took_effect = each(true, false)
    stack.resolve(Doubt(1), took_effect)
    expect report(edit stack) == on_sheet
    expect fired() == if took_effect { "slow, lay" } else { "slow, lay, lay" }
  })
}

const jam: Fault = :not_done("jam")

test "what was done for a held layer is kept when the one under it is taken back" {
  tiesheet.watch(() => {
    var stack = stack_of_two()
    first = hold(edit stack, [none, :magazine_empty, no_reply, jam])
    for name in [each("A", "B"), "A"] {
      stack.take_back(2)
      expect state(stack) == (1, 1, false)
      expect stack.resolve(Doubt(1), false) fails BadReport.doubt_not_open(_)
      clear(edit stack, name)
    }

    expect hold(edit stack, [jam]).failed_alerts == first.failed_alerts[..1]
    expect report(edit stack) == on_sheet
    expect fired() == "slow, lay, pause, page, lay, page, lay"
  })
}

test "a layer that may have a sheet on top can be taken back only once that's ruled out" {
  tiesheet.watch(() => {
    var stack = stack_of_two()
    expect hold(edit stack, [none, no_reply]).cause == in_doubt("lay", no_reply, 1)
    expect refusal(edit stack, 2) == :sheet_in_doubt(Doubt(1))
    took_effect = each(true, false)
    stack.resolve(Doubt(1), took_effect)
    if took_effect { expect refusal(edit stack, 2) == :sheet_on_top } else { stack.take_back(2) }
  })
}

test "a restored stack takes its last layer back, and a restart doesn't undo that" {
  tiesheet.watch(() => {
    _ = stack_of("A B")
    var stack = restart()
    stack.take_back(2)

    stack = restart()
    expect state(stack) == (1, 1, false)
    expect refusal(edit stack, 1) == :nothing_to_take_back

    // The product data has changed, so that both names now give B's pattern.
    expect stack.report_layer(2, each("A", "B"), (product, _) => lookup(product, "B")) == locked(2)
    expect stack.unlocked == 0
  })
}

test "a restored stack remembers the sheet and the actions of a layer that it takes back" {
  tiesheet.watch(() => {
    var stack = stack_of_two()
    first = hold(edit stack, [none, no_reply])
    clear(edit stack, "B")
    stack = restart()
    stack.take_back(3)
    stack = restart()
    expect hold(edit stack) == first
    stack.resolve(Doubt(1), took_effect: true)
    expect report(edit stack) == on_sheet

    stack = restart()
    stack.take_back(3)
    stack = restart()
    expect state(stack) == (2, 0, true)
    expect report(edit stack) == on_sheet and fired() == "slow, lay"
  })
}

test "a restored stack remembers what was done for the layer above one that was taken back" {
  tiesheet.watch(() => {
    var stack = stack_of_two()
    first = hold(edit stack, [none, :magazine_empty, none, no_reply])
    for name in ["B", "A"] {
      stack.take_back(2)
      stack = restart()
      clear(edit stack, name)
      stack = restart()
    }

    expect hold(edit stack, [:magazine_empty]) == first
    expect fired() == "slow, lay, pause, page, lay"
  })
}

test "a sheet that's repeated after a take-back failed to save saves nothing" {
  tiesheet.watch(() => {
    var stack = stack_of("A A A")
    Cell.disk = :unsure
    expect stack.take_back(3) fails NotSaved { .. }
    before = saves()
    stack.report_sheet(3)
    expect saves() == before and state(restart()) == (2, 0, true)
  })
}

test "a clearance that's repeated after a take-back failed to save outlasts a restart" {
  tiesheet.watch(() => {
    var stack = stack_of("A B")
    Cell.disk = each(:full, :unsure)
    expect stack.take_back(2) fails NotSaved { .. }
    expect stack.report_sheet(3) fails NotSaved { .. }
    if each(true, false) { expect stack.take_back(2) fails NotSaved { .. } }
    Cell.disk = :full
    expect stack.report_layer(2, "B", lookup) fails NotSaved { .. }

    // Only the first repeat has to save.
    Cell.disk = :working
    before = saves()
    for _ in 0..2 { expect stack.report_layer(2, "B", lookup) == locked(2) }
    expect saves() == before + 1 and state(restart()) == (2, 0, false)
  })
}

test "the save before an action doesn't make up for a take-back that failed to save" {
  tiesheet.watch(() => {
    var stack = r1_of("A A")
    Cell.disk = :full
    expect stack.take_back(2) fails NotSaved { .. }
    Cell.disk = :working
    Cell.full_from = "slow"
    expect report(edit stack) fails NotSaved { .. }
    expect fired() == "slow"

    Cell.disk = :working
    before = saves()
    for _ in 0..2 {
      expect stack.report_layer(2, "A", lookup) == unlocked(2) and saves() == before + 1
    }

    expect report(edit stack) == on_sheet and stack.unlocked == 1 and fired() == "slow, lay"
  })
}

test "a column of N + 1 can stand on the sheet of a layer that was taken back" {
  tiesheet.watch(() => {
    var stack = r1_of("A A")
    expect report(edit stack) == on_sheet
    stack.take_back(3)
    expect stack.report_layer(3, "B", lookup) == Clearance { ..on_sheet, is_locked: true }
    expect stack.unlocked == 0
    for (layer, count) in [(4, 1), (5, 2)] {
      expect stack.report_layer(layer, "B", lookup) == unlocked(layer) and stack.unlocked == count
    }

    expect fired() == "slow, lay"
    expect stack.report_layer(6, "B", lookup) == Clearance { ..on_sheet, layer: 6 }
    expect stack.unlocked == 1 and fired() == "slow, lay, slow, lay"
  })
}

test "a clearance that was stored but never given uses up the take-back" {
  tiesheet.watch(() => {
    var stack = r1_of("A B")
    Cell.disk = :unsure
    expect report(edit stack) fails NotSaved { .. }

    stack = restart_r1()
    expect stack.layers == 3 and refusal(edit stack, 2) == :not_last_layer(3)
    stack.take_back(3)
    expect state(stack) == (2, 0, false) and refusal(edit stack, 2) == :nothing_to_take_back
  })
}

// The version before take-backs saved this, after layer 1 of A and layer 2 of B.
const record_before_take_backs = `7702b7c1 {"load":{"id":"pallet 7","product":{"name":"soap",`
  + `"pallet":{"length":1200,"width":800},"column_limit":2,"min_overlap":25},"layers":2,`
  + `"unlocked":0,"has_sheet_on_top":false,"top":{"pattern_name":"B","corner":"front_right",`
  + `"cartons":[{"x":0,"y":0,"length":400,"width":800},{"x":400,"y":0,"length":800,"width":400},`
  + `{"x":400,"y":400,"length":800,"width":400}],"is_locked":true,"is_on_sheet":false}},`
  + `"progress":{"names":["slow","lay"],"statuses":["waiting","waiting"],"lay_index":1,`
  + `"owes_alerts":false,"doubts":0}}`

test "a record from before take-backs allows one only once another layer has been cleared" {
  tiesheet.watch(() => {
    var stack = Stack.restore("pallet 7", record_before_take_backs, actions_without_alerts(), save)
    expect refusal(edit stack, 2) == :nothing_to_take_back

    // A repeat saves it in today's format, and isn't another clearance.
    if each(true, false) {
      expect stack.report_layer(2, "B", lookup) == locked(2) and saves() == 1
      stack = Stack.restore("pallet 7", Cell.stored, actions_without_alerts(), save)
      expect refusal(edit stack, 2) == :nothing_to_take_back
    }

    expect stack.report_layer(3, "A", lookup) == locked(3) and stack.unlocked == 0
    stack.take_back(3)
    expect state(stack) == (2, 0, false)
  })
}

expect "{BadTakeBack.not_last_layer(2)}" == "the layer that was cleared last is number 2"
expect "{BadTakeBack.sheet_in_doubt(Doubt(7))}" == "the layer may have a sheet on top (doubt 7)"
