// Takes a stack with a saver through its saves, and through those that fail.

import tasks
import tiesheet { BadReport, Clearance, Doubt, NotSaved, Stack }
import ./helpers/cell {
  Cell, FakeCell, actions, actions_without_alerts, disk_full, fired, hold, in_doubt, no_reply,
  on_sheet, report, save, saves, stack_of_two, state, unlocked,
}
import ./helpers/products { lookup, soap }

with Cell = FakeCell {}

test "each clearance is saved under the stack's id, and a repeat or a refusal saves nothing" {
  tiesheet.watch(() => {
    var stack = Stack.new("pallet 7", soap, actions(), save)
    expect saves() == 0
    stack.report_sheet(1)
    first = stack.report_layer(1, "A", lookup)
    expect Cell.store.calls.map(call => call.args.id) == ["pallet 7", "pallet 7"]

    Cell.disk = :full
    expect stack.report_layer(1, "A", lookup) == first
    stack.report_sheet(1)
    expect stack.report_layer(3, "A", lookup) fails BadReport.wrong_layer(2)
    expect stack.report_layer(2, "Z", lookup) fails BadReport.unknown_pattern("Z")
    expect stack.report_sheet(3) fails BadReport.wrong_layer(2)
    expect stack.resolve(Doubt(1), true) fails BadReport.doubt_not_open(_)
    expect saves() == 2
  })
}

test "while saves fail, nothing runs and no layer or sheet is taken" {
  tiesheet.watch(() => {
    var stack = stack_of_two()
    Cell.disk = each(:full, :unsure)
    expect report(edit stack) fails NotSaved { reason: "disk full" }
    expect stack.report_layer(3, "B", lookup) fails NotSaved { reason: "disk full" }
    expect stack.report_sheet(3) fails NotSaved { reason: "disk full" }
    expect state(stack) == (2, 2, false)
    expect stack.report_layer(2, "A", lookup).layer == 2

    Cell.disk = :working
    expect stack.report_layer(3, "B", lookup)
      == Clearance { layer: 3, is_locked: true, is_on_sheet: false }
    expect fired() == ""
  })
}

test "an answer, a hold or a clearance that can't be saved leaves the doubt open" {
  tiesheet.watch(() => {
    var stack = stack_of_two()
    first = hold(edit stack, [none, no_reply])
    Cell.disk = each(:full, :unsure)
    expect stack.resolve(Doubt(1), each(true, false)) fails NotSaved { .. }
    expect report(edit stack) fails NotSaved { .. }
    expect stack.report_layer(3, "B", lookup) fails NotSaved { .. }
    expect state(stack) == (2, 2, false)

    Cell.disk = :working
    expect hold(edit stack) == first and first.cause == in_doubt("lay", no_reply, 1)
    stack.resolve(Doubt(1), took_effect: true)
    expect report(edit stack) == on_sheet and fired() == "slow, lay"
  })
}

test "what the actions did is remembered through a failed save, and no more of them start" {
  tiesheet.watch(() => {
    var stack = stack_of_two()
    (name, so_far, expected) =
      each(("slow", "slow", (2, 2, false)), ("lay", "slow, lay", (2, 0, true)))
    Cell.full_from = name
    expect report(edit stack) fails NotSaved { reason: "disk full" }
    expect fired() == so_far and state(stack) == expected

    Cell.disk = :working
    expect report(edit stack) == on_sheet
    expect stack.unlocked == 1 and fired() == "slow, lay"
  })
}

test "a failed save delays the alerts, and loses none" {
  tiesheet.watch(() => {
    var stack = stack_of_two()
    Cell.full_from = "pause"
    expect report(edit stack, [none, :magazine_empty]) fails NotSaved { .. }
    expect fired() == "slow, lay, pause"

    Cell.disk = :working
    expect hold(edit stack, [:not_done("paused")]).failed_alerts.is_empty()
    expect fired() == "slow, lay, pause, lay, page"
  })
}

// It takes 2 s, and doesn't look at how its wait ends.
fn save_carelessly(id: Str, record: Str) {
  if tasks.sleep(2s) is :woke { save(id, record) }
}

test "a save that's cut short has failed, even if the saver returns as usual" {
  tiesheet.watch(() => {
    var stack = Stack.new("pallet 7", soap, actions(), save_carelessly)
    tasks.limit_waits(each(0s, 1s), () => {
      expect stack.report_layer(1, "A", lookup) fails NotSaved { reason: "it was cut short" }
      expect stack.save() fails NotSaved { reason: "it was cut short" }
    })

    tasks.cancel_when(
      () => {
        expect stack.report_sheet(1) fails NotSaved { reason: "it was cut short" }
      },
      () => { _ = tasks.sleep(1s) },
    )

    expect state(stack) == (0, 0, false) and saves() == 0
    expect stack.report_layer(1, "A", lookup).layer == 1 and saves() == 1
  })
}

fn save_slowly(id: Str, record: Str) {
  if tasks.sleep(2s) is not :woke { fail NotSaved { reason: "no reply" } }
  save(id, record)
}

test "a saver that's cut short and fails keeps its own reason" {
  tiesheet.watch(() => {
    var stack = Stack.new("r1", soap, actions_without_alerts(), save_slowly)
    tasks.limit_waits(1s, () => {
      expect stack.report_layer(1, "A", lookup) fails NotSaved { reason: "no reply" }
    })

    expect stack.layers == 0
    expect stack.report_layer(1, "A", lookup) == unlocked(1) and stack.unlocked == 1
  })
}

test "a record doesn't grow with the layers, apart from the digits that count them" {
  tiesheet.watch(() => {
    var stack = stack_of_two()

    // A record has the top two layers. Like layers 199 and 200, 3 is on a sheet and 4 isn't.
    for layer in 3..=4 { _ = stack.report_layer(layer, "A", lookup) }
    size = Cell.stored.size
    for layer in 5..=200 { _ = stack.report_layer(layer, "A", lookup) }
    expect Cell.stored.size == size + 2
  })
}

expect "{disk_full}" == "the stack was not saved (disk full)"
