// Restores a stack from its record, as a controller does after a restart.

import sim
import tasks
import tiesheet {
  Action, Actions, BadRecord, BadReport, Clearance, Doubt, FailedAction, Held, NotSaved, Stack,
}
import ./helpers/cell {
  Cell, FakeCell, action, actions, fired, hold, in_doubt, interrupted, lose_power_in, no_reply,
  on_sheet, r1_of, report, restart, restart_r1, save, saves, stack_of, stack_of_two, state,
  unlocked,
}
import ./helpers/products { lookup, soap }

with Cell = FakeCell {}

test "a restored stack repeats its last clearance, and carries on" {
  tiesheet.watch(() => {
    _ = stack_of_two()
    var stack = restart()
    expect stack.id == "pallet 7" and stack.product == soap and state(stack) == (2, 2, false)
    expect stack.report_layer(2, "A", lookup)
      == Clearance { layer: 2, is_locked: false, is_on_sheet: false }
    expect fired() == "" and saves() == 3
    expect report(edit stack) == on_sheet and stack.unlocked == 1

    stack = restart()
    expect report(edit stack) == on_sheet and fired() == "slow, lay"
    expect stack.report_layer(4, "B", lookup).is_locked and stack.unlocked == 0
  })
}

test "a restored stack saves before it repeats a clearance, so a power cut can't lose that" {
  tiesheet.watch(() => {
    var stack = stack_of("A")
    Cell.disk = :unsure
    expect stack.report_layer(2, "A", lookup) fails NotSaved { .. }
    stack = restart()
    expect stack.layers == 2
    before = saves()
    for _ in 0..2 {
      expect stack.report_layer(2, "A", lookup) == unlocked(2) and saves() == before + 1
    }

    Cell.stored = copy Cell.safe
    expect state(restart()) == (2, 2, false)
  })
}

test "no repeat succeeds on a restored stack until it has been saved once" {
  tiesheet.watch(() => {
    _ = stack_of("A A A")
    var stack = restart()
    Cell.disk = each(:full, :unsure)
    expect report(edit stack) fails NotSaved { reason: "disk full" }
    expect stack.report_sheet(3) fails NotSaved { reason: "disk full" }
    expect state(stack) == (3, 1, false)

    Cell.disk = :working
    before = saves()
    stack.report_sheet(3)
    expect saves() == before + 1
    expect report(edit stack) == on_sheet and saves() == before + 1 and fired() == "slow, lay"
  })
}

test "a restored stack's refusals save nothing, and a repeat needn't save once you have" {
  tiesheet.watch(() => {
    _ = r1_of("A A")
    var stack = restart_r1()
    expect stack.report_layer(4, "A", lookup) fails BadReport.wrong_layer(3)
    expect stack.take_back(1) fails tiesheet.BadTakeBack.not_last_layer(2)
    expect stack.resolve(Doubt(1), each(true, false)) fails BadReport.doubt_not_open(_)
    expect stack.report_sheet(under_layer: 2) fails BadReport.wrong_layer(3)
    expect saves() == 2

    stack.save()
    expect saves() == 3
    expect stack.report_layer(2, "A", lookup) == unlocked(2) and saves() == 3
  })
}

test "a restored stack's save before an action is its first, even if the report then fails" {
  tiesheet.watch(() => {
    _ = stack_of_two()
    var stack = restart()
    Cell.full_from = each("slow", "lay")
    expect report(edit stack) fails NotSaved { .. }
    before = saves()
    expect stack.report_layer(2, "A", lookup) == unlocked(2) and saves() == before
  })
}

test "an action that was running when the power failed is in doubt" {
  tiesheet.watch(() => {
    lose_power_in("lay", stack_of_two())
    _ = restart()
    var stack = restart()
    expect hold(edit stack) == Held { layer: 3, cause: in_doubt("lay", interrupted, 1) }
    stack.resolve(Doubt(1), took_effect: true)

    stack = restart()
    expect state(stack) == (2, 0, true)
    expect stack.resolve(Doubt(1), each(true, false)) fails BadReport.doubt_not_open(_)
    expect report(edit stack) == on_sheet
    expect stack.unlocked == 1 and fired() == "slow, lay"
  })
}

test "an answer from before a restart can't settle the doubt that the restart raised" {
  tiesheet.watch(() => {
    var stack = stack_of_two()
    expect hold(edit stack, [none, no_reply]).cause == in_doubt("lay", no_reply, 1)
    stack.resolve(Doubt(1), took_effect: false)
    lose_power_in("lay", stack)

    stack = restart()
    expect stack.resolve(Doubt(1), took_effect: false) fails BadReport.doubt_not_open(_)
    stack.resolve(Doubt(2), took_effect: false)
    expect report(edit stack) == on_sheet and fired() == "slow, lay, lay, lay"
  })
}

test "the alerts are still owed after a restart, and none goes out twice" {
  tiesheet.watch(() => {
    lose_power_in("page", stack_of_two(), [none, :magazine_empty])
    var stack = restart()
    cause = FailedAction { name: "lay", fault: :not_done("paused") }
    expect hold(edit stack, [cause.fault])
      == Held { layer: 3, cause, failed_alerts: [in_doubt("page", interrupted, 1)] }
    expect fired() == "slow, lay, pause, page, lay"
    stack.resolve(Doubt(1), took_effect: false)

    stack = restart()
    expect hold(edit stack, [cause.fault]) == Held { layer: 3, cause }
    expect fired() == "slow, lay, pause, page, lay, lay, page"
  })
}

test "a restored stack judges by the cartons that were placed, whatever the product data says now" {
  tiesheet.watch(() => {
    var stack = stack_of_two()
    stack.report_sheet(under_layer: 3)
    stack = restart()
    expect state(stack) == (2, 0, true)
    expect stack.report_layer(3, "A", (product, _) => lookup(product, "B"))
      == Clearance { layer: 3, is_locked: true, is_on_sheet: true }
    expect stack.unlocked == 0 and fired() == ""
  })
}

test "a hold replaces an answer that was stored but not accepted" {
  tiesheet.watch(() => {
    var stack = stack_of_two()
    first = hold(edit stack, [none, no_reply])
    Cell.disk = :unsure
    expect stack.resolve(Doubt(1), took_effect: false) fails NotSaved { .. }
    Cell.disk = :working
    expect hold(edit stack) == first

    stack = restart()
    expect hold(edit stack) == first and fired() == "slow, lay"
  })
}

test "an action that panics is in doubt once its stack is restored" {
  sim.allow_panics(1)
  tiesheet.watch(() => { _ = stack_of_two() })
  record = copy Cell.stored
  expect tasks.isolated(() => tiesheet.watch(() => {
    lay_sheet = Action { name: "lay", run: _ => panic("a bug in the action") }
    var stack = Stack.restore("pallet 7", record, Actions { ..actions(), lay_sheet }, save)
    stack.report_layer(3, "A", lookup)
  })) fails tasks.StopReport { .. }

  tiesheet.watch(() => {
    var stack = restart()
    expect hold(edit stack).cause == in_doubt("lay", interrupted, 1) and fired() == "slow"
  })
}

test "a record that's cut short, or has any byte changed, is refused as damaged" {
  tiesheet.watch(() => {
    _ = stack_of_two()
    var record = copy Cell.stored.bytes
    given = actions()
    for at in 0..record.size {
      expect Stack.restore("pallet 7", record[..at], given, save) fails :damaged
      for change in 1..=255 {
        record[at] ^= u8(change)
        expect Stack.restore("pallet 7", record, given, save) fails :damaged
        record[at] ^= u8(change)
      }
    }

    expect Stack.restore("pallet 7", record, given, save).layers == 2
    expect fired() == "" and saves() == 2
  })
}

test "a record is refused for actions that differ in name, role or order" {
  tiesheet.watch(() => {
    _ = stack_of_two()
    (before, lay, alerts) = each(
      ("", "lay", "pause page"),
      ("slow", "lay", "page pause"),
      ("slow", "lay", "pause page call"),
      ("slow", "place", "pause page"),
      ("", "slow", "lay pause page"),
      ("slow lay", "pause", "page"),
    )

    other = Actions {
      before_sheet: before.words().map(name => action(name)),
      lay_sheet: action(lay),
      when_empty: alerts.words().map(name => action(name)),
    }

    expect Stack.restore("pallet 7", Cell.stored, other, save) fails :other_actions
    expect fired() == "" and saves() == 2
  })
}

expect "{BadRecord.damaged}" == "the record is damaged"
