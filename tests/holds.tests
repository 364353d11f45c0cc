// Takes a held layer through retries and answers, step by step. N is 2, and every layer stands in a
// column, so the third needs a sheet.

import tasks
import tiesheet { Actions, BadReport, Doubt, FailedAction, Fault, Held, Stack }
import ./helpers/cell {
  Cell, FakeCell, action, actions, clear, failed, fired, hold, hold_next, in_doubt, no_reply,
  on_sheet, report, report_next, save, unsaved_stack,
}
import ./helpers/products { lookup, soap }

with Cell = FakeCell {}

fn unsaved_stack_of_two(before_sheet: [Str] = []) -> Stack {
  var stack =
    unsaved_stack(2, Actions { ..actions(), before_sheet: before_sheet.map(name => action(name)) })
  clear(edit stack, "A A")
  stack
}

test "a resent \"no effect\" doesn't lay a second sheet" {
  tiesheet.watch(() => {
    var stack = unsaved_stack_of_two()
    expect hold(edit stack, [no_reply]).cause == in_doubt("lay", no_reply, 1)
    stack.resolve(Doubt(1), took_effect: false)
    expect hold(edit stack, [no_reply]).cause == in_doubt("lay", no_reply, 2)
    expect stack.resolve(Doubt(1), took_effect: false) fails :doubt_not_open(Doubt(1))
    expect hold(edit stack) == Held { layer: 3, cause: in_doubt("lay", no_reply, 2) }

    stack.resolve(Doubt(2), took_effect: true)
    expect report(edit stack) == on_sheet
    expect stack.unlocked == 1 and fired() == "lay, lay"
  })
}

test "a resent \"took effect\" doesn't stand in for the sheet" {
  tiesheet.watch(() => {
    var stack = unsaved_stack_of_two(before_sheet: ["slow"])
    expect hold(edit stack, [no_reply]).cause == in_doubt("slow", no_reply, 1)
    stack.resolve(Doubt(1), took_effect: true)
    expect hold(edit stack, [no_reply]).cause == in_doubt("lay", no_reply, 2)
    expect stack.resolve(Doubt(1), took_effect: true) fails :doubt_not_open(Doubt(1))
    expect stack.unlocked == 2 and not stack.has_sheet_on_top

    stack.resolve(Doubt(2), took_effect: false)
    expect report(edit stack) == on_sheet
    expect fired() == "slow, lay, lay"
  })
}

const no_link: Fault = :not_done("no link")
const paused: Fault = :not_done("paused")

fn held(cause: FailedAction, failed_alerts: [FailedAction] = []) -> Held {
  Held { layer: 3, cause, failed_alerts }
}

test "a page that had no effect is tried at each hold, until it goes out" {
  tiesheet.watch(() => {
    var stack = unsaved_stack_of_two()
    page = failed("page", no_link)
    expect hold(edit stack, [:magazine_empty, none, no_link])
      == held(failed("lay", :magazine_empty), [page])
    expect hold(edit stack, [paused, no_link]) == held(failed("lay", paused), [page])
    for _ in 0..2 {
      expect hold(edit stack, [paused]) == held(failed("lay", paused))
    }

    expect fired() == "lay, pause, page, lay, page, lay, page, lay"
  })
}

test "a page that turns out to have had no effect goes out while a doubt holds the layer" {
  tiesheet.watch(() => {
    var stack = unsaved_stack_of_two()
    page = in_doubt("page", no_reply, 1)
    expect hold(edit stack, [:magazine_empty, none, no_reply]).failed_alerts == [page]
    expect hold(edit stack, [no_reply]) == held(in_doubt("lay", no_reply, 2), [page])
    expect fired() == "lay, pause, page, lay"

    stack.resolve(Doubt(1), took_effect: false)
    expect stack.unlocked == 2
    expect hold(edit stack) == held(in_doubt("lay", no_reply, 2))
    stack.resolve(Doubt(2), took_effect: true)
    expect report(edit stack) == on_sheet
    expect fired() == "lay, pause, page, lay, page"
  })
}

test "confirming one alert settles neither the other nor the sheet" {
  tiesheet.watch(() => {
    var stack = unsaved_stack_of_two()
    empty = failed("lay", :magazine_empty)
    expect hold(edit stack, [:magazine_empty, no_reply, no_reply])
      == held(empty, [in_doubt("pause", no_reply, 1), in_doubt("page", no_reply, 2)])

    stack.resolve(Doubt(2), took_effect: true)
    expect stack.unlocked == 2 and not stack.has_sheet_on_top
    expect hold(edit stack, [:magazine_empty]) == held(empty, [in_doubt("pause", no_reply, 1)])
    expect fired() == "lay, pause, page, lay"
  })
}

test "clearing a layer closes its doubts and drops its alerts, and the numbers carry on" {
  tiesheet.watch(() => {
    var stack = unsaved_stack_of_two()
    expect hold(edit stack, [:magazine_empty, no_link, no_reply]).failed_alerts
      == [failed("pause", no_link), in_doubt("page", no_reply, 1)]
    expect report(edit stack) == on_sheet
    expect stack.resolve(Doubt(1), took_effect: each(true, false)) fails :doubt_not_open(_)
    expect report_next(edit stack, "A").layer == 4 and stack.unlocked == 2

    expect hold_next(edit stack, [no_reply])
      == Held { layer: 5, cause: in_doubt("lay", no_reply, 2) }
    expect fired() == "lay, pause, page, lay, lay"
    for other in [Doubt(0), Doubt(1), Doubt(3)] {
      expect stack.resolve(other, took_effect: true) fails :doubt_not_open(other)
    }

    stack.resolve(Doubt(2), took_effect: true)
  })
}

test "an action that's listed in two roles runs once in each" {
  tiesheet.watch(() => {
    pause = action("pause")
    given = Actions { before_sheet: [pause], lay_sheet: action("lay"), when_empty: [pause] }
    var stack = Stack.new("r1", soap, given, save)
    clear(edit stack, "A A")
    expect hold(edit stack, [none, :magazine_empty]) == held(failed("lay", :magazine_empty))
    expect fired() == "pause, lay, pause"
    expect report(edit stack) == on_sheet and fired() == "pause, lay, pause, lay"
  })
}

test "a report that's refused, repeated or canceled runs no alert, which is still owed" {
  tiesheet.watch(() => {
    var stack = unsaved_stack_of_two()
    _ = hold(edit stack, [:magazine_empty, none, no_link])
    expect stack.report_layer(4, "A", lookup) fails BadReport.wrong_layer(3)
    expect stack.report_layer(3, "Z", (_, _) => none) fails BadReport.unknown_pattern("Z")
    expect stack.report_layer(2, "A", lookup).layer == 2
    canceled = Fault.not_done("the report was canceled")
    expect tasks.limit_waits(0s, () => hold(edit stack))
      == held(failed("lay", canceled), [failed("page", canceled)])
    expect fired() == "lay, pause, page"

    expect hold(edit stack, [paused]) == held(failed("lay", paused))
    expect fired() == "lay, pause, page, lay, page"
  })
}
