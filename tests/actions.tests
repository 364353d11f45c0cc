// Fires a stack's actions, and retries those that fail. These stacks have no saver.

import tiesheet { BadReport, Clearance, Doubt, FailedAction, Fault, Held, Request }
import ./helpers/cell {
  Cell, FakeCell, failed, fired_by_layer, hold_next, in_doubt, new_stack, report_next, script,
  stack_at_limit,
}
import ./helpers/products { lookup }

with Cell = FakeCell {}

fn held(layer: Int, name: Str, fault: Fault) -> Held { Held { layer, cause: failed(name, fault) } }

fn doubted(layer: Int, name: Str, number: Int) -> Held {
  Held { layer, cause: in_doubt(name, :in_doubt("timed out"), number) }
}

test "the actions fire in order before each layer that would pass the limit" {
  tiesheet.watch(() => {
    var stack = new_stack(2)
    for layer in 1..=5 {
      expect report_next(edit stack, "A").is_on_sheet == (layer == 3 or layer == 5)
      expect stack.unlocked == [1, 2, 1, 2, 1][layer - 1]
    }

    expect fired_by_layer() == "slow 3, clamp 3, lay 3, slow 5, clamp 5, lay 5"
    expect Cell.act.calls[0].args.request
      == Request { stack: "pallet 7", product: "soap", layer: 3 }
  })
}

test "repeating the report of a layer on a sheet fires nothing more" {
  tiesheet.watch(() => {
    var stack = stack_at_limit()
    clearance = report_next(edit stack, "A")
    expect stack.report_layer(2, "A", lookup) == clearance
    expect fired_by_layer() == "slow 2, clamp 2, lay 2"
  })
}

test "a retry carries on from the action that had no effect" {
  tiesheet.watch(() => {
    var stack = stack_at_limit()
    script([none, :not_done("no air")])
    expect hold_next(edit stack) == held(2, "clamp", :not_done("no air"))

    expect stack.layers == 1 and stack.unlocked == 1
    expect stack.report_layer(3, "A", lookup) fails BadReport.wrong_layer(2)
    expect report_next(edit stack, "A").is_on_sheet
    expect fired_by_layer() == "slow 2, clamp 2, clamp 2, lay 2"
  })
}

test "a sheet that's in doubt is laid again only if it turns out to be missing" {
  tiesheet.watch(() => {
    var stack = stack_at_limit()
    script([none, none, :in_doubt("timed out")])
    for _ in 0..3 { expect hold_next(edit stack) == doubted(2, "lay", 1) }

    took_effect = each(true, false)
    stack.resolve(Doubt(1), took_effect)
    expect stack.unlocked == if took_effect { 0 } else { 1 }
    expect report_next(edit stack, "A").is_on_sheet
    expect fired_by_layer() == "slow 2, clamp 2, lay 2" + if took_effect { "" } else { ", lay 2" }
  })
}

test "confirming an earlier action doesn't stand in for the sheet" {
  tiesheet.watch(() => {
    var stack = stack_at_limit()
    script([:in_doubt("timed out")])
    expect report_next(edit stack, "A") fails Held { .. }
    stack.resolve(Doubt(1), took_effect: true)
    expect stack.unlocked == 1
    expect report_next(edit stack, "A").is_on_sheet
    expect fired_by_layer() == "slow 2, clamp 2, lay 2"
  })
}

test "only a doubt that's open can be resolved" {
  tiesheet.watch(() => {
    var stack = stack_at_limit()
    script([none, none, :not_done("jam"), :in_doubt("timed out")])
    expect report_next(edit stack, "A") fails Held { .. }
    expect stack.resolve(Doubt(1), each(true, false)) fails :doubt_not_open(Doubt(1))
    expect report_next(edit stack, "A") fails Held { .. }
    other = Doubt(each(Int.min_value(), 0, 2, 3, Int.max_value()))
    expect stack.resolve(other, true) fails :doubt_not_open(other)
    expect hold_next(edit stack) == doubted(2, "lay", 1)
  })
}

test "a held layer is cleared by a sheet that's laid by hand, or by a pattern that locks" {
  tiesheet.watch(() => {
    var stack = stack_at_limit()
    script([none, none, each(Fault.not_done("jam"), Fault.in_doubt("timed out"))])
    expect report_next(edit stack, "A") fails Held { layer: 2, .. }
    is_by_hand = each(true, false)
    if is_by_hand { stack.report_sheet(under_layer: 2) }
    expect report_next(edit stack, if is_by_hand { "A" } else { "B" })
      == Clearance { layer: 2, is_locked: not is_by_hand, is_on_sheet: is_by_hand }
    expect stack.resolve(Doubt(1), true) fails :doubt_not_open(_)
    expect stack.unlocked == Int(is_by_hand) and fired_by_layer() == "slow 2, clamp 2, lay 2"
  })
}

test "an empty magazine pauses and pages once for each layer, however often it's retried" {
  tiesheet.watch(() => {
    var stack = stack_at_limit()
    script([none, none, :magazine_empty, none, none, :magazine_empty])
    for _ in 0..2 {
      expect hold_next(edit stack) == held(2, "lay", :magazine_empty)
    }

    expect report_next(edit stack, "A").is_on_sheet
    expect fired_by_layer() == "slow 2, clamp 2, lay 2, pause 2, page 2, lay 2, lay 2"

    script([:magazine_empty])
    expect hold_next(edit stack) == held(3, "slow", :magazine_empty)
    expect fired_by_layer().ends_with("lay 2, slow 3, pause 3, page 3")
  })
}

test "an alert that fails is reported, doesn't stop the next, and is retried if it had no effect" {
  tiesheet.watch(() => {
    var stack = stack_at_limit()
    fault = each(Fault.not_done("no link"), Fault.in_doubt("timed out"))
    script([none, none, :magazine_empty, fault, none, :magazine_empty])
    doubt = if fault is :in_doubt(_) { Doubt(1) } else { none }
    pause = FailedAction { name: "pause", fault, doubt }
    expect hold_next(edit stack).failed_alerts == [pause]

    still_failed = hold_next(edit stack).failed_alerts
    first_tries = "slow 2, clamp 2, lay 2, pause 2, page 2, lay 2"
    if fault is :in_doubt(_) {
      expect still_failed == [pause] and fired_by_layer() == first_tries
    } else {
      expect still_failed.is_empty() and fired_by_layer() == first_tries + ", pause 2"
    }
  })
}

test "a hold says what failed" {
  failed_alerts = [doubted(4, "pause", 2).cause, held(4, "page", :not_done("no link")).cause].list()
  expect "{Held { ..held(4, "lay", :magazine_empty), failed_alerts }}"
    == `layer 4 is held, as "lay" failed: the sheet magazine is empty, `
      + `and "pause" failed (doubt 2): it may have taken effect (timed out), `
      + `and "page" failed: it had no effect (no link)`
}

expect "{doubted(4, "lay", 7)}"
  == `layer 4 is held, as "lay" failed (doubt 7): it may have taken effect (timed out)`

expect "{BadReport.doubt_not_open(Doubt(7))}" == "doubt 7 isn't open"
