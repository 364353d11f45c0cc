import ./samples { brick, find_pattern, pallet }

fn soap(column_limit: ColumnLimit) -> Product { Product { name: "soap", pallet, column_limit } }

// Every action calls this, and succeeds unless the test has given it a fault.
port Line {
  act(name: Str, request: Request) -> Fault?
}

type WorkingLine {}

WorkingLine is Line {
  fn act(self, _name: Str, _request: Request) -> Fault? { none }
}

with Line = WorkingLine {}

fn action(name: Str) -> Action {
  Action { name, run: request => if Line.act(name, request) is some(fault) { fail fault } }
}

fn actions() -> Actions {
  Actions {
    before_sheet: [action("slow"), action("clamp")],
    lay_sheet: action("lay"),
    when_empty: [action("pause"), action("page")],
  }
}

// Gives the next actions that run these outcomes, in order.
fn script(outcomes: [Fault?]) {
  for outcome in outcomes { Line.act.answer_next(outcome) }
}

fn fired() -> Text {
  Line.act.calls.map(call => "{call.args.name} {call.args.request.layer}").join(", ")
}

fn held(layer: Int, name: Str, fault: Fault) -> Held {
  Held { layer, cause: FailedAction { name, fault } }
}

fn doubted(layer: Int, name: Str, number: Int) -> Held {
  Held { layer, cause: FailedAction { name, fault: :in_doubt("timed out"), doubt: Doubt(number) } }
}

fn new_stack(column_limit: ColumnLimit) -> Stack {
  Stack.new("pallet 7", soap(column_limit), actions())
}

// A stack whose next "left" layer, the second, needs a sheet.
fn stack_at_limit() -> Stack {
  var stack = new_stack(1)
  _ = stack.next("left")
  stack
}

fn Stack.next(edit self, name: Str) -> Clearance { @report_layer(@layers + 1, name, find_pattern) }

// Reports a "left" layer, which has to be held.
fn hold(edit stack: Stack) -> Held {
  _ = stack.next("left") catch Held(held_layer) { return held_layer }
  panic("the layer was cleared")
}

test "each unlocked layer adds one, and an interlock starts again from zero" {
  watch(() => {
    var stack = new_stack(3), counts = List<Int>()
    for name in ["left", "left", "left", "right", "right", "left", "right"] {
      clearance = stack.next(name)
      expect clearance
        == Clearance { layer: counts.size + 1, is_locked: stack.unlocked == 0, is_on_sheet: false }
      counts.push(stack.unlocked)
    }

    expect counts == [1, 2, 3, 0, 1, 0, 0] and fired() == ""
  })
}

test "a repeated report gets the same answer, and isn't counted" {
  watch(() => {
    var stack = new_stack(3)
    first = stack.next("left")
    expect stack.report_layer(1, "left", find_pattern) == first
    expect stack.layers == 1 and stack.unlocked == 1
  })
}

test "a layer out of turn is refused, and so is another pattern for a cleared layer" {
  watch(() => {
    var stack = new_stack(3)
    for _ in 0..2 { _ = stack.next("left") }
    layer = each(Int.min_value(), 0, 1, 2, 4, Int.max_value())
    expect stack.report_layer(layer, "right", find_pattern) fails BadReport.wrong_layer(3)
    expect stack.layers == 2 and stack.unlocked == 2
  })
}

test "a late report of a sheet doesn't reset the count" {
  watch(() => {
    var stack = new_stack(3)
    stack.report_sheet(under_layer: 1)
    _ = stack.next("left")
    stack.report_sheet(under_layer: 1)
    expect stack.unlocked == 1
    _ = stack.next("left")
    expect stack.report_sheet(under_layer: each(1, 2, 4)) fails :wrong_layer(3)
    expect stack.unlocked == 2
  })
}

data CatalogDown {}

fn broken_lookup(_product: Str, _name: Str) -> Pattern? { fail CatalogDown {} }

test "a lookup that fails or finds nothing changes nothing" {
  watch(() => {
    var stack = new_stack(3)
    expect stack.next("spiral") fails BadReport.unknown_pattern("spiral")
    expect stack.report_layer(1, "left", broken_lookup) fails CatalogDown {}
    expect stack.layers == 0 and stack.unlocked == 0
  })
}

test "a layer is judged against what was placed, even if the product data has changed since" {
  watch(() => {
    var stack = new_stack(3)
    _ = stack.next("left")
    expect stack.report_layer(2, "left", (_, _) => brick(:front_right)).is_locked
  })
}

test "the product's own minimum overlap is used" {
  watch(() => {
    min_overlap = each(200, 201)
    var stack = Stack.new("pallet 7", Product { ..soap(3), min_overlap }, actions())
    _ = stack.next("left")
    expect stack.next("right").is_locked == (min_overlap == 200)
  })
}

test "the actions fire in order before each layer that would pass the limit" {
  watch(() => {
    var stack = new_stack(2)
    for layer in 1..=5 {
      expect stack.next("left").is_on_sheet == (layer == 3 or layer == 5)
      expect stack.unlocked == [1, 2, 1, 2, 1][layer - 1]
    }

    expect fired() == "slow 3, clamp 3, lay 3, slow 5, clamp 5, lay 5"
    expect Line.act.calls[0].args.request
      == Request { stack: "pallet 7", product: "soap", layer: 3 }
  })
}

test "repeating the report of a layer on a sheet fires nothing more" {
  watch(() => {
    var stack = stack_at_limit()
    clearance = stack.next("left")
    expect stack.report_layer(2, "left", find_pattern) == clearance
    expect fired() == "slow 2, clamp 2, lay 2"
  })
}

test "a retry carries on from the action that had no effect" {
  watch(() => {
    var stack = stack_at_limit()
    script([none, :not_done("no air")])
    expect hold(edit stack) == held(2, "clamp", :not_done("no air"))

    expect stack.layers == 1 and stack.unlocked == 1
    expect stack.report_layer(3, "left", find_pattern) fails BadReport.wrong_layer(2)
    expect stack.next("left").is_on_sheet
    expect fired() == "slow 2, clamp 2, clamp 2, lay 2"
  })
}

test "a sheet that's in doubt is laid again only if it turns out to be missing" {
  watch(() => {
    var stack = stack_at_limit()
    script([none, none, :in_doubt("timed out")])
    for _ in 0..3 { expect hold(edit stack) == doubted(2, "lay", 1) }

    took_effect = each(true, false)
    stack.resolve(Doubt(1), took_effect)
    expect stack.unlocked == if took_effect { 0 } else { 1 }
    expect stack.next("left").is_on_sheet
    expect fired() == "slow 2, clamp 2, lay 2" + if took_effect { "" } else { ", lay 2" }
  })
}

test "confirming an earlier action doesn't stand in for the sheet" {
  watch(() => {
    var stack = stack_at_limit()
    script([:in_doubt("timed out")])
    expect stack.next("left") fails Held { .. }
    stack.resolve(Doubt(1), took_effect: true)
    expect stack.unlocked == 1
    expect stack.next("left").is_on_sheet
    expect fired() == "slow 2, clamp 2, lay 2"
  })
}

test "only a doubt that's open can be resolved" {
  watch(() => {
    var stack = stack_at_limit()
    script([none, none, :not_done("jam"), :in_doubt("timed out")])
    expect stack.next("left") fails Held { .. }
    expect stack.resolve(Doubt(1), each(true, false)) fails :doubt_not_open(Doubt(1))
    expect stack.next("left") fails Held { .. }
    other = Doubt(each(Int.min_value(), 0, 2, 3, Int.max_value()))
    expect stack.resolve(other, true) fails :doubt_not_open(other)
    expect hold(edit stack) == doubted(2, "lay", 1)
  })
}

test "a held layer is cleared by a sheet that's laid by hand, or by a pattern that locks" {
  watch(() => {
    var stack = stack_at_limit()
    script([none, none, each(Fault.not_done("jam"), Fault.in_doubt("timed out"))])
    expect stack.next("left") fails Held { layer: 2, .. }
    is_by_hand = each(true, false)
    if is_by_hand { stack.report_sheet(under_layer: 2) }
    expect stack.next(if is_by_hand { "left" } else { "right" })
      == Clearance { layer: 2, is_locked: not is_by_hand, is_on_sheet: is_by_hand }
    expect stack.resolve(Doubt(1), true) fails :doubt_not_open(_)
    expect stack.unlocked == Int(is_by_hand) and fired() == "slow 2, clamp 2, lay 2"
  })
}

test "an empty magazine pauses and pages once for each layer, however often it's retried" {
  watch(() => {
    var stack = stack_at_limit()
    script([none, none, :magazine_empty, none, none, :magazine_empty])
    for _ in 0..2 { expect hold(edit stack) == held(2, "lay", :magazine_empty) }
    expect stack.next("left").is_on_sheet
    expect fired() == "slow 2, clamp 2, lay 2, pause 2, page 2, lay 2, lay 2"

    script([:magazine_empty])
    expect hold(edit stack) == held(3, "slow", :magazine_empty)
    expect fired().ends_with("lay 2, slow 3, pause 3, page 3")
  })
}

test "an alert that fails is reported, doesn't stop the next, and is retried if it had no effect" {
  watch(() => {
    var stack = stack_at_limit()
    fault = each(Fault.not_done("no link"), Fault.in_doubt("timed out"))
    script([none, none, :magazine_empty, fault, none, :magazine_empty])
    doubt = if fault is :in_doubt(_) { Doubt(1) } else { none }
    pause = FailedAction { name: "pause", fault, doubt }
    expect hold(edit stack).failed_alerts == [pause]

    still_failed = hold(edit stack).failed_alerts
    first_tries = "slow 2, clamp 2, lay 2, pause 2, page 2, lay 2"
    if fault is :in_doubt(_) {
      expect still_failed == [pause] and fired() == first_tries
    } else {
      expect still_failed.is_empty() and fired() == first_tries + ", pause 2"
    }
  })
}

test "a layer on a sheet counts as zero if it locks into the one under the sheet" {
  watch(() => {
    var stack = stack_at_limit()
    stack.report_sheet(under_layer: 2)
    expect stack.next("right") == Clearance { layer: 2, is_locked: true, is_on_sheet: true }
    expect not stack.next("right").is_on_sheet and fired() == ""
  })
}

test "a hold says what failed" {
  failed_alerts = [doubted(4, "pause", 2).cause, held(4, "page", :not_done("no link")).cause].list()
  expect "{Held { ..held(4, "lay", :magazine_empty), failed_alerts }}"
    == `layer 4 is held, as "lay" failed: the sheet magazine is empty, `
      + `and "pause" failed (doubt 2): it may have taken effect (timed out), `
      + `and "page" failed: it had no effect (no link)`
}

expect "{doubted(4, "lay", 7)}"
  == `layer 4 is held, as "lay" failed (doubt 7): it may have taken effect (timed out)`

expect "{BadReport.doubt_not_open(Doubt(7))}" == "doubt 7 isn't open"
