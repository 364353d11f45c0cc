// A cell with a disk, which several files' tests share. It stacks soap with an N of 2,
// so a third layer of A needs a sheet and one of B locks.

import tiesheet {
  Action, Actions, Clearance, ColumnLimit, Doubt, FailedAction, Fault, Held, NotSaved, Product,
  Request, Stack,
}
import ./products { lookup, soap }

// An action succeeds unless the test has given it a fault.
pub port Cell {
  act(name: Str, request: Request) -> Fault?
  store(id: Str, record: Str) -> Bool
}

// An `unsure` disk stores the record, though not safely, and says that it failed.
pub type DiskState = working | full | unsure

// The disk becomes full as the action `full_from` starts.
pub shared type FakeCell {
  pub disk: DiskState = :working,
  pub stored: Text = "",
  // What a power cut would leave.
  pub safe: Text = "",
  pub full_from: Text? = none,
}

pub FakeCell is Cell {
  fn act(edit self, name: Str, _request: Request) -> Fault? {
    if @full_from == name { @disk = :full }
    none
  }

  fn store(edit self, _id: Str, record: Str) -> Bool {
    if @disk is not :full { @stored = record }
    if @disk is :working { @safe = record }
    @disk is :working
  }
}

with Cell = FakeCell {}

pub const disk_full = NotSaved { reason: "disk full" }

pub fn save(id: Str, record: Str) {
  if not Cell.store(id, record) { fail disk_full }
}

pub fn action(name: Str) -> Action {
  Action { name, run: request => if Cell.act(name, request) is some(fault) { fail fault } }
}

pub fn actions() -> Actions {
  Actions {
    before_sheet: [action("slow")],
    lay_sheet: action("lay"),
    when_empty: [action("pause"), action("page")],
  }
}

pub fn actions_without_alerts() -> Actions { Actions { ..actions(), when_empty: [] } }

pub fn fired() -> Text { Cell.act.calls.map(call => call.args.name).join(", ") }

pub fn fired_by_layer() -> Text {
  Cell.act.calls.map(call => "{call.args.name} {call.args.request.layer}").join(", ")
}

pub fn saves() -> Int { Cell.store.calls.size }

// Gives the next actions that run these outcomes, in order.
pub fn script(outcomes: [Fault?]) {
  for outcome in outcomes { Cell.act.answer_next(outcome) }
}

pub fn report_next(edit stack: Stack, name: Str) -> Clearance {
  stack.report_layer(stack.layers + 1, name, lookup)
}

// Clears the next layers, which have these patterns.
pub fn clear(edit stack: Stack, names: Str) {
  for name in names.words() { _ = report_next(edit stack, name) }
}

pub fn unsaved_stack(column_limit: ColumnLimit, given: Actions) -> Stack {
  Stack.new("pallet 7", Product { ..soap, column_limit }, given)
}

// It has no saver, and two actions before the sheet.
pub fn new_stack(column_limit: ColumnLimit) -> Stack {
  unsaved_stack(column_limit, Actions {
    ..actions(),
    before_sheet: [action("slow"), action("clamp")],
  })
}

// A stack whose next "A" layer, the second, needs a sheet.
pub fn stack_at_limit() -> Stack {
  var stack = new_stack(1)
  _ = report_next(edit stack, "A")
  stack
}

pub fn stack_of(names: Str) -> Stack {
  var stack = Stack.new("pallet 7", soap, actions(), save)
  clear(edit stack, names)
  stack
}

// The same, for a stack "r1" that has no alerts.
pub fn r1_of(names: Str) -> Stack {
  var stack = Stack.new("r1", soap, actions_without_alerts(), save)
  clear(edit stack, names)
  stack
}

pub fn stack_of_two() -> Stack { stack_of("A A") }

// Reports layer 3 of A. The actions that run get these outcomes, in order.
pub fn report(edit stack: Stack, outcomes: [Fault?] = []) -> Clearance {
  script(outcomes)
  stack.report_layer(3, "A", lookup)
}

// The same, when the layer has to be held.
pub fn hold(edit stack: Stack, outcomes: [Fault?] = []) -> Held {
  expect stack.layers == 2
  hold_next(edit stack, outcomes)
}

// The same, for whichever layer is next.
pub fn hold_next(edit stack: Stack, outcomes: [Fault?] = []) -> Held {
  script(outcomes)
  _ = report_next(edit stack, "A") catch Held(held) { return held }
  panic("the layer was cleared")
}

// The layers, the count, and whether there's a sheet on top.
pub fn state(stack: Stack) -> (Int, Int, Bool) {
  (stack.layers, stack.unlocked, stack.has_sheet_on_top)
}

pub const no_reply: Fault = :in_doubt("no reply")
pub const on_sheet = Clearance { layer: 3, is_locked: false, is_on_sheet: true }

pub fn locked(layer: Int) -> Clearance { Clearance { layer, is_locked: true, is_on_sheet: false } }

pub fn unlocked(layer: Int) -> Clearance {
  Clearance { layer, is_locked: false, is_on_sheet: false }
}

pub fn failed(name: Str, fault: Fault) -> FailedAction { FailedAction { name, fault } }

pub fn in_doubt(name: Str, fault: Fault, number: Int) -> FailedAction {
  FailedAction { name, fault, doubt: Doubt(number) }
}

// Returns the stack that a controller would have after it lost power.
pub fn restart() -> Stack {
  Cell.disk = :working
  Cell.full_from = none
  (runs, writes) = (fired(), saves())
  stack = Stack.restore("pallet 7", Cell.stored, actions(), save)
  expect fired() == runs and saves() == writes
  stack
}

pub fn restart_r1() -> Stack {
  Cell.disk = :working
  Stack.restore("r1", Cell.stored, actions_without_alerts(), save)
}

// Reports layer 3, and keeps only what was stored by the time that `name` was running.
pub fn lose_power_in(name: Str, take stack: Stack, outcomes: [Fault?] = []) {
  Cell.full_from = name
  expect report(edit stack, outcomes) fails NotSaved { .. }
}

pub const interrupted: Fault = :in_doubt("it was interrupted, and its outcome wasn't saved")
