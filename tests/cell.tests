// A cell with a disk, which several files' tests share. N is 2, and the patterns are README.md's,
// so a third layer of A needs a sheet and one of B locks.

import tiesheet {
  Action, Actions, Carton, Clearance, Doubt, FailedAction, Fault, Held, NotSaved, Pallet, Pattern,
  Product, Stack,
}

// An action succeeds unless the test has given it a fault.
pub port Cell {
  act(name: Str) -> Fault?
  store(id: Str, record: Str) -> Bool
}

// An `unsure` disk stores the record, though not safely, and says that it failed.
pub type DiskState = working | full | unsure

// The disk becomes full as the action `full_from` starts.
pub shared type FakeCell {
  pub disk: DiskState = :working,
  pub stored: Text = "",
  // What a power cut would leave.
  pub safe: Text = "",
  pub full_from: Text? = none,
}

pub FakeCell is Cell {
  fn act(edit self, name: Str) -> Fault? {
    if @full_from == name { @disk = :full }
    none
  }

  fn store(edit self, _id: Str, record: Str) -> Bool {
    if @disk is not :full { @stored = record }
    if @disk is :working { @safe = record }
    @disk is :working
  }
}

with Cell = FakeCell {}

pub const disk_full = NotSaved { reason: "disk full" }

pub fn save(id: Str, record: Str) {
  if not Cell.store(id, record) { fail disk_full }
}

pub fn action(name: Str) -> Action {
  Action { name, run: _ => if Cell.act(name) is some(fault) { fail fault } }
}

pub fn actions() -> Actions {
  Actions {
    before_sheet: [action("slow")],
    lay_sheet: action("lay"),
    when_empty: [action("pause"), action("page")],
  }
}

pub fn actions_without_alerts() -> Actions { Actions { ..actions(), when_empty: [] } }

pub fn fired() -> Text { Cell.act.calls.map(call => call.args.name).join(", ") }

pub fn saves() -> Int { Cell.store.calls.size }

pub fn lookup(_product: Str, name: Str) -> Pattern? {
  cartons: List<Carton> = [
    Carton { x: 0, y: 0, length: 400, width: 800 },
    Carton { x: 400, y: 0, length: 800, width: 400 },
    Carton { x: 400, y: 400, length: 800, width: 400 },
  ]

  match name {
    "A" => Pattern.new(:front_left, cartons)
    "B" => Pattern.new(:front_right, cartons)
    else => none
  }
}

pub const soap = Product {
  name: "soap",
  pallet: Pallet { length: 1200, width: 800 },
  column_limit: 2,
}

// Clears the next layers, which have these patterns.
pub fn clear(edit stack: Stack, names: Str) {
  for name in names.words() { _ = stack.report_layer(stack.layers + 1, name, lookup) }
}

pub fn stack_of(names: Str) -> Stack {
  var stack = Stack.new("pallet 7", soap, actions(), save)
  clear(edit stack, names)
  stack
}

// The same, for a stack "r1" that has no alerts.
pub fn r1_of(names: Str) -> Stack {
  var stack = Stack.new("r1", soap, actions_without_alerts(), save)
  clear(edit stack, names)
  stack
}

pub fn stack_of_two() -> Stack { stack_of("A A") }

// Reports layer 3 of A. The actions that run get these outcomes, in order.
pub fn report(edit stack: Stack, outcomes: [Fault?] = []) -> Clearance {
  for outcome in outcomes { Cell.act.answer_next(outcome) }
  stack.report_layer(3, "A", lookup)
}

// The same, when the layer has to be held.
pub fn hold(edit stack: Stack, outcomes: [Fault?] = []) -> Held {
  _ = report(edit stack, outcomes) catch Held(held) { return held }
  panic("the layer was cleared")
}

// The layers, the count, and whether there's a sheet on top.
pub fn state(stack: Stack) -> (Int, Int, Bool) {
  (stack.layers, stack.unlocked, stack.has_sheet_on_top)
}

pub const no_reply: Fault = :in_doubt("no reply")
pub const on_sheet = Clearance { layer: 3, is_locked: false, is_on_sheet: true }

pub fn locked(layer: Int) -> Clearance { Clearance { layer, is_locked: true, is_on_sheet: false } }

pub fn unlocked(layer: Int) -> Clearance {
  Clearance { layer, is_locked: false, is_on_sheet: false }
}

pub fn in_doubt(name: Str, fault: Fault, number: Int) -> FailedAction {
  FailedAction { name, fault, doubt: Doubt(number) }
}

// Returns the stack that a controller would have after it lost power.
pub fn restart() -> Stack {
  Cell.disk = :working
  Cell.full_from = none
  (runs, writes) = (fired(), saves())
  stack = Stack.restore("pallet 7", Cell.stored, actions(), save)
  expect fired() == runs and saves() == writes
  stack
}

pub fn restart_r1() -> Stack {
  Cell.disk = :working
  Stack.restore("r1", Cell.stored, actions_without_alerts(), save)
}

// Reports layer 3, and keeps only what was stored by the time that `name` was running.
pub fn lose_power_in(name: Str, take stack: Stack, outcomes: [Fault?] = []) {
  Cell.full_from = name
  expect report(edit stack, outcomes) fails NotSaved { .. }
}

pub const interrupted: Fault = :in_doubt("it was interrupted, and its outcome wasn't saved")
