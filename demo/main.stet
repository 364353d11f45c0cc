// Builds one pallet in a pretend cell, whose magazine runs out and whose robot loses a reply.

import tiesheet { Action, Actions, Carton, Fault, Held, Pallet, Pattern, Product, Request, Stack }

// The cell's equipment. A real provider would talk to the robot's controller.
port Cell {
  lay_sheet(layer: Int) within 30s -> laid | empty
  sees_sheet(layer: Int) -> Bool
  refill()
}

// One carton across the pallet and two along it, numbered from either end.
fn find_pattern(_product: Str, name: Str) -> Pattern? {
  cartons: List<Carton> = [
    Carton { x: 0, y: 0, length: 400, width: 800 },
    Carton { x: 400, y: 0, length: 800, width: 400 },
    Carton { x: 400, y: 400, length: 800, width: 400 },
  ]

  match name {
    "A" => Pattern.new(:front_left, cartons)
    "B" => Pattern.new(:front_right, cartons)
    else => none
  }
}

fn lay_sheet(request: Request) fails Fault {
  match Cell.lay_sheet(request.layer) {
    :laid => Console.print("  robot: laid a sheet")
    :empty => fail :magazine_empty
    // The robot may have laid the sheet even though it didn't say so.
    :timed_out | :canceled | :malformed | :cut_short(_) => fail :in_doubt("no reply")
  }
}

fn actions() -> Actions {
  Actions {
    lay_sheet: Action { name: "lay sheet", run: lay_sheet },
    when_empty: [
      Action { name: "pause", run: _ => Console.print("  line: paused") },
      Action {
        name: "page",
        run: request => Console.print("  pager: {request.stack} needs sheets"),
      },
    ],
  }
}

// Does what an operator would about a held layer.
fn attend(edit stack: Stack, held: Held) {
  Console.print("  {held}")
  if held.cause.doubt is some(doubt) {
    // Only "lay sheet" can hold the layer here. With `before_sheet`, go by `held.cause.name`.
    stack.resolve(doubt, took_effect: Cell.sees_sheet(held.layer))
  } else if held.cause.fault is :magazine_empty {
    Cell.refill()
  } else {
    fail held
  }
}

fn build_pallet() {
  product = Product { name: "soap", pallet: Pallet { length: 1200, width: 800 }, column_limit: 2 }
  var stack = Stack.new("pallet 7", product, actions())
  plan = ["A", "A", "A", "B", "B", "B", "B", "B", "B"]
  while plan.get(stack.layers) is some(name) {
    clearance = stack.report_layer(stack.layers + 1, name, find_pattern) catch Held(held) {
      attend(edit stack, held)
      continue
    }

    state = if clearance.is_locked { "locked" } else { "{stack.unlocked} unlocked" }
    sheet = if clearance.is_on_sheet { ", on a sheet" } else { "" }
    Console.print("layer {clearance.layer}: {name}, {state}{sheet}")
  }
}

fn main() {
  with Cell = PretendCell {} { tiesheet.watch(build_pallet) }
}

// A provider that actions use has to be shared if it changes its own state.
shared type PretendCell { magazine: Size = 1, last_sheet: Int = 0 }

PretendCell is Cell {
  fn lay_sheet(edit self, layer: Int) -> Cell.lay_sheet {
    if @magazine == 0 { return :empty }
    @magazine -= 1
    @last_sheet = layer
    if layer == 9 { :timed_out } else { :laid }
  }

  fn sees_sheet(self, layer: Int) -> Bool { @last_sheet == layer }
  fn refill(edit self) { @magazine = 50 }
}
