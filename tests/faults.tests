// Builds stacks over a link that loses and delays calls.

import tasks
import tiesheet { Action, Actions, Carton, Doubt, Held, Pallet, Pattern, Product, Request, Stack }

port Robot {
  lay_sheet(stack: Str, layer: Int) within 5s -> laid
}

// It doesn't notice a repeated command, so each one that arrives lays another sheet.
shared type FakeRobot { sheets: List<(Text, Int)> = [] }

FakeRobot is Robot {
  fn lay_sheet(edit self, stack: Str, layer: Int) -> Robot.lay_sheet {
    @sheets.push((stack, layer))
    :laid
  }
}

with Robot = FakeRobot {}

fn lay_sheet(request: Request) fails tiesheet.Fault {
  if Robot.lay_sheet(request.stack, request.layer) is not :laid { fail :in_doubt("no reply") }
}

fn lookup(_product: Str, _name: Str) -> Pattern? {
  Pattern.new(:front_left, [Carton { x: 0, y: 0, length: 600, width: 400 }])
}

fn has_sheet(stack: Str, layer: Int) -> Bool { Robot.sheets.has((stack, layer)) }

// Tries for five layers, and blindly retries any that's held.
fn build(edit stack: Stack) {
  for _ in 0..8 {
    if stack.layers == 5 { return }
    clearance = stack.report_layer(stack.layers + 1, "slab", lookup) catch Held(_) { continue }
    expect has_sheet(stack.id, clearance.layer) == (clearance.layer is 3 | 5)
  }
}

// The link is back, and an operator looks at the stack if it's held.
fn finish(edit stack: Stack) {
  next = stack.layers + 1

  // Nothing has been answered yet, so it's still held by its first doubt.
  if next <= 5 {
    stack.resolve(Doubt(1), took_effect: has_sheet(stack.id, next))
  }

  build(edit stack)
  expect stack.layers == 5
}

const tile = Product { name: "tile", pallet: Pallet { length: 600, width: 400 }, column_limit: 2 }

fn robot_actions() -> Actions {
  Actions { lay_sheet: Action { name: "lay", run: lay_sheet } }
}

test "each sheet is laid exactly once and before its layer, on stacks that share their actions" {
  tiesheet.watch(() => {
    actions = robot_actions()
    var a = Stack.new("a", tile, actions), b = Stack.new("b", tile, actions)
    simulate(() => {
      build(edit a)
      build(edit b)
    })

    finish(edit a)
    finish(edit b)
  })

  expect Robot.sheets.sorted() == [("a", 3), ("a", 5), ("b", 3), ("b", 5)]
}

test "cells that work at the same time lay no sheet twice" {
  heights = simulate(() => tasks.map_index(3, cell => tiesheet.watch(() => {
    var stack = Stack.new("cell {cell}", tile, robot_actions())
    build(edit stack)
    stack.layers
  })))

  expect Set.of(Robot.sheets).size == Robot.sheets.size
  for cell, height in heights {
    expect height is 2 | 4 | 5
    expect [3, 5].all(layer => layer > height or has_sheet("cell {cell}", layer))
  }
}
