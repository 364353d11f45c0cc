// Builds stacks over a link that loses and delays calls.

import tasks
import tiesheet { Doubt, Held, Stack }
import ./helpers/products { slab, tile }
import ./helpers/robot { FakeRobot, Robot, has_sheet, robot_actions }

with Robot = FakeRobot {}

// Tries for five layers, and blindly retries any that's held.
fn build(edit stack: Stack) {
  for _ in 0..8 {
    if stack.layers == 5 { return }
    clearance = stack.report_layer(stack.layers + 1, "slab", slab) catch Held(_) { continue }
    expect has_sheet(stack.id, clearance.layer) == (clearance.layer is 3 | 5)
  }
}

// The link is back, and an operator looks at the stack if it's held.
fn finish(edit stack: Stack) {
  next = stack.layers + 1

  // Nothing has been answered yet, so it's still held by its first doubt.
  if next <= 5 {
    stack.resolve(Doubt(1), took_effect: has_sheet(stack.id, next))
  }

  build(edit stack)
  expect stack.layers == 5
}

test "each sheet is laid exactly once and before its layer, on stacks that share their actions" {
  tiesheet.watch(() => {
    actions = robot_actions()
    var a = Stack.new("a", tile(2), actions), b = Stack.new("b", tile(2), actions)
    simulate(() => {
      build(edit a)
      build(edit b)
    })

    finish(edit a)
    finish(edit b)
  })

  expect Robot.sheets.sorted() == [("a", 3), ("a", 5), ("b", 3), ("b", 5)]
}

test "cells that work at the same time lay no sheet twice" {
  heights = simulate(() => tasks.map_index(3, cell => tiesheet.watch(() => {
    var stack = Stack.new("cell {cell}", tile(2), robot_actions())
    build(edit stack)
    stack.layers
  })))

  expect Set.of(Robot.sheets).size == Robot.sheets.size
  for cell, height in heights {
    expect height is 2 | 4 | 5
    expect [3, 5].all(layer => layer > height or has_sheet("cell {cell}", layer))
  }
}
