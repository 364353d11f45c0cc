// Puts one pallet's stack or record in the place of another's.

import tiesheet { NotSaved, Stack }
import ./cell { Cell, FakeCell, actions, clear, fired, restart, save, saves, soap, stack_of, state }

with Cell = FakeCell {}

test "a fallen pallet doesn't come back after a restart" {
  tiesheet.watch(() => {
    _ = stack_of("A A A B")
    var stack = Stack.new("pallet 7", soap, actions(), save)
    Cell.disk = :full
    expect stack.save() fails NotSaved { reason: "disk full" }
    Cell.disk = :working
    stack.save()

    stack = restart()
    expect state(stack) == (0, 0, false)
    for (count, runs) in [(1, "slow, lay"), (2, "slow, lay"), (1, "slow, lay, slow, lay")] {
      clear(edit stack, "A")
      expect stack.unlocked == count and fired() == runs
    }
  })
}

test "a stack is saved whenever you ask, unless it has no saver" {
  tiesheet.watch(() => {
    var unsaved = Stack.new("pallet 7", soap, actions())
    clear(edit unsaved, "A")
    unsaved.save()
    expect state(unsaved) == (1, 1, false) and saves() == 0

    var stack = stack_of("A")
    for _ in 0..2 { stack.save() }
    expect saves() == 3 and state(restart()) == (1, 1, false)
  })
}
