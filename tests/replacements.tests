// Puts one pallet's stack or record in the place of another's.

import tiesheet { Stack }
import ./cell { Cell, FakeCell, actions, restart, save, soap, stack_of, state }

with Cell = FakeCell {}

test "a fallen pallet doesn't come back after a restart" {
  tiesheet.watch(() => {
    _ = stack_of("A A A B")
    _ = Stack.new("pallet 7", soap, actions(), save)
    expect state(restart()) == (0, 0, false)
  })
}
