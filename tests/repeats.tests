// Repeats the last report, when the product data may have changed since it was cleared.

import tiesheet { BadReport }
import ./cell { Cell, FakeCell, lookup, restart, stack_of }

with Cell = FakeCell {}

test "a repeat is refused if its pattern has changed" {
  tiesheet.watch(() => {
    _ = stack_of("A A B")
    var stack = restart()
    expect stack.report_layer(3, "B", (product, _) => lookup(product, "A")) fails BadReport(_)
  })
}
