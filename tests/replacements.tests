// Puts one pallet's stack or record in the place of another's.

import tiesheet { BadRecord, NotSaved, Stack }
import ./helpers/cell {
  Cell, FakeCell, actions, actions_without_alerts, clear, fired, r1_of, restart, save, saves,
  stack_of, state,
}
import ./helpers/products { soap }

with Cell = FakeCell {}

test "a fallen pallet doesn't come back after a restart" {
  tiesheet.watch(() => {
    _ = stack_of("A A A B")
    var stack = Stack.new("pallet 7", soap, actions(), save)
    Cell.disk = :full
    expect stack.save() fails NotSaved { reason: "disk full" }
    Cell.disk = :working
    stack.save()

    stack = restart()
    expect state(stack) == (0, 0, false)
    for (count, runs) in [(1, "slow, lay"), (2, "slow, lay"), (1, "slow, lay, slow, lay")] {
      clear(edit stack, "A")
      expect stack.unlocked == count and fired() == runs
    }
  })
}

test "a stack is saved whenever you ask, unless it has no saver" {
  tiesheet.watch(() => {
    var unsaved = Stack.new("pallet 7", soap, actions())
    clear(edit unsaved, "A")
    unsaved.save()
    expect state(unsaved) == (1, 1, false) and saves() == 0

    var stack = stack_of("A")
    for _ in 0..2 { stack.save() }
    expect saves() == 3 and state(restart()) == (1, 1, false)
  })
}

// The version whose `restore` took no id saved this, after two layers of A.
const r1_record = `1ed7229a {"load":{"id":"r1","product":{"name":"soap",`
  + `"pallet":{"length":1200,"width":800},"column_limit":2,"min_overlap":25},"layers":2,`
  + `"unlocked":2,"has_sheet_on_top":false,"top":{"pattern_name":"A","corner":"front_left",`
  + `"cartons":[{"x":0,"y":0,"length":400,"width":800},{"x":400,"y":0,"length":800,"width":400},`
  + `{"x":400,"y":400,"length":800,"width":400}],"is_locked":false,"is_on_sheet":false},`
  + `"below":{"top":{"pattern_name":"A","corner":"front_left","cartons":[{"x":0,"y":0,`
  + `"length":400,"width":800},{"x":400,"y":0,"length":800,"width":400},{"x":400,"y":400,`
  + `"length":800,"width":400}],"is_locked":false,"is_on_sheet":false},"unlocked":1}},`
  + `"progress":{"names":["slow","lay"],"statuses":["waiting","waiting"],"lay_index":1,`
  + `"owes_alerts":false,"doubts":0,"aside":{"statuses":["waiting","waiting"],`
  + `"owes_alerts":false}}}`

test "a record is written byte for byte as earlier versions wrote it" {
  tiesheet.watch(() => { _ = r1_of("A A") })
  expect Cell.stored == r1_record
}

test "another pallet's record is refused, after damage and before other actions" {
  tiesheet.watch(() => {
    given = actions_without_alerts()
    _ = r1_of("A A")
    record: Text = each(Cell.stored, r1_record)
    for other in ["r2", "", "R1", "r1 "] {
      expect Stack.restore(other, record, given, save) fails :other_pallet("r1")
      expect Stack.restore(other, record, actions(), save) fails :other_pallet("r1")
      expect Stack.restore(other, record.bytes[..record.size - 1], given, save) fails :damaged
    }

    expect fired() == "" and saves() == 2
    expect state(Stack.restore("r1", record, given, save)) == (2, 2, false)
  })
}

expect "{BadRecord.other_pallet("r1")}" == `the record is of another pallet, "r1"`
