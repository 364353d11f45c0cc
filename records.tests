// Restores records that no stack wrote, though each has the right checksum.

import ./loads { Below }
import ./patterns { Corner, Layer }
import ./samples { across, brick, find_pattern, pallet }
import ./tiesheet { Action, Actions, Doubt, Product, Stack }

fn action(name: Str) -> Action {
  Action { name, run: _ => {} }
}

fn restore(text: Str, id: Str = "pallet 7") -> Stack {
  actions = Actions {
    before_sheet: [action("slow")],
    lay_sheet: action("lay"),
    when_empty: [action("pause"), action("page")],
  }

  Stack.restore(id, text, actions, (_, _) => {})
}

fn is_accepted(record: Record) -> Bool { is_body_accepted(json.encode(record)) }

fn is_body_accepted(body: Str) -> Bool {
  text = "{checksum(body)} {body}"
  tiesheet.watch(() => { _ = restore(text) }) catch e {
    expect e == :damaged

    // Damage is told of first, even if the record is another pallet's.
    expect tiesheet.watch(() => { _ = restore(text, "pallet 8") }) fails :damaged
    return false
  }

  true
}

fn doubt(number: Int) -> Status { :in_doubt(Doubt(number), "no reply") }

fn top(
  is_locked: Bool = false,
  is_on_sheet: Bool = false,
  corner: Corner = :front_left,
  name: Str = "left",
) -> Layer {
  Layer.new(name, brick(corner), is_locked, is_on_sheet)
}

const bricks = Product { name: "bricks", pallet, column_limit: 2 }

fn load(layers: Size, unlocked: Size, top_layer: Layer? = top()) -> Load {
  Load {
    id: "pallet 7",
    product: bricks,
    layers,
    unlocked,
    has_sheet_on_top: false,
    top: top_layer,
  }
}

fn Load.with_sheet(self) -> Load { Load { ..self, has_sheet_on_top: true } }

fn progress(statuses: [Status] = [:waiting, :waiting, :waiting, :waiting]) -> SavedFiring {
  names: List<Text> = ["slow", "lay", "pause", "page"]
  SavedFiring { names, statuses, lay_index: 1, owes_alerts: false, doubts: 0 }
}

// The sheet is in doubt, "pause" has gone out, and "page" hasn't.
fn held() -> SavedFiring {
  SavedFiring { ..progress([:done, doubt(2), :done, :waiting]), owes_alerts: true, doubts: 2 }
}

test "the records that the others are made from are accepted" {
  expect is_accepted(
    each(
      Record { load: load(0, 0, none).with_sheet(), firing: progress() },
      Record { load: load(5, 1), firing: progress() },
      Record { load: load(5, 2), firing: held(), started: 3 },
      Record { load: load(5, 0).with_sheet(), firing: held() },
    )
  )
}

// Records like this are in users' files, so every later version has to read it. It's kept just as
// it was written, when these tests called their product by another name.
const first_format = `9d219876 {"load":{"id":"pallet 7","product":{"name":"soap","pallet":`
  + `{"length":600,"width":400},"column_limit":2,"min_overlap":25},"layers":5,"unlocked":2,`
  + `"has_sheet_on_top":false,"top":{"pattern_name":"left","corner":"front_left","cartons":[`
  + `{"x":0,"y":0,"length":200,"width":400},{"x":200,"y":0,"length":400,"width":200},`
  + `{"x":200,"y":200,"length":400,"width":200}],"is_locked":false,"is_on_sheet":false}},`
  + `"progress":{"names":["slow","lay","pause","page"],"statuses":["done",`
  + `{"in_doubt":[2,"no reply"]},"done","waiting"],"lay_index":1,"owes_alerts":true,"doubts":2},`
  + `"started":3}`

expect decode(first_format) == Record {
  load: Load { ..load(5, 2), product: Product { ..bricks, name: "soap" } },
  firing: held(),
  started: 3,
}

test "a record whose count doesn't fit its layers is refused" {
  impossible = each(
    load(5, 3),
    load(1, 2),
    load(2, 1),
    load(5, 0),
    load(0, 0),
    load(0, 1, none),
    load(5, 0, none),
    load(5, 1).with_sheet(),
    load(5, 1, top(is_locked: true)),
    load(1, 0, top(is_locked: true)),
    load(1, 0, top(is_locked: true)).with_sheet(),
    load(5, 2, top(is_on_sheet: true)),
    load(1 << 56, 1),
  )

  expect not is_accepted(Record { load: impossible, firing: progress() })
}

test "a record whose actions couldn't have got that far is refused" {
  impossible = each(
    progress([]),
    progress([:waiting, :waiting, :waiting, :waiting, :waiting]),
    SavedFiring { ..progress(), lay_index: 4 },
    progress([:done, :done, :waiting, :waiting]),
    SavedFiring { ..held(), owes_alerts: false },
    SavedFiring { ..held(), statuses: [:waiting, doubt(2), :done, :waiting] },
    SavedFiring { ..held(), statuses: [:done, doubt(2), doubt(2), :waiting] },
    SavedFiring { ..held(), statuses: [:done, doubt(0), :done, :waiting] },
    SavedFiring { ..held(), doubts: 1 },
    SavedFiring { ..held(), doubts: 1 << 56 },
  )

  expect not is_accepted(Record { load: load(5, 2), firing: impossible })
  expect not is_accepted(Record { load: load(5, 2), firing: impossible, started: 3 })
}

test "a record of actions that fired when no sheet was due is refused" {
  expect not is_accepted(
    each(
      Record { load: load(5, 1), firing: held() },
      Record { load: load(5, 1), firing: progress(), started: 0 },
      Record { load: load(5, 0).with_sheet(), firing: progress(), started: 0 },
      Record { load: load(5, 0, top(is_locked: true)).with_sheet(), firing: held() },
      Record { load: load(1, 1), firing: SavedFiring { ..progress(), doubts: 1 } },
    )
  )
}

test "a record of an action that started out of turn is refused" {
  expect not is_accepted(Record { load: load(5, 2), firing: held(), started: each(0, 1, 2, 4) })
  expect not is_accepted(Record { load: load(5, 2), firing: progress(), started: each(1, 2) })
}

// The top layer can be taken back, which would leave this count.
fn Load.over(self, unlocked: Size, top_layer: Layer? = top()) -> Load {
  Load { ..self, below: Below { top: top_layer, unlocked } }
}

fn SavedFiring.with_other(self, other: SavedFiring = progress()) -> SavedFiring {
  SavedFiring { ..self, other: other.next(), doubts: max(@doubts, other.doubts) }
}

fn interlock() -> Layer { top(is_locked: true, corner: :front_right) }

// "slow" has succeeded, and "lay" has had no effect.
fn slowed() -> SavedFiring { progress([:done, :waiting, :waiting, :waiting]) }

fn laid() -> SavedFiring { progress([:done, :done, :waiting, :waiting]) }

test "the records that a take-back needs or leaves are accepted" {
  (possible, next, other) = each(
    (load(1, 1).over(0, none), progress(), progress()),
    (load(5, 2).over(1), held(), slowed()),
    (load(5, 0).over(1).with_sheet(), held(), progress()),
    (load(5, 0, interlock()).over(2), progress(), held()),
    (load(5, 1, top(is_on_sheet: true)).over(0), progress(), laid()),
    (load(5, 0, interlock()).over(1), slowed(), progress()),
    (load(1, 1), progress(), SavedFiring { ..slowed(), doubts: 1 }),
  )

  expect is_accepted(Record { load: possible, firing: next.with_other(other) })
}

test "a record whose top layer doesn't fit the one below it is refused" {
  impossible = each(
    load(0, 0, none).over(0, none),
    load(1, 1).over(0),
    load(2, 2).over(1, none),
    load(5, 2).over(2),
    load(5, 0).over(2).with_sheet(),
    load(5, 1).over(0),
    load(5, 1).over(1),
    load(5, 1, top(is_on_sheet: true)).over(1),
    load(5, 0, interlock()).over(3),
    load(5, 0, interlock()).over(1 << 56),
    load(5, 0, top(is_locked: true)).over(1),
    load(5, 2).over(1, top(corner: :front_right)),
  )

  expect not is_accepted(Record { load: impossible, firing: progress().with_other() })
}

test "a record whose actions couldn't have got that far around a take-back is refused" {
  paging = SavedFiring { ..held(), statuses: [:done, :waiting, :done, doubt(2)] }
  (possible, impossible) = each(
    (load(5, 2).over(1), progress()),
    (load(5, 2).over(1), progress().with_other(progress([]))),
    (load(5, 2).over(1), progress().with_other(held())),
    (load(5, 2).over(1), held().with_other(paging)),
    (load(5, 2).over(1), SavedFiring { ..progress().with_other(paging), doubts: 1 }),
    (load(5, 0, interlock()).over(2), progress().with_other(laid())),
    (load(5, 0, interlock()).over(2), slowed().with_other()),
    (load(5, 0, interlock()).over(1), held().with_other()),
    (load(5, 1), slowed()),
    (load(5, 1), progress().with_other(held())),
    (load(5, 1), progress().with_other(laid())),
    (load(5, 2), progress().with_other(slowed())),
    (load(1, 1), slowed().with_other()),
    (load(0, 0, none), SavedFiring { ..progress().with_other(), doubts: 1 }),
  )

  expect not is_accepted(Record { load: possible, firing: impossible })
}

test "a record is refused if either layer has no cartons, or two that overlap" {
  marked = Layer.new("left", samples.pattern(:front_left, [across(7, 0)]), false, false)
  body = json.encode(
    each(
      Record { load: load(5, 1, marked), firing: progress() },
      Record { load: load(5, 2).over(1, marked), firing: progress().with_other() },
    )
  )

  carton = `{"x":7,"y":0,"length":200,"width":400}`
  cartons: Text = each("", carton + `,{"x":100,"y":0,"length":200,"width":400}`)
  expect is_body_accepted(body) and not is_body_accepted(body.replace(carton, cartons))
}

test "a record with a value that its type doesn't allow is refused" {
  body = json.encode(Record { load: load(5, 2), firing: progress() })
  (right, wrong) = each(
    (`"column_limit":2`, `"column_limit":0`),
    (`"min_overlap":25`, `"min_overlap":0`),
    (`"layers":5`, `"layers":-5`),
    (`"layers":5`, `"layers":99999999999999999999`),
    (`"layers":5,`, ""),
    ("front_left", "middle"),
  )

  expect not is_body_accepted(body.replace(right, wrong))
}

test "any text in a record reads back, and the record is one line" (text: Text) {
  record = Record {
    load: Load { ..load(5, 2, top(name: text)), id: "{text}\n\0 " },
    firing: SavedFiring { ..held(), statuses: [:in_doubt(Doubt(1), text), :waiting, :done, :done] },
  }

  expect decode(encode(record)) == record and encode(record).bytes.all(byte => byte >= ' ')
}

test "no record makes a stack panic, as it's restored or afterward" {
  choices: List<Status> = [:waiting, :done, doubt(1)]
  statuses: List<Status> = [each(choices), each(choices), each(choices), :waiting]
  count = Size(each(2, max_count, 1 << 56))
  text = encode(Record {
    load: each(load(count, 2), load(count, 0).with_sheet()),
    firing: SavedFiring { ..progress(statuses), owes_alerts: each(true, false), doubts: count },
    started: each(none, 0, 1, 3, 4),
  })

  tiesheet.watch(() => {
    var stack = restore(text) catch :damaged { return }
    if each(true, false) {
      expect stack.report_layer(count, "left", find_pattern).layer == count
    }

    _ = stack.report_layer(count + 1, "left", find_pattern) catch tiesheet.Held(_) { return }
    expect stack.layers == count + 1 and stack.unlocked == 1
  })
}
