// Runs random builds against a cell that keeps what physically happens, and judges the rules by
// that alone. It sees the package as a user does.

import tiesheet { Action, Actions, Carton, Doubt, Held, Pallet, Pattern, Product, Request, Stack }

type Side = left | right
type Duty = slow | lay | pause | page

// How an action goes. A lost request and a lost reply look the same to the package.
type Luck = works | jams | empty | request_lost | reply_lost

type Step = layer(Side, List<Luck>) | repeat_last | sheet_by_hand | look
type Limit = Int where 1 <= it <= 3

port Cell {
  expect_luck(luck: [Luck])
  act(duty: Duty, layer: Int) -> Luck

  // How often an action has taken effect for a layer.
  effects(duty: Duty, layer: Int) -> Int
}

shared type FakeCell { luck: List<Luck> = [], done: List<(Duty, Int)> = [] }

FakeCell is Cell {
  fn expect_luck(edit self, luck: [Luck]) { @luck = luck.reversed() }

  fn act(edit self, duty: Duty, layer: Int) -> Luck {
    luck = @luck.pop() else :works
    if luck is :works | :reply_lost { @done.push((duty, layer)) }
    luck
  }

  fn effects(self, duty: Duty, layer: Int) -> Int { @done.count(each => each == (duty, layer)) }
}

with Cell = FakeCell {}

fn perform(duty: Duty, request: Request) fails tiesheet.Fault {
  match Cell.act(duty, request.layer) {
    :works => {}
    :jams => fail :not_done("jam")
    :empty => fail :magazine_empty
    :request_lost | :reply_lost => fail :in_doubt("no reply")
  }
}

fn action(duty: Duty) -> Action {
  Action { name: duty.name, run: request => perform(duty, request) }
}

// The two sides' patterns are mirror images, so a layer locks just when the side changes.
fn lookup(_product: Str, name: Str) -> Pattern? {
  Pattern.new(if name == "left" { :front_left } else { :front_right }, [
    Carton { x: 0, y: 0, length: 200, width: 400 },
    Carton { x: 200, y: 0, length: 400, width: 200 },
    Carton { x: 200, y: 200, length: 400, width: 200 },
  ])
}

// The layers that have been placed, and the numbers of those that have a sheet under them.
type Load { sides: List<Side> = [], sheets: Set<Int> = Set() }

// Counts down from the top, to an interlock, a sheet or the pallet.
fn Load.unlocked(self) -> Int {
  var count = 0
  for at in reverse 0..@sides.size {
    if @sheets.has(at + 2) or (at > 0 and @sides[at] != @sides[at - 1]) { break }
    count += 1
  }

  count
}

fn try_layer(edit stack: Stack, layer: Int, side: Side) -> Held? {
  _ = stack.report_layer(layer, side.name, lookup) catch Held(held) { return held }
  none
}

test "whatever fails, no column passes the limit and no action takes effect twice" (
  limit: Limit,
  steps: List<Step>,
) {
  tiesheet.watch(() => {
    product = Product {
      name: "soap",
      pallet: Pallet { length: 600, width: 400 },
      column_limit: limit,
    }

    var stack = Stack.new("pallet 7", product, Actions {
      before_sheet: [action(:slow)],
      lay_sheet: action(:lay),
      when_empty: [action(:pause), action(:page)],
    })

    var load = Load {}
    var doubt: (Duty, Doubt)? = none, closed = List<Doubt>()
    for step in steps {
      next = load.sides.size + 1
      calls = Cell.act.calls.size
      var may_fire = false
      match step {
        :layer(side, luck) => {
          is_due = Load { ..load, sides: load.sides + [side] }.unlocked() > limit
          may_fire = is_due and doubt is none
          Cell.expect_luck(luck)
          if try_layer(edit stack, next, side) is some(held) {
            expect is_due and (doubt is not none or luck.any(each => each is not :works))
            if held.cause.doubt is some(number) {
              doubt = (Duty.from_name(held.cause.name) else panic("no such duty"), number)
            }
          } else {
            if is_due and Cell.effects(:lay, next) > 0 { load.sheets.add(next) }
            load.sides.push(side)
            if doubt.take() is some((_, number)) { closed.push(number) }
          }
        }
        :repeat_last => if load.sides.last() is some(side) {
          expect stack.report_layer(next - 1, side.name, lookup).is_on_sheet
            == load.sheets.has(next - 1)
        }
        :sheet_by_hand => {
          stack.report_sheet(next)
          load.sheets.add(next)
        }
        :look => if doubt.take() is some((duty, number)) {
          took_effect = Cell.effects(duty, next) > 0
          stack.resolve(number, took_effect)
          closed.push(number)
          if duty is :lay and took_effect { load.sheets.add(next) }
        } else {
          expect stack.resolve(Doubt(next), true) fails :doubt_not_open(_)
        }
      }

      // Once a doubt has been answered or its layer cleared, an answer may arrive at any time.
      for late in closed {
        for took_effect in [true, false] {
          expect stack.resolve(late, took_effect) fails :doubt_not_open(_)
        }
      }

      expect load.unlocked() <= limit
      expect stack.unlocked == load.unlocked() and stack.layers == load.sides.size
      expect Duty.all.all(duty => Cell.effects(duty, next) <= 1)
      expect may_fire or Cell.act.calls.size == calls
    }
  })
}
