// Runs random builds against a cell that keeps what physically happens, and judges the rules by
// that alone. It sees the package as a user does.

import tiesheet { Action, Actions, Doubt, FailedAction, Held, Product, Request, Stack }
import ./helpers/choices { Duty, Limit, Side }
import ./helpers/products { lookup, soap }

const alerts: List<Duty> = [:pause, :page]

// How an action goes. A lost request and a lost reply look the same to the package.
type Luck = works | jams | empty | request_lost | reply_lost

// `look` picks one of the open doubts, and answers it truthfully.
type Step = layer(Side, List<Luck>) | repeat_last | sheet_by_hand | look(u8) | take_back

port Cell {
  expect_luck(luck: [Luck])
  act(duty: Duty, layer: Int) -> Luck

  // How often an action has taken effect for a layer.
  effects(duty: Duty, layer: Int) -> Int

  // The actions that have been tried since this was last asked, and how each went.
  take_tries() -> List<(Duty, Luck)>
}

shared type FakeCell {
  luck: List<Luck> = [],
  done: List<(Duty, Int)> = [],
  tries: List<(Duty, Luck)> = [],
}

FakeCell is Cell {
  fn expect_luck(edit self, luck: [Luck]) { @luck = luck.reversed() }

  fn act(edit self, duty: Duty, layer: Int) -> Luck {
    luck = @luck.pop() else :works
    if luck is :works | :reply_lost { @done.push((duty, layer)) }
    @tries.push((duty, luck))
    luck
  }

  fn take_tries(edit self) -> List<(Duty, Luck)> { replace(edit @tries, []) }

  fn effects(self, duty: Duty, layer: Int) -> Int { @done.count(each => each == (duty, layer)) }
}

with Cell = FakeCell {}

fn perform(duty: Duty, request: Request) fails tiesheet.Fault {
  match Cell.act(duty, request.layer) {
    :works => {}
    :jams => fail :not_done("jam")
    :empty => fail :magazine_empty
    :request_lost | :reply_lost => fail :in_doubt("no reply")
  }
}

fn action(duty: Duty) -> Action {
  Action { name: duty.name, run: request => perform(duty, request) }
}

// The layers that have been placed, and the numbers of those that have a sheet under them.
type Load { sides: List<Side> = [], sheets: Set<Int> = Set() }

// Counts down from the top, to an interlock, a sheet or the pallet.
fn Load.unlocked(self) -> Int {
  var count = 0
  for at in reverse 0..@sides.size {
    if @sheets.has(at + 2) or (at > 0 and @sides[at] != @sides[at - 1]) { break }
    count += 1
  }

  count
}

// What someone who watched the cell would know about the actions for the next layer.
type Logbook {
  layer: Int = 1,
  was_empty: Bool = false,
  open: Map<Duty, Doubt> = Map(),
  doubts: Int = 0,
}

fn Logbook.record(edit self, tries: [(Duty, Luck)]) {
  for (duty, luck) in tries {
    if luck is :empty { @was_empty = true }
    if luck is :request_lost | :reply_lost {
      @doubts += 1
      @open[duty] = Doubt(@doubts)
    }
  }
}

// Nothing that's known about a layer is ever thrown away.
fn Logbook.turn_to(edit self, layer: Int, edit logs: Map<Int, Logbook>) {
  logs[@layer] = self
  self = Logbook { ..logs.get_or_insert(layer, Logbook { layer }), doubts: @doubts }
}

// Those of `duties` that aren't known to have succeeded, each with its doubt if it has one.
fn Logbook.unfinished(self, duties: [Duty]) -> List<(Duty, Doubt?)> {
  duties
    .filter(duty => @open.has(duty) or Cell.effects(duty, @layer) == 0)
    .map(duty => (duty, @open.get(duty)))
}

fn named(failure: FailedAction) -> (Duty, Doubt?) {
  expect (failure.fault is :in_doubt(_)) == (failure.doubt is not none)
  (Duty.from_name(failure.name) else panic("no such action"), failure.doubt)
}

fn try_layer(edit stack: Stack, layer: Int, side: Side) -> Held? {
  _ = stack.report_layer(layer, side.pattern, lookup) catch Held(held) { return held }
  none
}

fn build(limit: Limit, steps: [Step]) {
  tiesheet.watch(() => {
    product = Product { ..soap, column_limit: limit }
    var stack = Stack.new("pallet 7", product, Actions {
      before_sheet: [action(:slow)],
      lay_sheet: action(:lay),
      when_empty: [action(:pause), action(:page)],
    })

    var load = Load {}, log = Logbook {}, logs = Map<Int, Logbook>(), can_take_back = false
    for step in steps {
      next = load.sides.size + 1
      match step {
        :layer(side, luck) => {
          is_due = Load { ..load, sides: load.sides + [side] }.unlocked() > limit
          is_blocked = log.open.has(:slow) or log.open.has(:lay)
          owed = alerts.filter(duty => not log.open.has(duty) and Cell.effects(duty, next) == 0)
          Cell.expect_luck(luck)
          hold = try_layer(edit stack, next, side)
          tries = Cell.take_tries()
          log.record(tries)

          // The sheet's actions come first, and then the alerts.
          tried = tries.map(((duty, _)) => duty)
          for_sheet = tried.filter(duty => not alerts.has(duty))
          expect for_sheet.is_empty() or (is_due and not is_blocked)
          if hold is some(held) {
            expect is_due and (is_blocked or luck.any(each => each is not :works))
            expect log.unfinished([:slow, :lay]).first() == named(held.cause)
            if log.was_empty {
              expect tried == for_sheet + owed
              expect held.failed_alerts.map(named) == log.unfinished(alerts)
            } else {
              expect tried == for_sheet and held.failed_alerts.is_empty()
            }
          } else {
            expect tried == for_sheet
            if is_due and Cell.effects(:lay, next) > 0 { load.sheets.add(next) }
            load.sides.push(side)
            log.turn_to(next + 1, edit logs)
            can_take_back = true
          }
        }
        :repeat_last => if load.sides.last() is some(side) {
          other = if side is :left { Side.right } else { Side.left }
          expect stack.report_layer(
            next - 1,
            side.pattern,
            (name, _) => lookup(name, other.pattern),
          ) fails tiesheet.BadReport.pattern_changed(_)
          expect stack.report_layer(next - 1, side.pattern, lookup).is_on_sheet
            == load.sheets.has(next - 1)
        }
        :sheet_by_hand => {
          stack.report_sheet(next)
          load.sheets.add(next)
        }
        :look(pick) => if not log.open.is_empty() {
          duty = log.open.keys()[pick % log.open.size]
          took_effect = Cell.effects(duty, next) > 0
          stack.resolve(log.open[duty], took_effect)
          _ = log.open.swap_remove(duty)
          if duty is :lay and took_effect { load.sheets.add(next) }
        }
        :take_back => if can_take_back and not load.sheets.has(next) and not log.open.has(:lay) {
          stack.take_back(next - 1)
          _ = load.sides.pop()
          log.turn_to(next - 1, edit logs)
          can_take_back = false
        } else {
          expect stack.take_back(next - 1) fails tiesheet.BadTakeBack(_)
        }
      }

      // An answer may arrive at any time, for a doubt that has been closed or was never raised.
      for number in 0..=log.doubts + 1 {
        if log.open.values().has(Doubt(number)) { continue }
        for took_effect in [true, false] {
          expect stack.resolve(Doubt(number), took_effect) fails :doubt_not_open(_)
        }
      }

      expect load.unlocked() <= limit
      expect stack.unlocked == load.unlocked() and stack.layers == load.sides.size
      expect Duty.all.all(duty => Cell.effects(duty, next) <= 1)
      expect Cell.take_tries().is_empty()
    }
  })
}

test "whatever fails, no column passes the limit, no action takes effect twice and no alert is lost" (
  limit: Limit,
  steps: List<Step>,
) {
  build(limit, steps)
}

// Random steps seldom take a layer back around a hold, and then return to it.
test "a hold's actions and alerts are remembered through any three steps" {
  luck: List<Luck> =
    each([:reply_lost], [:works, :reply_lost], [:works, :empty, :reply_lost, :jams])
  left = Step.layer(:left, [])
  choices: List<Step> = [left, :layer(:right, []), :sheet_by_hand, :look(0), :take_back]
  between: List<Step> = [each(choices), each(choices), each(choices)]
  build(2, [left, left, :layer(:left, luck)].list() + between + [left, :look(0), left, left])
}
