// Cancels an action or the lookup part way through, or has an action panic, and then reports the
// same layer again.

import sim
import tasks
import tiesheet {
  Action, Actions, BadReport, Carton, Clearance, Doubt, FailedAction, Fault, Held, Pattern, Request,
  Stack,
}
import ./helpers/products { slab, tile }

port Line {
  command(name: Str, layer: Int) within 30s -> done
  sense() within 30s -> seen
}

shared type FakeLine { effects: List<Text> = [] }

FakeLine is Line {
  fn command(edit self, name: Str, layer: Int) -> Line.command {
    @effects.push("{name} {layer}")
    :done
  }

  fn sense(self) -> Line.sense { :seen }
}

with Line = FakeLine {}

// The command takes effect at once, and its confirmation takes 2 s.
fn perform(name: Str, request: Request) fails Fault {
  if Line.command(name, request.layer) is not :done { fail :in_doubt("no reply") }
  if tasks.sleep(2s) is not :woke { fail :in_doubt("no reply") }
}

fn action(name: Str) -> Action { Action { name, run: request => perform(name, request) } }

fn try_layer(edit stack: Stack, layer: Int) -> Held? {
  _ = stack.report_layer(layer, "slab", slab) catch Held(held) { return held }
  none
}

fn actions() -> Actions {
  Actions { before_sheet: [action("slow")], lay_sheet: action("lay") }
}

// A stack whose next layer, the second, needs a sheet.
fn stack_at_limit(take actions: Actions) -> Stack {
  var stack = Stack.new("pallet 7", tile(1), actions)
  _ = stack.report_layer(1, "slab", slab)
  stack
}

type Interruption = deadline | cancel

fn interrupted<R: Owned, E>(how: Interruption, delay: Duration, work: fn() -> R fails E) -> R
    fails E {
  match how {
    :deadline => tasks.limit_waits(delay, work)
    :cancel => tasks.cancel_when(work, () => { _ = tasks.sleep(delay) })
  }
}

// Reports the second layer, and interrupts that report after `delay`.
fn interrupt(edit stack: Stack, how: Interruption, delay: Duration) -> Held? {
  interrupted(how, delay, () => try_layer(edit stack, 2))
}

fn held(name: Str, fault: Fault) -> Held { Held { layer: 2, cause: FailedAction { name, fault } } }

fn doubted(name: Str, reason: Str) -> Held {
  Held { layer: 2, cause: FailedAction { name, fault: :in_doubt(reason), doubt: Doubt(1) } }
}

const not_started: Fault = :not_done("the report was canceled")

test "an action that's canceled part way holds the layer, and isn't run again" {
  tiesheet.watch(() => {
    var stack = stack_at_limit(actions())
    (delay, name, count) = each((1s, "slow", 1), (3s, "lay", 2))
    expect interrupt(edit stack, each(Interruption.all), delay) == doubted(name, "no reply")
    expect try_layer(edit stack, 2) == doubted(name, "no reply")
    expect stack.layers == 1 and stack.unlocked == 1 and Line.effects.size == count

    stack.resolve(Doubt(1), took_effect: true)
    expect stack.report_layer(2, "slab", slab).is_on_sheet
    expect Line.effects == ["slow 2", "lay 2"]
  })
}

// It waits for the robot to be ready, and doesn't look at how its waits end.
fn lay_carelessly(request: Request) {
  _ = tasks.sleep(2s)
  _ = Line.command("lay", request.layer)
}

test "an action that's canceled and returns as usual isn't taken to have laid the sheet" {
  tiesheet.watch(() => {
    var stack = stack_at_limit(Actions { lay_sheet: Action { name: "lay", run: lay_carelessly } })
    in_doubt = doubted("lay", "it was cut short")
    expect interrupt(edit stack, each(Interruption.all), 1s) == in_doubt
    expect try_layer(edit stack, 2) == in_doubt and Line.effects.is_empty()

    stack.resolve(Doubt(1), took_effect: false)
    expect stack.report_layer(2, "slab", slab).is_on_sheet
    expect Line.effects == ["lay 2"]
  })
}

// It gives the robot 2 s, and then asks a sensor. Any answer but yes is taken for no.
fn lay_and_check(request: Request, fault: Fault) fails Fault {
  _ = Line.command("lay", request.layer)
  _ = tasks.sleep(2s)
  if Line.sense() is not :seen { fail fault }
}

test "an action that's canceled and says that it had no effect isn't run again" {
  fault = each(Fault.not_done("no sheet seen"), Fault.magazine_empty)
  tiesheet.watch(() => {
    lay_sheet = Action { name: "lay", run: request => lay_and_check(request, fault) }
    var stack = stack_at_limit(Actions { lay_sheet, when_empty: [action("page")] })
    first = interrupt(edit stack, each(Interruption.all), 1s)
    second = try_layer(edit stack, 2)
    expect Line.effects == ["lay 2"]
    expect first == doubted("lay", "it was cut short") and second == first
  })
}

test "an action that finishes in spite of a cancel counts, and the next waits for the retry" {
  tiesheet.watch(() => {
    slow = Action { name: "slow", run: request => as_cleanup(() => perform("slow", request)) }
    var stack = stack_at_limit(Actions { before_sheet: [slow], lay_sheet: action("lay") })
    expect interrupt(edit stack, each(Interruption.all), 1s) == held("lay", not_started)
    expect stack.report_layer(2, "slab", slab).is_on_sheet
    expect Line.effects == ["slow 2", "lay 2"]
  })
}

// The robot takes longer to get ready than the 5 s that a cleanup may wait after a cancel.
fn lay_in_slow_cleanup(request: Request) {
  as_cleanup(() => {
    _ = tasks.sleep(8s)
    _ = Line.command("lay", request.layer)
  })
}

test "an action whose cleanup runs out of time isn't taken to have laid the sheet" {
  tiesheet.watch(() => {
    lay_sheet = Action { name: "lay", run: lay_in_slow_cleanup }
    var stack = stack_at_limit(Actions { lay_sheet })
    in_doubt = doubted("lay", "it was cut short")
    expect interrupt(edit stack, each(Interruption.all), 1s) == in_doubt
    expect Line.effects.is_empty()

    stack.resolve(Doubt(1), took_effect: false)
    expect stack.report_layer(2, "slab", slab).is_on_sheet
    expect Line.effects == ["lay 2"]
  })
}

test "a cancel during one alert doesn't lose the next" {
  tiesheet.watch(() => {
    var stack = stack_at_limit(Actions {
      lay_sheet: Action { name: "lay", run: _ => fail :magazine_empty },
      when_empty: [action("pause"), action("page")],
    })

    pause = FailedAction { name: "pause", fault: :in_doubt("no reply"), doubt: Doubt(1) }
    page = FailedAction { name: "page", fault: not_started }
    empty = held("lay", :magazine_empty)
    expect interrupt(edit stack, each(Interruption.all), 1s)
      == Held { ..empty, failed_alerts: [pause, page] }
    expect try_layer(edit stack, 2) == Held { ..empty, failed_alerts: [pause] }
    expect Line.effects == ["pause 2", "page 2"]
  })
}

test "a task that's already canceled starts no action, but clears a layer that needs none" {
  tiesheet.watch(() => {
    var stack = Stack.new("pallet 7", tile(1), actions())
    tasks.limit_waits(0s, () => {
      expect try_layer(edit stack, 1) is none
      expect try_layer(edit stack, 2) == held("slow", not_started)
    })

    expect stack.report_layer(2, "slab", slab).is_on_sheet
    expect Line.effects == ["slow 2", "lay 2"]
  })
}

type Tenths = Int where 0 <= it <= 50

test "whenever reports are interrupted, each action takes effect once and before the layer" (
  interruptions: List<(Interruption, Tenths)>,
) {
  tiesheet.watch(() => {
    lay_sheet = Action { name: "lay", run: lay_carelessly }
    var stack = stack_at_limit(Actions { before_sheet: [action("slow")], lay_sheet })
    for (how, tenths) in interruptions {
      hold = interrupt(edit stack, how, 100ms * tenths) else break
      if hold.cause.doubt is some(doubt) {
        stack.resolve(doubt, took_effect: Line.effects.has("{hold.cause.name} 2"))
      }
    }

    expect stack.report_layer(2, "slab", slab).is_on_sheet
    expect Line.effects == ["slow 2", "lay 2"]
  })
}

// These run well past the 5 s that a cleanup may wait after a cancel.
type Seconds = Int where 0 <= it <= 12

// What an engineer might put around their code to keep it going.
type Shelter = bare | in_cleanup | in_isolated_cleanup | in_uncanceled

fn sheltered<R: Copy + Owned, E: Copy>(shelter: Shelter, work: concurrent fn() -> R fails E) -> R
    fails E {
  match shelter {
    :bare => work()
    :in_cleanup => as_cleanup(work)
    :in_isolated_cleanup => tasks.isolated(() => as_cleanup(work)) catch tasks.StopReport(stop) {
      panic("{stop}")
    }
    :in_uncanceled => tasks.uncanceled(60s, work)
  }
}

// How an action is written. It's right if nothing interrupts it, and otherwise may say anything.
data Manner { shelter: Shelter, lead_in: Seconds, lead_out: Seconds, if_unseen: Fault? }

fn perform_in(manner: Manner, name: Str, request: Request) fails Fault {
  sheltered(manner.shelter, () => {
    _ = tasks.sleep(1s * manner.lead_in)
    _ = Line.command(name, request.layer)
    _ = tasks.sleep(1s * manner.lead_out)
    if Line.sense() is not :seen and manner.if_unseen is some(fault) { fail fault }
  })
}

fn action_in(manner: Manner, name: Str) -> Action {
  Action { name, run: request => perform_in(manner, name, request) }
}

test "however actions are written and interrupted, each takes effect once and before the layer" (
  slow: Manner,
  lay: Manner,
  interruptions: List<(Interruption, Seconds)>,
) {
  tiesheet.watch(() => {
    var stack = stack_at_limit(Actions {
      before_sheet: [action_in(slow, "slow")],
      lay_sheet: action_in(lay, "lay"),
    })

    for (how, seconds) in interruptions {
      hold = interrupt(edit stack, how, 1s * seconds) else break
      if hold.cause.doubt is some(doubt) {
        stack.resolve(doubt, took_effect: Line.effects.has("{hold.cause.name} 2"))
      }
    }

    expect stack.report_layer(2, "slab", slab).is_on_sheet
    expect Line.effects == ["slow 2", "lay 2"]
  })
}

// A robot that has been paused no longer says that its magazine is empty.
fn lay_until_paused(request: Request) fails Fault {
  fail if Line.effects.has("pause {request.layer}") { :not_done("paused") } else { :magazine_empty }
}

test "however alerts are written and interrupted, each goes out once while the layer is held" (
  pause: Manner,
  page: Manner,
  interruptions: List<(Interruption, Seconds)>,
) {
  tiesheet.watch(() => {
    var stack = stack_at_limit(Actions {
      lay_sheet: Action { name: "lay", run: lay_until_paused },
      when_empty: [action_in(pause, "pause"), action_in(page, "page")],
    })

    for (how, seconds) in interruptions {
      hold = interrupt(edit stack, how, 1s * seconds) else panic("the layer was cleared")
      for alert in hold.failed_alerts {
        doubt = alert.doubt else continue
        stack.resolve(doubt, took_effect: Line.effects.has("{alert.name} 2"))
      }
    }

    expect try_layer(edit stack, 2) is some(hold) and hold.failed_alerts.is_empty()
    expect Line.effects.sorted() == ["page 2", "pause 2"]
  })
}

// The first carton bridges the two of `halves`, but the second stands on one, so it doesn't lock.
const uneven: List<Carton> = [
  Carton { x: 100, y: 0, length: 500, width: 400 },
  Carton { x: 0, y: 0, length: 100, width: 400 },
]

fn halves(_product: Str, _name: Str) -> Pattern? {
  Pattern.new(:front_left, [
    Carton { x: 0, y: 0, length: 300, width: 400 },
    Carton { x: 300, y: 0, length: 300, width: 400 },
  ])
}

// What a lookup does when a wait ends early.
type Ending = gives_part_or_none | gives_part_or_fails | fails_as(BadReport) | fails_as_down

data CatalogDown {}

// It reads a carton at a time, as from a database.
fn read_uneven(row_time: Duration, ending: Ending = :gives_part_or_none) -> Pattern? {
  var cartons = List<Carton>()
  for carton in uneven {
    if tasks.sleep(row_time) is not :woke {
      if ending is :fails_as(problem) { fail problem }
      if ending is :fails_as_down { fail CatalogDown {} }
      break
    }

    cartons.push(carton)
  }

  if cartons.is_empty() and ending is :gives_part_or_none { return none }
  Pattern.new(:front_left, cartons)
}

fn stack_of_halves() -> Stack {
  var stack = Stack.new("pallet 7", tile(1), actions())
  _ = stack.report_layer(1, "halves", halves)
  stack
}

test "a layer isn't judged by part of its pattern, from a lookup that was cut short" {
  tiesheet.watch(() => {
    var stack = stack_of_halves()
    interrupted(each(Interruption.all), each(1s, 3s), () => {
      expect stack.report_layer(
        2,
        "uneven",
        (_, _) => read_uneven(2s),
      ) fails BadReport.lookup_cut_short
    })

    expect stack.layers == 1 and Line.effects.is_empty()
    expect stack.report_layer(2, "uneven", (_, _) => read_uneven(2s)).is_on_sheet
  })
}

// It has read no cartons if its wait ends early, and then fails with `BadPattern.no_cartons`.
fn slow_lookup(_product: Str, _name: Str) -> Pattern? {
  Pattern.new(:front_left, if tasks.sleep(2s) is :woke { uneven } else { [] })
}

test "a lookup that's cut short and then fails isn't blamed on the product data" {
  tiesheet.watch(() => {
    var stack = Stack.new("pallet 7", tile(1), actions(), (_, _) => { _ = Line.command("save", 0) })
    how = each(Interruption.all)

    // The second report is a repeat.
    for layers in [0, 1] {
      interrupted(how, 1s, () => {
        expect stack.report_layer(1, "uneven", slow_lookup) fails BadReport.lookup_cut_short
      })

      expect stack.layers == layers and Line.effects.size == layers
      expect stack.report_layer(1, "uneven", slow_lookup).layer == 1 and stack.unlocked == 1
    }

    expect stack.report_layer(
      2,
      "uneven",
      (_, _) => Pattern.new(:front_left, []),
    ) fails tiesheet.BadPattern.no_cartons
  })
}

fn report_uneven(
  edit stack: Stack,
  is_in_cleanup: Bool,
  row_time: Duration,
  ending: Ending,
) -> Clearance {
  stack.report_layer(2, "uneven", (_, _) => {
    if is_in_cleanup {
      as_cleanup(() => read_uneven(row_time, ending))
    } else {
      read_uneven(row_time, ending)
    }
  })
}

test "however a lookup is written and interrupted, the layer gets the answer for its whole pattern" (
  is_in_cleanup: Bool,
  row_seconds: Seconds,
  ending: Ending,
  interruptions: List<(Interruption, Seconds)>,
) {
  tiesheet.watch(() => {
    var stack = stack_of_halves()
    row_time = 1s * row_seconds
    for (how, seconds) in interruptions {
      layers = stack.layers
      _ = interrupted(
        how,
        1s * seconds,
        () => report_uneven(edit stack, is_in_cleanup, row_time, ending),
      ) catch e {
        expect e is BadReport(:lookup_cut_short) or (e is Held(_) and layers == 1)
        expect stack.layers == layers
        if e is Held(hold) and hold.cause.doubt is some(doubt) {
          stack.resolve(doubt, took_effect: Line.effects.has("{hold.cause.name} 2"))
        }

        continue
      }
    }

    expect report_uneven(edit stack, is_in_cleanup, row_time, ending)
      == Clearance { layer: 2, is_locked: false, is_on_sheet: true }
    expect Line.effects == ["slow 2", "lay 2"]
  })
}

fn lay_and_panic(request: Request) fails Fault {
  perform("lay", request)
  panic("a bug in the action")
}

// This is how README.md says to keep a stack through a panic.
fn lay_in_isolation(request: Request) fails Fault {
  tasks.isolated(() => lay_and_panic(request)) catch tasks.StopReport(_) {
    fail Fault.in_doubt("it panicked")
  }
}

test "an action that catches its own panic holds the layer, and isn't run again" {
  sim.allow_panics(1)
  tiesheet.watch(() => {
    lay_sheet = Action { name: "lay", run: lay_in_isolation }
    var stack = stack_at_limit(Actions { before_sheet: [action("slow")], lay_sheet })
    for _ in 0..2 {
      expect try_layer(edit stack, 2) == doubted("lay", "it panicked")
    }

    stack.resolve(Doubt(1), took_effect: true)
    expect stack.report_layer(2, "slab", slab).is_on_sheet
    expect Line.effects == ["slow 2", "lay 2"]
  })
}

// Places the second layer, with a sheet action that panics. Returns whether that stopped it.
fn is_stopped_by_panic() -> Bool {
  tasks.isolated(() => tiesheet.watch(() => {
    lay_sheet = Action { name: "lay", run: lay_and_panic }
    var stack = stack_at_limit(Actions { before_sheet: [action("slow")], lay_sheet })
    _ = try_layer(edit stack, 2)
    _ = Line.command("place", 2)
  })) catch tasks.StopReport(_) {
    return true
  }

  false
}

test "a panic ends the stack, and a new one fires nothing again once it's told of the sheet" {
  sim.allow_panics(1)
  expect is_stopped_by_panic() and Line.effects == ["slow 2", "lay 2"]
  tiesheet.watch(() => {
    var stack = stack_at_limit(actions())
    stack.report_sheet(under_layer: 2)
    expect stack.report_layer(2, "slab", slab).is_on_sheet
    expect stack.unlocked == 1 and Line.effects == ["slow 2", "lay 2"]
  })
}

// This is the limit of "never twice" that README.md warns of.
test "a new stack that isn't told of the sheet fires the layer's actions again" {
  sim.allow_panics(1)
  expect is_stopped_by_panic()
  tiesheet.watch(() => {
    var stack = stack_at_limit(actions())
    expect stack.report_layer(2, "slab", slab).is_on_sheet
    expect Line.effects == ["slow 2", "lay 2", "slow 2", "lay 2"]
  })
}
