// Runs random builds in which saves fail and the power is cut at any point. The rules are judged by
// what physically happens, and by what the caller was told.

import tiesheet {
  Action, Actions, BadReport, BadTakeBack, Clearance, Doubt, Fault, Held, NotSaved, Product, Stack,
}
import ./helpers/choices { Duty, Limit, Side }
import ./helpers/products { lookup, soap }

// How a save or an action goes. A save that jams or is empty works.
type Luck =
  | works
  | jams
  | empty
  | request_lost
  | reply_lost
  | power_fails_before
  | power_fails_after

// `look` picks one of the doubts that the caller knows of, and answers it truthfully. A record
// whose save failed may outlast a `restart`, and never outlasts a `power_cut`.
type Call =
  | layer(Side)
  | column
  | repeat
  | repeat_sheet
  | sheet_by_hand
  | look(u8)
  | take_back
  | save
  | restart
  | power_cut

port Cell {
  act(duty: Duty, layer: Int) -> Luck
  store(record: Str) -> Bool
}

// Once the power has failed, nothing that the old stack goes on to do reaches the cell.
shared type FakeCell {
  luck: List<Luck> = [],
  has_power: Bool = true,
  stored: Text? = none,
  // The last record whose save succeeded, and whether that was since the controller started.
  safe: Text? = none,
  has_saved: Bool = false,
  tries: List<(Duty, Int)> = [],
  effects: List<(Duty, Int)> = [],
}

FakeCell is Cell {
  fn act(edit self, duty: Duty, layer: Int) -> Luck {
    if not @has_power { return :jams }
    luck = @luck.pop() else :works
    @tries.push((duty, layer))
    if luck is :works | :reply_lost | :power_fails_after { @effects.push((duty, layer)) }
    @has_power = luck is not :power_fails_before | :power_fails_after
    luck
  }

  fn store(edit self, record: Str) -> Bool {
    if not @has_power { return false }
    luck = @luck.pop() else :works
    if luck is not :request_lost | :power_fails_before { @stored = record }
    @has_power = luck is not :power_fails_before | :power_fails_after
    if luck is not :works | :jams | :empty { return false }
    @safe = record
    @has_saved = true
    true
  }
}

with Cell = FakeCell {}

fn save(_id: Str, record: Str) {
  if not Cell.store(record) { fail NotSaved { reason: "no reply" } }
}

fn perform(duty: Duty, layer: Int) fails Fault {
  match Cell.act(duty, layer) {
    :works => {}
    :jams => fail :not_done("jam")
    :empty => fail :magazine_empty
    else => fail :in_doubt("no reply")
  }
}

fn action(duty: Duty) -> Action {
  Action { name: duty.name, run: request => perform(duty, request.layer) }
}

fn actions() -> Actions {
  Actions {
    before_sheet: [action(:slow)],
    lay_sheet: action(:lay),
    when_empty: [action(:pause), action(:page)],
  }
}

fn new_stack(column_limit: Limit) -> Stack {
  Stack.new("pallet 7", Product { ..soap, column_limit }, actions(), save)
}

fn start(limit: Limit) -> Stack {
  Cell.has_power = true
  Cell.has_saved = false
  if Cell.stored is some(record) {
    Stack.restore("pallet 7", record, actions(), save)
  } else {
    new_stack(limit)
  }
}

// A doubt is about one try of an action, which is known by how many tries there had been.
data Subject { duty: Duty, layer: Int, tries: Int, fault: Fault }

// What the people at the cell have done and been told. It outlasts every restart.
type Crew {
  placed: List<Side> = [],
  clearances: List<Clearance> = [],
  can_take_back: Bool = false,
  // Whether a take-back has failed to save, and the top layer hasn't been cleared again since.
  awaits_take_back: Bool = false,
  sheets_by_hand: Set<Int> = Set(),
  accepted_sheets: Set<Int> = Set(),
  doubts: Map<Doubt, Subject> = Map(),
  // The doubts that a hold has shown, and that no call has tried to answer since.
  unanswered: Set<Doubt> = Set(),
  accepted_answers: Set<Doubt> = Set(),
}

fn Crew.next(self) -> Int { @placed.size + 1 }

fn Crew.has_sheet_under(self, layer: Int) -> Bool {
  @sheets_by_hand.has(layer) or Cell.effects.has((:lay, layer))
}

// Counts down from the top, to an interlock, a sheet or the pallet.
fn Crew.unlocked(self) -> Int {
  var count = 0
  for at in reverse 0..@placed.size {
    if @has_sheet_under(at + 2) or (at > 0 and @placed[at] != @placed[at - 1]) { break }
    count += 1
  }

  count
}

fn Crew.place(edit self, side: Side, clearance: Clearance) {
  expect clearance.layer == @next() and (@has_sheet_under(@next()) or not clearance.is_on_sheet)
  expect clearance.is_on_sheet or not @accepted_sheets.has(@next())
  @placed.push(side)
  @clearances.push(clearance)
  @can_take_back = true
  @awaits_take_back = false
}

fn Crew.lift(edit self) {
  expect @can_take_back and not Cell.effects.has((:lay, @next()))
  expect not @accepted_sheets.has(@next())
  _ = @placed.pop()
  _ = @clearances.pop()
  @can_take_back = false
  @awaits_take_back = false
}

fn Crew.take_back(edit self, edit stack: Stack) {
  stack.take_back(@placed.size) catch e {
    match e {
      NotSaved(_) => @awaits_take_back = true
      BadTakeBack(:sheet_on_top) => expect @has_sheet_under(@next())
      BadTakeBack(:sheet_in_doubt(doubt)) => if @doubts.get(doubt) is some(subject) {
        expect subject.duty is :lay and subject.layer == @next()
      }
      BadTakeBack(_) => expect not @can_take_back
    }

    return
  }

  @lift()
}

fn Crew.repeat(edit self, edit stack: Stack) {
  side = @placed.last() else return
  clearance = stack.report_layer(stack.layers, side.pattern, lookup)
  expect clearance == @clearances.last() and Cell.has_saved
  @awaits_take_back = false
}

fn Crew.repeat_sheet(self, edit stack: Stack) {
  top = @clearances.last() else return
  if not top.is_on_sheet { return }
  (had_saved, saves) = (Cell.has_saved, Cell.store.calls.size)
  stack.report_sheet(top.layer)
  expect Cell.has_saved and Cell.store.calls.size == saves + Int(not had_saved)
}

fn Crew.hear(edit self, held: Held) {
  var shown = Set<Doubt>()
  for failure in [held.cause].list() + held.failed_alerts {
    doubt = failure.doubt else continue
    duty = Duty.from_name(failure.name) else panic("no such action")
    tries = Cell.tries.count(each => each == (duty, held.layer))
    subject = Subject { duty, layer: held.layer, tries, fault: failure.fault }
    @unanswered.add(doubt)
    expect @doubts.get_or_insert(doubt, subject) == subject
    shown.add(doubt)
  }

  expect @unanswered.all(doubt => shown.has(doubt) or @doubts[doubt].layer != held.layer)
}

fn Crew.report(edit self, edit stack: Stack, side: Side) {
  clearance = stack.report_layer(@next(), side.pattern, lookup) catch Held(held) {
    @hear(held)
    return
  }

  @place(side, clearance)
}

fn Crew.answer(edit self, edit stack: Stack, doubt: Doubt) {
  subject = @doubts[doubt]
  was_unanswered = @unanswered.has(doubt) and subject.layer == @next()
  @unanswered.retain(other => other != doubt)
  took_effect = Cell.effects.has((subject.duty, subject.layer))
  stack.resolve(doubt, took_effect) catch BadReport(_) {
    expect not was_unanswered
    return
  }

  @accepted_answers.add(doubt)
  if subject.duty is :lay and took_effect { @accepted_sheets.add(subject.layer) }
}

fn Crew.make(edit self, edit stack: Stack, call: Call) {
  match call {
    :layer(side) => @report(edit stack, side)
    :column => @report(edit stack, @placed.last() else :left)
    :repeat => @repeat(edit stack)
    :repeat_sheet => @repeat_sheet(edit stack)
    :take_back => @take_back(edit stack)
    :sheet_by_hand => {
      @sheets_by_hand.add(@next())
      stack.report_sheet(@next())
      @accepted_sheets.add(@next())
    }
    :look(pick) => if @doubts.keys().reversed().get(pick % 3) is some(doubt) {
      @answer(edit stack, doubt)
    }
    :save => {
      stack.save()
      @awaits_take_back = false
    }
    :restart => Cell.has_power = false
    :power_cut => {
      Cell.has_power = false
      Cell.stored = copy Cell.safe
    }
  }
}

// A take-back or a clearance may have been stored that nobody heard of. A repeat of its report
// fetches a clearance.
fn Crew.catch_up(edit self, edit stack: Stack) {
  if @awaits_take_back and stack.layers == @placed.size - 1 { @lift() }
  @awaits_take_back = false
  for side in Side.all {
    if stack.layers != @next() { return }
    @place(side, stack.report_layer(@next(), side.pattern, lookup) catch BadReport(_) { continue })
  }
}

// It asks a copy that saves nowhere, so that any call can be the real stack's first.
fn Crew.check_record(self) {
  (some(record), some(side)) = (copy Cell.stored, @placed.last()) else return
  var twin = Stack.restore("pallet 7", record, actions(), (_, _) => {})
  expect twin.report_layer(twin.layers, side.pattern, lookup) == @clearances.last()
}

fn Crew.check(edit self, edit stack: Stack) {
  expect Set.of(Cell.effects).size == Cell.effects.size
  expect @unlocked() <= stack.unlocked <= stack.product.column_limit
  expect stack.layers == @placed.size
  expect stack.has_sheet_on_top or not @accepted_sheets.has(@next())
  if Cell.has_saved and not @awaits_take_back {
    saves = Cell.store.calls.size
    @repeat(edit stack)
    expect Cell.store.calls.size == saves
  }

  for doubt in @accepted_answers {
    expect stack.resolve(doubt, took_effect: false) fails BadReport.doubt_not_open(_)
  }
}

fn build(limit: Limit, steps: [(Call, List<Luck>)]) {
  tiesheet.watch(() => {
    var stack = start(limit), crew = Crew {}
    for (call, luck) in steps {
      Cell.luck = luck.reversed()
      crew.make(edit stack, call) catch NotSaved(_) {}
      if not Cell.has_power {
        Cell.luck = []
        stack = start(limit)
        crew.catch_up(edit stack)
        crew.check_record()
      }

      crew.check(edit stack)
    }

    // Once everything works again, the pallet can go on.
    Cell.luck = []
    height = crew.placed.size
    for _ in 0..2 {
      crew.make(edit stack, :column)
      for doubt in crew.doubts.keys() { crew.answer(edit stack, doubt) }
      crew.check(edit stack)
    }

    expect crew.placed.size > height
  })
}

test "wherever a save or the power fails, the rules hold and nothing that was told is forgotten" (
  limit: Limit,
  steps: List<(Call, List<Luck>)>,
) {
  build(limit, steps)
}

// Starts again on a bare pallet, as README.md says to.
fn replace_pallet(limit: Limit, luck: [Luck]) {
  Cell.tries = []
  Cell.effects = []
  Cell.luck = luck.reversed()
  tiesheet.watch(() => {
    var stack = new_stack(limit)
    loop {
      Cell.has_power = true
      stack.save() catch NotSaved(_) { continue }
      return
    }
  })
}

// Each build begins with a restart.
test "a pallet that replaces another under its id keeps its own state through restarts" (
  limit: Limit,
  fallen: List<(Call, List<Luck>)>,
  luck: List<Luck>,
  steps: List<(Call, List<Luck>)>,
) {
  build(limit, fallen)
  replace_pallet(limit, luck)
  build(limit, steps)
}

const mishaps: List<Luck> = [:request_lost, :reply_lost, :power_fails_before, :power_fails_after]

// Random luck seldom gets as far as the alerts. Here the magazine is empty, and a mishap falls on
// each of that report's five saves and four actions in turn.
test "a mishap at any point of a report and the next call repeats no action and loses no answer" {
  var first: List<Luck> = [:works, :works, :works, :empty, :works, :works, :works, :works, :works]
  first[each(0..9)] = each(mishaps)
  second: List<Luck> = List.filled(each(0..3), Luck.works) + [each(mishaps)]
  call = each(Call.column, Call.layer(:right), Call.sheet_by_hand, Call.look(0))
  build(1, [(:column, []), (:column, first), (call, second), (:restart, [])])
}

// Here layer 3 is held with an alert in doubt.
test "a mishap in a take-back loses no clearance or doubt, whatever comes before and after it" {
  hold: List<Luck> = [:works, :works, :works, :empty, :works, :reply_lost]
  var steps: List<(Call, List<Luck>)> = [(:column, []), (:column, []), (:column, hold)]
  steps.push((each(Call.repeat, Call.column, Call.layer(:right), Call.look(0)), []))
  steps.push((:take_back, [each(mishaps + [Luck.works])]))
  steps.push(
    (
      each(Call.repeat, Call.column, Call.layer(:right), Call.take_back),
      [each(mishaps + [Luck.works])],
    )
  )
  build(2, steps + [(:restart, []), (:column, []), (:restart, [])])
}

// The controller restarts in the save of layer 2, or of its take-back. That layer is on a sheet.
test "a power cut loses nothing that a restored stack has told, whatever calls it was given" {
  var steps: List<(Call, List<Luck>)> = [(:column, [])]
  if each(true, false) {
    steps.push((:column, [:works, :works, :works, :works, :power_fails_after]))
  } else {
    steps.append([(:column, []), (:take_back, [each(:power_fails_after, :power_fails_before)])])
  }

  calls: List<Call> = [:repeat, :repeat_sheet, :column, :sheet_by_hand, :take_back, :save]
  luck: List<Luck> = each([], [:request_lost], [:reply_lost], [:works, :works, :request_lost])
  build(1, steps + [(each(calls), luck), (each(calls), []), (:power_cut, [])])
}
