// The engineers' actions, and the record that keeps each from firing twice for one layer.

import tasks
import ./cancels
import ./progress { Progress, Status }
import ./records { SavedFiring }
import ./saving { Journal, NotSaved }

// What an action is told. A stack's id and a layer's number identify one sheet, across retries.
pub data Request { stack: Text, product: Text, layer: Int }

// How an action fails. The first two promise that it had no effect, so it's run again on a retry.
// If it may have had one, as after a timeout, it has to fail with `in_doubt`.
pub type Fault = magazine_empty | not_done(Text) | in_doubt(Text)

pub data Action { name: Text, run: later fn(Request) fails Fault }

pub data Actions {
  // These fire in order when a sheet is due, and each waits until the one before has succeeded.
  before_sheet: List<Action> = [],
  // This fires next, and returns once the sheet is on the stack.
  lay_sheet: Action,
  // Once one of those has failed with `magazine_empty`, these fire in order whenever that layer is
  // held, until they succeed. Each is tried even if the one before it fails, so that a line that
  // won't pause doesn't also lose its page.
  when_empty: List<Action> = [],
}

// A doubt's number. They go 1, 2, 3… on each stack, and none is used twice. It has a type of its
// own so that a layer's number can't be given for it.
pub type Doubt = distinct Int

// It has a `doubt` just when its fault is `in_doubt`.
pub data FailedAction { name: Text, fault: Fault, doubt: Doubt? = none }

// The layer needs a sheet that isn't known to be there, and mustn't be placed yet.
pub data Held {
  layer: Int,
  cause: FailedAction,
  // Those of `when_empty` that haven't succeeded, once the magazine has been found empty for the
  // layer.
  failed_alerts: List<FailedAction> = [],
}

Fault is Shown {
  fn text(self) -> Text {
    match self {
      :magazine_empty => "the sheet magazine is empty"
      :not_done(reason) => "it had no effect ({reason})"
      :in_doubt(reason) => "it may have taken effect ({reason})"
    }
  }
}

FailedAction is Shown {
  fn text(self) -> Text {
    number = if @doubt is some(doubt) { " (doubt {Int(doubt)})" } else { "" }
    "\"{@name}\" failed{number}: {@fault}"
  }
}

Held is Shown {
  fn text(self) -> Text {
    var text = "layer {@layer} is held, as {@cause}"
    for alert in @failed_alerts { text.add(", and {alert}") }
    text
  }
}

// Besides the next layer, one other may still become next. After a clearance that's the top layer,
// which may be taken back. Otherwise it's the one above the next, which may have been held before a
// take-back.
pub type OtherLayer = top | above_next

// A stack's actions in the order that they fire, and how far they've got. Those after `lay_index`
// are the alerts.
pub type Firing {
  actions: List<Action>,
  pub readonly lay_index: Size,
  // How many doubts there have been, over all of the stack's layers.
  pub readonly doubts: Size = 0,
  pub readonly next: Progress,
  // This is kept for `other_layer`, so that nothing fires twice if that becomes next again.
  pub readonly other: Progress,
  pub readonly other_layer: OtherLayer = :above_next,
}
  claim @lay_index < @actions.size
  claim is_sound(@next, @actions.size, @lay_index, @doubts)
  claim is_sound(@other, @actions.size, @lay_index, @doubts)
  // Only the next layer's doubts are open.
  claim every status in @other.statuses {
    if status is :in_doubt(doubt, _) { not @is_open(doubt) }
  }

spec fn is_sound(progress: Progress, actions: Int, lay_index: Int, doubts: Int) -> Bool {
  progress.statuses.size == actions
    and progress.is_in_order(lay_index)
    and progress.has_numbered_doubts(doubts)
}

pub fn Firing.new(take actions: Actions) -> Firing {
  lay_index = actions.before_sheet.size
  var all = take actions.before_sheet
  all.push(actions.lay_sheet)
  all.append(actions.when_empty)
  fresh = Progress.fresh(all.size)
  Firing { actions: all, lay_index, next: fresh, other: fresh }
}

// Picks up from a record. Returns none if that was of other actions.
pub fn Firing.restore(
  take actions: Actions,
  saved: SavedFiring,
  started: Size?,
  other_layer: OtherLayer,
) -> Firing? {
  proved require saved.is_possible() and saved.doubts <= records.max_count
  proved require if started is some(index) { saved.could_start(index) }

  claim if result is some(firing) {
    firing.holds(old actions)
      and firing.resumes(saved, started)
      and firing.other_layer == other_layer
  }

  fresh = Firing.new(actions)
  if fresh.names() != saved.names or fresh.lay_index != saved.lay_index { return none }

  var firing = Firing {
    ..fresh,
    doubts: saved.doubts + Int(started is not none),
    next: saved.next(),
    other: saved.other else fresh.other,
    other_layer,
  }

  if started is some(index) {
    firing.next.statuses[index] =
      :in_doubt(Doubt(firing.doubts), "it was interrupted, and its outcome wasn't saved")
  }

  firing
}

pub fn Firing.saved(self) -> SavedFiring {
  claim @is_saved_as(result)

  SavedFiring {
    names: @names(),
    statuses: @next.statuses,
    lay_index: @lay_index,
    owes_alerts: @next.owes_alerts,
    doubts: @doubts,
    other: @other,
  }
}

fn Firing.names(self) -> List<Text> { @actions.map(action => action.name) }

// Carries on from the first action that hasn't succeeded, and returns once the sheet is laid.
pub fn Firing.fire(edit self, request: Request, edit journal: Journal?) fails Held | NotSaved {
  claim @has_recorded_calls(old self, request.layer) and @has_changed_only_by_runs(old self)
  claim @next.owes_alerts == (old @next.owes_alerts or found_empty(old self))
  claim if succeeds {
    run never failed _
      and Firing.fire_once never returned some(_)
      and has_only_successes(@next.statuses, old self)
  }

  claim succeeds == @is_sheet_laid()
  claim if not (old self).is_sheet_laid() { succeeds == (run(index: @lay_index) returned _) }
  claim if fails Held and @next.owes_alerts { tried_alerts(old self, @next.statuses.size) }
  claim if fails Held(held) { @is_explained_by(held) }
  claim (fails NotSaved) == (saving.save failed _)
  claim saving.is_up_to_date(journal, old journal)

  for index in 0..=@lay_index {
    invariant every later in index..@next.statuses.size {
      @next.statuses[later] == old @next.statuses[later] and run(index: later) never called
    }

    invariant @has_recorded_calls(old self, request.layer) and @has_changed_only_by_runs(old self)
    invariant @have_succeeded_before(index)
    invariant not found_empty(old self) and @next.owes_alerts == old @next.owes_alerts
    invariant saving.save never failed _ and Firing.fire_once never returned some(_)
    invariant saving.is_up_to_date(journal, old journal)

    cause = @fire_once(index, request, edit journal) else continue
    if cause.fault is :magazine_empty { @next.owes_alerts = true }
    if not @next.owes_alerts { fail Held { layer: request.layer, cause } }
    failed_alerts = @fire_alerts(request, edit journal)
    fail Held { layer: request.layer, cause, failed_alerts }
  }
}

fn Firing.fire_alerts(edit self, request: Request, edit journal: Journal?) -> List<FailedAction>
    fails NotSaved {
  claim @has_recorded_calls(old self, request.layer) and @has_changed_only_by_runs(old self)
  claim if succeeds {
    tried_alerts(old self, @next.statuses.size) and @are_alerts_shown(result, @next.statuses.size)
  }

  claim fails == (saving.save failed _)
  claim saving.is_up_to_date(journal, old journal)

  var failed = List<FailedAction>()
  for index in @lay_index + 1..@next.statuses.size {
    invariant every later in index..@next.statuses.size {
      @next.statuses[later] == old @next.statuses[later] and run(index: later) never called
    }

    invariant @has_recorded_calls(old self, request.layer) and @has_changed_only_by_runs(old self)
    invariant tried_alerts(old self, index) and @are_alerts_shown(failed, index)
    invariant saving.save never failed _
    invariant saving.is_up_to_date(journal, old journal)

    if @fire_once(index, request, edit journal) is some(failure) { failed.push(failure) }
  }

  failed
}

// Returns none if the action has succeeded, whether now or earlier.
fn Firing.fire_once(
  edit self,
  index: Size,
  request: Request,
  edit journal: Journal?,
) -> FailedAction? fails NotSaved {
  proved require index < @actions.size
  proved require index > @lay_index or @have_succeeded_before(index)

  claim before saving.save(_, record) { (old self).is_saved_as(record.firing) }
  claim every run failed fault {
    succeeds and result is some(failure) and failure.fault == fault
  }

  claim if succeeds {
    if result is some(failure) { @is_shown_as(index, failure) } else { @has_succeeded(index) }
  }

  claim every other in 0..@next.statuses.size {
    other == index or @next.statuses[other] == old @next.statuses[other]
  }

  claim saving.is_up_to_date(journal, old journal)

  name = @actions[index].name
  match @next.statuses[index] {
    :done => return none
    :in_doubt(doubt, reason) => return FailedAction { name, fault: :in_doubt(reason), doubt }
    :waiting => {}
  }

  // Its outcome goes in the next record, which is saved before anything else is done or said.
  if edit journal is some(open) { open.save_start(@saved(), index) }

  run(@actions, index, request) catch fault {
    :in_doubt(reason) = fault else return FailedAction { name, fault }
    @doubts += 1
    doubt = Doubt(@doubts)
    @next.statuses[index] = :in_doubt(doubt, reason)
    return FailedAction { name, fault, doubt }
  }

  @next.statuses[index] = :done
  none
}

// Every action is fired through this. Claims name it, since they can't name a later function.
fn run(actions: [Action], index: Size, request: Request) fails Fault {
  proved require index < actions.size

  // A canceled task's commands aren't sent, but look like lost ones. An action that started now
  // would end up in doubt for nothing.
  if tasks.is_canceled() { fail :not_done("the report was canceled") }

  // One that's cut short can't tell what it did, so it's in doubt whatever it says.
  match cancels.observe(() => actions[index].run(request)) {
    :whole(:answer(_)) => {}
    :whole(:failure(fault)) => fail fault
    :cut_short(:failure(:in_doubt(reason))) => fail :in_doubt(reason)
    :cut_short(_) => fail :in_doubt("it was cut short")
  }
}

// Returns false if the doubt isn't open.
pub fn Firing.resolve(edit self, doubt: Doubt, took_effect: Bool) -> Bool {
  index = @next.statuses.find_where(status => status is :in_doubt(own, _) and own == doubt)
    else return false
  @next.statuses[index] = if took_effect { :done } else { :waiting }
  true
}

pub fn Firing.is_sheet_laid(self) -> Bool { @next.statuses[@lay_index] is :done }

pub fn Firing.sheet_doubt(self) -> Doubt? {
  if @next.statuses[@lay_index] is :in_doubt(doubt, _) { doubt } else { none }
}

// The next layer has been cleared, so it's the top one now.
pub fn Firing.step_up(edit self) {
  claim @other == old @next and @other_layer is :top
  claim if old @other_layer is :top { @next.is_fresh() } else { @next == old @other }

  // The old top layer can never be next again, and the new next one has had nothing done for it.
  if @other_layer is :top { @other.reset() }
  swap(edit @next, edit @other)
  @other_layer = :top
}

// The top layer has been taken back, so it's next again.
pub fn Firing.step_down(edit self) {
  proved require @other_layer is :top

  swap(edit @next, edit @other)
  @other_layer = :above_next
}

// Whether it holds just these actions, each in the place that its role gives it.
pub spec fn Firing.holds(self, actions: Actions) -> Bool {
  identical(@actions[..@lay_index], actions.before_sheet[..])
    and identical(@actions[@lay_index], actions.lay_sheet)
    and identical(@actions[@lay_index + 1..], actions.when_empty[..])
}

pub spec fn Firing.has_actions_of(self, earlier: Firing) -> Bool {
  identical(@actions, earlier.actions) and @lay_index == earlier.lay_index
}

spec fn Firing.has_names_of(self, saved: SavedFiring) -> Bool {
  @lay_index == saved.lay_index
    and @actions.size == saved.names.size
    and every index, name in saved.names { name == @actions[index].name }
}

pub spec fn Firing.is_saved_as(self, saved: SavedFiring) -> Bool {
  @has_names_of(saved)
    and @next.statuses == saved.statuses
    and @next.owes_alerts == saved.owes_alerts
    and @doubts == saved.doubts
    and saved.other == @other
}

// Whether it's as it was saved, but for the action that had started, which has the next doubt.
pub spec fn Firing.resumes(self, saved: SavedFiring, started: Size?) -> Bool {
  @has_names_of(saved)
    and @next.owes_alerts == saved.owes_alerts
    and @doubts == saved.doubts + Int(started is not none)
    and (if saved.other is some(other) { @other == other } else { @other.is_fresh() })
    and @next.statuses.size == saved.statuses.size
    and every index, status in @next.statuses {
      if started == index {
        status.has_doubt(Doubt(@doubts))
      } else {
        status == saved.statuses[index]
      }
    }
}

// Whether `saved` still has what `start` recorded, and what this call's actions have done.
pub spec fn omits_nothing(saved: SavedFiring, start: Firing) -> Bool {
  saved.statuses.size == start.next.statuses.size
    and saved.doubts >= start.doubts
    and saved.other == start.other
    and every index, status in saved.statuses {
      (start.is_waiting(index) or status == start.next.statuses[index])
        and (status is :done or run(index: index) never returned _)
        and (status is not :waiting or run(index: index) never failed :in_doubt(_))
    }
}

// Whether `statuses` are those that `start` had, with this call's successes added.
pub spec fn has_only_successes(statuses: [Status], start: Firing) -> Bool {
  statuses.size == start.next.statuses.size and every index, status in statuses {
    status == if run(index: index) returned _ { :done } else { start.next.statuses[index] }
  }
}

pub spec fn Firing.is_waiting(self, index: Int) -> Bool {
  0 <= index < @next.statuses.size and @next.statuses[index] is :waiting
}

pub spec fn Firing.has_succeeded(self, index: Int) -> Bool {
  0 <= index < @next.statuses.size and @next.statuses[index] is :done
}

pub spec fn Firing.has_doubt(self, index: Int, doubt: Doubt) -> Bool {
  0 <= index < @next.statuses.size and @next.statuses[index].has_doubt(doubt)
}

spec fn Firing.have_succeeded_before(self, index: Int) -> Bool {
  every earlier in 0..index { @has_succeeded(earlier) }
}

pub spec fn Firing.is_held_by_doubt(self) -> Bool {
  any index, status in @next.statuses { index <= @lay_index and status is :in_doubt(_, _) }
}

pub spec fn Firing.is_open(self, doubt: Doubt) -> Bool {
  any status in @next.statuses { status.has_doubt(doubt) }
}

// Whether each action that had succeeded or was in doubt still has that status.
pub spec fn Firing.remembers(self, earlier: Firing) -> Bool {
  @next.statuses.size == earlier.next.statuses.size
    and every index, status in earlier.next.statuses {
      status is :waiting or @next.statuses[index] == status
    }
}

// Whether each open doubt was open for the same action before, or else has a number that's new.
pub spec fn Firing.reuses_no_doubt_of(self, earlier: Firing) -> Bool {
  @next.statuses.size == earlier.next.statuses.size
    and @doubts >= earlier.doubts
    and every index, status in @next.statuses {
      if status is :in_doubt(doubt, _) {
        status == earlier.next.statuses[index] or Int(doubt) > earlier.doubts
      }
    }
}

// Whether it still has what `start` recorded, and has added this call's successes and doubts.
pub spec fn Firing.has_recorded_calls(self, start: Firing, layer: Int) -> Bool {
  @remembers(start)
    and @other == start.other
    and @reuses_no_doubt_of(start)
    and @has_told_doubts(layer)
    and (every run(_, index, request) returned _ {
      request.layer == layer and @has_succeeded(index)
    })
    and (every run(_, index, request) failed fault {
      if fault is :in_doubt(_) { request.layer == layer and not @is_waiting(index) }
    })
}

// Whether each action that has stopped waiting since `start` was run, and ended as its status says.
pub spec fn Firing.has_changed_only_by_runs(self, start: Firing) -> Bool {
  every index in 0..@next.statuses.size {
    if start.is_waiting(index) {
      match @next.statuses[index] {
        :waiting => true
        :done => run(index: index) returned _
        :in_doubt(_, _) => run(index: index) failed :in_doubt(_)
      }
    }
  }
}

// Whether each doubt that this call has told of is open, under that number and for that action.
pub spec fn Firing.has_told_doubts(self, layer: Int) -> Bool {
  every Firing.fire_once(_, index, request) returned outcome {
    if outcome is some(failure) and failure.fault is :in_doubt(_) {
      request.layer == layer and failure.doubt is some(doubt) and @has_doubt(index, doubt)
    }
  }
}

// Whether `failure` names this action, which hasn't succeeded, and gives its doubt if it has one.
spec fn Firing.is_shown_as(self, index: Int, failure: FailedAction) -> Bool {
  0 <= index < @next.statuses.size
    and failure.name == @actions[index].name
    and match @next.statuses[index] {
      :waiting => failure.doubt is none and failure.fault is not :in_doubt(_)
      :in_doubt(doubt, _) => failure.doubt == doubt and failure.fault is :in_doubt(_)
      :done => false
    }
}

// Whether `failed` has each alert before `end` that hasn't succeeded, and nothing else.
spec fn Firing.are_alerts_shown(self, failed: [FailedAction], end: Int) -> Bool {
  (every alert in @lay_index + 1..end {
    @has_succeeded(alert) or any failure in failed { @is_shown_as(alert, failure) }
  })
    and (every failure in failed {
      any alert in @lay_index + 1..end { @is_shown_as(alert, failure) }
    })
}

// Whether a hold's cause is the first action that hasn't succeeded, and it lists the alerts owed.
pub spec fn Firing.is_explained_by(self, held: Held) -> Bool {
  opaque
  (any index in 0..=@lay_index {
    @have_succeeded_before(index) and @is_shown_as(index, held.cause)
  })
    and if @next.owes_alerts {
      @are_alerts_shown(held.failed_alerts, @next.statuses.size)
    } else {
      held.failed_alerts.is_empty()
    }
}

// Whether an action up to `lay_sheet` has failed with `magazine_empty` in this call.
pub spec fn found_empty(start: Firing) -> Bool {
  any run(_, index, _) failed :magazine_empty { index <= start.lay_index }
}

// Whether this call has tried each alert before `end` that was waiting at its start.
pub spec fn tried_alerts(start: Firing, end: Int) -> Bool {
  every alert in start.lay_index + 1..end {
    not start.is_waiting(alert) or run(index: alert) called
  }
}
