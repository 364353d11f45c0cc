// The engineers' actions, and the record that keeps each from firing twice for one layer.

import tasks
import ./cancels
import ./records { Progress, Record }
import ./saving { Journal, NotSaved }

// What an action is told. A stack's id and a layer's number identify one sheet, across retries.
pub data Request { stack: Text, product: Text, layer: Int }

// How an action fails. The first two promise that it had no effect, so it's run again on a retry.
// If it may have had one, as after a timeout, it has to fail with `in_doubt`.
pub type Fault = magazine_empty | not_done(Text) | in_doubt(Text)

pub data Action { name: Text, run: later fn(Request) fails Fault }

pub data Actions {
  // These fire in order when a sheet is due, and each waits until the one before has succeeded.
  before_sheet: List<Action> = [],
  // This fires next, and returns once the sheet is on the stack.
  lay_sheet: Action,
  // Once one of those has failed with `magazine_empty`, these fire in order whenever that layer is
  // held, until they succeed. Each is tried even if the one before it fails, so that a line that
  // won't pause doesn't also lose its page.
  when_empty: List<Action> = [],
}

// A doubt's number. They go 1, 2, 3… on each stack, and none is used twice. It has a type of its
// own so that a layer's number can't be given for it.
pub type Doubt = distinct Int

// It has a `doubt` just when its fault is `in_doubt`.
pub data FailedAction { name: Text, fault: Fault, doubt: Doubt? = none }

// The layer needs a sheet that isn't known to be there, and mustn't be placed yet.
pub data Held {
  layer: Int,
  cause: FailedAction,
  // Those of `when_empty` that haven't succeeded, once the magazine has been found empty for the
  // layer.
  failed_alerts: List<FailedAction> = [],
}

Fault is Shown {
  fn text(self) -> Text {
    match self {
      :magazine_empty => "the sheet magazine is empty"
      :not_done(reason) => "it had no effect ({reason})"
      :in_doubt(reason) => "it may have taken effect ({reason})"
    }
  }
}

FailedAction is Shown {
  fn text(self) -> Text {
    number = if @doubt is some(doubt) { " (doubt {Int(doubt)})" } else { "" }
    "\"{@name}\" failed{number}: {@fault}"
  }
}

Held is Shown {
  fn text(self) -> Text {
    var text = "layer {@layer} is held, as {@cause}"
    for alert in @failed_alerts { text.add(", and {alert}") }
    text
  }
}

pub type Status = waiting | in_doubt(Doubt, Text) | done

// How far the actions had got for a layer that isn't next now, but may be again.
pub data Aside { statuses: List<Status>, owes_alerts: Bool = false }

// A stack's actions in the order that they fire, and how far each has got for the next layer.
// Those after `lay_index` are the alerts.
pub type Firing {
  actions: List<Action>,
  pub readonly statuses: List<Status>,
  pub readonly lay_index: Size,
  // Whether the magazine has been found empty for the next layer. A paused robot won't say so
  // again.
  pub readonly owes_alerts: Bool = false,
  // How many doubts there have been, over all of the stack's layers.
  pub readonly doubts: Size = 0,
  // It's for the layer that was next before this one: the top layer, or after a take-back, the one
  // above the layer that was taken back.
  pub readonly aside: Aside,
}
  claim @lay_index < @actions.size and @statuses.size == @actions.size
  // Up to `lay_sheet`, an action has got somewhere only if all those before it have succeeded. So
  // at most one of them is in doubt.
  claim every index in 0..=@lay_index { @is_waiting(index) or @have_succeeded_before(index) }
  // Each open doubt has a number that has been given out, and no other has the same one.
  claim every index, status in @statuses {
    if status is :in_doubt(doubt, _) {
      1 <= Int(doubt) <= @doubts
        and every other in 0..index { not @statuses[other].has_doubt(doubt) }
    }
  }
  // The same goes for what's aside, and none of its doubts is open.
  claim @aside.statuses.size == @actions.size
  claim every index, status in @aside.statuses {
    index > @lay_index
      or status is :waiting
      or every earlier in 0..index { @aside.statuses[earlier] is :done }
  }
  claim every index, status in @aside.statuses {
    if status is :in_doubt(doubt, _) {
      1 <= Int(doubt) <= @doubts
        and not @is_open(doubt)
        and every other in 0..index { not @aside.statuses[other].has_doubt(doubt) }
    }
  }

pub fn Firing.new(take actions: Actions) -> Firing {
  lay_index = actions.before_sheet.size
  var all = take actions.before_sheet
  all.push(actions.lay_sheet)
  all.append(actions.when_empty)
  statuses = List.filled(all.size, Status.waiting)
  Firing { actions: all, statuses, lay_index, aside: Aside { statuses } }
}

// Picks up from a record. Returns none if that was of other actions.
pub fn Firing.restore(take actions: Actions, progress: Progress, started: Size?) -> Firing? {
  proved require progress.is_possible() and progress.doubts <= records.max_count
  proved require if started is some(index) { progress.could_start(index) }

  claim if result is some(firing) {
    firing.holds(old actions) and firing.resumes(progress, started)
  }

  fresh = Firing.new(actions)
  if fresh.progress().names != progress.names or fresh.lay_index != progress.lay_index {
    return none
  }

  var firing = Firing {
    ..fresh,
    statuses: progress.statuses,
    owes_alerts: progress.owes_alerts,
    doubts: progress.doubts + Int(started is not none),
    aside: progress.aside else fresh.aside,
  }

  if started is some(index) {
    firing.statuses[index] =
      :in_doubt(Doubt(firing.doubts), "it was interrupted, and its outcome wasn't saved")
  }

  firing
}

pub fn Firing.progress(self) -> Progress {
  claim @is_saved_as(result)

  Progress {
    names: @actions.map(action => action.name),
    statuses: @statuses,
    lay_index: @lay_index,
    owes_alerts: @owes_alerts,
    doubts: @doubts,
    aside: @aside,
  }
}

// Carries on from the first action that hasn't succeeded, and returns once the sheet is laid. It
// clears `owes_save` once a save has succeeded, even if it goes on to fail.
pub fn Firing.fire(edit self, request: Request, journal: Journal?, edit owes_save: Bool)
    fails Held | NotSaved {
  claim @has_recorded_calls(old self, request.layer) and @has_changed_only_by_runs(old self)
  claim @owes_alerts == (old @owes_alerts or found_empty(old self))
  claim if succeeds {
    run never failed _
      and Firing.fire_once never returned some(_)
      and has_only_successes(@statuses, old self)
  }

  claim succeeds == @is_sheet_laid()
  claim if not (old self).is_sheet_laid() { succeeds == (run(index: @lay_index) returned _) }
  claim if fails Held and @owes_alerts { tried_alerts(old self, @statuses.size) }
  claim if fails Held(held) { @is_explained_by(held) }
  claim (fails NotSaved) == (saving.save failed _)
  claim owes_save == (old owes_save and saving.save never returned _)

  for index in 0..=@lay_index {
    invariant every later in index..@statuses.size {
      @statuses[later] == old @statuses[later] and run(index: later) never called
    }

    invariant @has_recorded_calls(old self, request.layer) and @has_changed_only_by_runs(old self)
    invariant not found_empty(old self) and @owes_alerts == old @owes_alerts
    invariant saving.save never failed _ and Firing.fire_once never returned some(_)
    invariant owes_save == (old owes_save and saving.save never returned _)

    cause = @fire_once(index, request, journal, edit owes_save) else continue
    if cause.fault is :magazine_empty { @owes_alerts = true }
    if not @owes_alerts { fail Held { layer: request.layer, cause } }
    failed_alerts = @fire_alerts(request, journal, edit owes_save)
    fail Held { layer: request.layer, cause, failed_alerts }
  }
}

fn Firing.fire_alerts(
  edit self,
  request: Request,
  journal: Journal?,
  edit owes_save: Bool,
) -> List<FailedAction> fails NotSaved {
  claim @has_recorded_calls(old self, request.layer) and @has_changed_only_by_runs(old self)
  claim if succeeds {
    tried_alerts(old self, @statuses.size) and @are_alerts_shown(result, @statuses.size)
  }

  claim fails == (saving.save failed _)
  claim owes_save == (old owes_save and saving.save never returned _)

  var failed = List<FailedAction>()
  for index in @lay_index + 1..@statuses.size {
    invariant every later in index..@statuses.size {
      @statuses[later] == old @statuses[later] and run(index: later) never called
    }

    invariant @has_recorded_calls(old self, request.layer) and @has_changed_only_by_runs(old self)
    invariant tried_alerts(old self, index) and @are_alerts_shown(failed, index)
    invariant saving.save never failed _
    invariant owes_save == (old owes_save and saving.save never returned _)

    if @fire_once(index, request, journal, edit owes_save) is some(failure) { failed.push(failure) }
  }

  failed
}

// Returns none if the action has succeeded, whether now or earlier.
fn Firing.fire_once(
  edit self,
  index: Size,
  request: Request,
  journal: Journal?,
  edit owes_save: Bool,
) -> FailedAction? fails NotSaved {
  proved require index < @actions.size
  proved require index > @lay_index or @have_succeeded_before(index)

  claim before saving.save(_, record) { (old self).is_saved_as(record.progress) }
  claim every run failed fault {
    succeeds and result is some(failure) and failure.fault == fault
  }

  name = @actions[index].name
  match @statuses[index] {
    :done => return none
    :in_doubt(doubt, reason) => return FailedAction { name, fault: :in_doubt(reason), doubt }
    :waiting => {}
  }

  // Its outcome goes in the next record, which is saved before anything else is done or said.
  if journal is some(Journal { saver, load }) {
    saving.save(saver, Record { load, progress: @progress(), started: index })
    owes_save = false
  }

  run(@actions, index, request) catch fault {
    :in_doubt(reason) = fault else return FailedAction { name, fault }
    @doubts += 1
    doubt = Doubt(@doubts)
    @statuses[index] = :in_doubt(doubt, reason)
    return FailedAction { name, fault, doubt }
  }

  @statuses[index] = :done
  none
}

// Every action is fired through this. Claims name it, since they can't name a later function.
fn run(actions: [Action], index: Size, request: Request) fails Fault {
  proved require index < actions.size

  // A canceled task's commands aren't sent, but look like lost ones. An action that started now
  // would end up in doubt for nothing.
  if tasks.is_canceled() { fail :not_done("the report was canceled") }

  // One that's cut short can't tell what it did, so it's in doubt whatever it says.
  match cancels.observe(() => actions[index].run(request)) {
    :whole(:answer(_)) => {}
    :whole(:failure(fault)) => fail fault
    :cut_short(:failure(:in_doubt(reason))) => fail :in_doubt(reason)
    :cut_short(_) => fail :in_doubt("it was cut short")
  }
}

// Returns false if the doubt isn't open.
pub fn Firing.resolve(edit self, doubt: Doubt, took_effect: Bool) -> Bool {
  index =
    @statuses.find_where(status => status is :in_doubt(own, _) and own == doubt) else return false
  @statuses[index] = if took_effect { :done } else { :waiting }
  true
}

pub fn Firing.is_sheet_laid(self) -> Bool { @statuses[@lay_index] is :done }

pub fn Firing.sheet_doubt(self) -> Doubt? {
  if @statuses[@lay_index] is :in_doubt(doubt, _) { doubt } else { none }
}

// Sets the next layer's progress aside, and picks up the one that was there.
pub fn Firing.switch_layers(edit self) {
  swap(edit @statuses, edit @aside.statuses)
  swap(edit @owes_alerts, edit @aside.owes_alerts)
}

pub fn Firing.forget_aside(edit self) {
  claim @aside.is_fresh()

  for edit status in @aside.statuses { status = :waiting }
  @aside.owes_alerts = false
}

pub spec fn Status.has_doubt(self, doubt: Doubt) -> Bool {
  self is :in_doubt(own, _) and own == doubt
}

// Whether it holds just these actions, each in the place that its role gives it.
pub spec fn Firing.holds(self, actions: Actions) -> Bool {
  identical(@actions[..@lay_index], actions.before_sheet[..])
    and identical(@actions[@lay_index], actions.lay_sheet)
    and identical(@actions[@lay_index + 1..], actions.when_empty[..])
}

pub spec fn Firing.has_actions_of(self, earlier: Firing) -> Bool {
  identical(@actions, earlier.actions) and @lay_index == earlier.lay_index
}

spec fn Firing.has_names_of(self, progress: Progress) -> Bool {
  @lay_index == progress.lay_index
    and @actions.size == progress.names.size
    and every index, name in progress.names { name == @actions[index].name }
}

pub spec fn Firing.is_saved_as(self, progress: Progress) -> Bool {
  @has_names_of(progress)
    and @statuses == progress.statuses
    and @owes_alerts == progress.owes_alerts
    and @doubts == progress.doubts
    and progress.aside == @aside
}

// Whether it's as it was saved, but for the action that had started, which has the next doubt.
pub spec fn Firing.resumes(self, progress: Progress, started: Size?) -> Bool {
  @has_names_of(progress)
    and @owes_alerts == progress.owes_alerts
    and @doubts == progress.doubts + Int(started is not none)
    and (if progress.aside is some(aside) { @aside == aside } else { @aside.is_fresh() })
    and @statuses.size == progress.statuses.size
    and every index, status in @statuses {
      if started == index {
        status.has_doubt(Doubt(@doubts))
      } else {
        status == progress.statuses[index]
      }
    }
}

// Whether `progress` still has what `start` recorded, and what this call's actions have done.
pub spec fn omits_nothing(progress: Progress, start: Firing) -> Bool {
  progress.statuses.size == start.statuses.size
    and progress.doubts >= start.doubts
    and progress.aside == start.aside
    and every index, status in progress.statuses {
      (start.is_waiting(index) or status == start.statuses[index])
        and (status is :done or run(index: index) never returned _)
        and (status is not :waiting or run(index: index) never failed :in_doubt(_))
    }
}

pub spec fn Firing.is_fresh(self) -> Bool {
  not @owes_alerts and every status in @statuses { status is :waiting }
}

pub spec fn Aside.is_fresh(self) -> Bool {
  not @owes_alerts and every status in @statuses { status is :waiting }
}

// Whether the next layer's progress is just what `aside` has.
pub spec fn Firing.is_at(self, aside: Aside) -> Bool {
  @statuses == aside.statuses and @owes_alerts == aside.owes_alerts
}

// Whether `statuses` are those that `start` had, with this call's successes added.
pub spec fn has_only_successes(statuses: [Status], start: Firing) -> Bool {
  statuses.size == start.statuses.size and every index, status in statuses {
    status == if run(index: index) returned _ { :done } else { start.statuses[index] }
  }
}

pub spec fn Firing.is_waiting(self, index: Int) -> Bool {
  0 <= index < @statuses.size and @statuses[index] is :waiting
}

pub spec fn Firing.has_succeeded(self, index: Int) -> Bool {
  0 <= index < @statuses.size and @statuses[index] is :done
}

pub spec fn Firing.has_doubt(self, index: Int, doubt: Doubt) -> Bool {
  0 <= index < @statuses.size and @statuses[index].has_doubt(doubt)
}

spec fn Firing.have_succeeded_before(self, index: Int) -> Bool {
  every earlier in 0..index { @has_succeeded(earlier) }
}

pub spec fn Firing.is_held_by_doubt(self) -> Bool {
  any index, status in @statuses { index <= @lay_index and status is :in_doubt(_, _) }
}

pub spec fn Firing.is_open(self, doubt: Doubt) -> Bool {
  any status in @statuses { status.has_doubt(doubt) }
}

// Whether each action that had succeeded or was in doubt still has that status.
pub spec fn Firing.remembers(self, earlier: Firing) -> Bool {
  @statuses.size == earlier.statuses.size
    and every index, status in earlier.statuses { status is :waiting or @statuses[index] == status }
}

// Whether each open doubt was open for the same action before, or else has a number that's new.
pub spec fn Firing.reuses_no_doubt_of(self, earlier: Firing) -> Bool {
  @statuses.size == earlier.statuses.size
    and @doubts >= earlier.doubts
    and every index, status in @statuses {
      if status is :in_doubt(doubt, _) {
        status == earlier.statuses[index] or Int(doubt) > earlier.doubts
      }
    }
}

// Whether it still has what `start` recorded, and has added this call's successes and doubts.
spec fn Firing.has_recorded_calls(self, start: Firing, layer: Int) -> Bool {
  @remembers(start)
    and @aside == start.aside
    and @reuses_no_doubt_of(start)
    and @has_told_doubts(layer)
    and (every run(_, index, request) returned _ {
      request.layer == layer and @has_succeeded(index)
    })
    and (every run(_, index, request) failed fault {
      if fault is :in_doubt(_) { request.layer == layer and not @is_waiting(index) }
    })
}

// Whether each action that has stopped waiting since `start` was run, and ended as its status says.
pub spec fn Firing.has_changed_only_by_runs(self, start: Firing) -> Bool {
  every index in 0..@statuses.size {
    if start.is_waiting(index) {
      match @statuses[index] {
        :waiting => true
        :done => run(index: index) returned _
        :in_doubt(_, _) => run(index: index) failed :in_doubt(_)
      }
    }
  }
}

// Whether each doubt that this call has told of is open, under that number and for that action.
pub spec fn Firing.has_told_doubts(self, layer: Int) -> Bool {
  every Firing.fire_once(_, index, request) returned outcome {
    if outcome is some(failure) and failure.fault is :in_doubt(_) {
      request.layer == layer and failure.doubt is some(doubt) and @has_doubt(index, doubt)
    }
  }
}

// Whether `failure` names this action, which hasn't succeeded, and gives its doubt if it has one.
spec fn Firing.is_shown_as(self, index: Int, failure: FailedAction) -> Bool {
  0 <= index < @statuses.size and failure.name == @actions[index].name and match @statuses[index] {
    :waiting => failure.doubt is none and failure.fault is not :in_doubt(_)
    :in_doubt(doubt, _) => failure.doubt == doubt and failure.fault is :in_doubt(_)
    :done => false
  }
}

// Whether `failed` has each alert before `end` that hasn't succeeded, and nothing else.
spec fn Firing.are_alerts_shown(self, failed: [FailedAction], end: Int) -> Bool {
  (every alert in @lay_index + 1..end {
    @has_succeeded(alert) or any failure in failed { @is_shown_as(alert, failure) }
  })
    and (every failure in failed {
      any alert in @lay_index + 1..end { @is_shown_as(alert, failure) }
    })
}

// Whether a hold's cause is the first action that hasn't succeeded, and it lists the alerts owed.
pub spec fn Firing.is_explained_by(self, held: Held) -> Bool {
  opaque
  (any index in 0..=@lay_index {
    @have_succeeded_before(index) and @is_shown_as(index, held.cause)
  })
    and if @owes_alerts {
      @are_alerts_shown(held.failed_alerts, @statuses.size)
    } else {
      held.failed_alerts.is_empty()
    }
}

// Whether an action up to `lay_sheet` has failed with `magazine_empty` in this call.
pub spec fn found_empty(start: Firing) -> Bool {
  any run(_, index, _) failed :magazine_empty { index <= start.lay_index }
}

// Whether this call has tried each alert before `end` that was waiting at its start.
pub spec fn tried_alerts(start: Firing, end: Int) -> Bool {
  every alert in start.lay_index + 1..end {
    not start.is_waiting(alert) or run(index: alert) called
  }
}
