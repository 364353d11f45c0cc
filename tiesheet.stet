// Watches a stack of cartons being built, and fires stored actions when it needs a tie sheet.

pub module

must only panic explicitly

import runs
import ./cancels
import ./firing { Firing, OtherLayer }
import ./loads { Below, Load }
import ./patterns { Layer }
import ./progress { Status }
import ./records { Record }
import ./saving { Journal }

pub type Millimeters = patterns.Millimeters
pub type Pallet = patterns.Pallet
pub type Corner = patterns.Corner
pub type Carton = patterns.Carton
pub type Pattern = patterns.Pattern
pub type BadPattern = patterns.BadPattern

pub type Action = firing.Action
pub type Actions = firing.Actions
pub type Request = firing.Request
pub type Fault = firing.Fault
pub type Doubt = firing.Doubt
pub type FailedAction = firing.FailedAction
pub type Held = firing.Held

pub type Saver = saving.Saver
pub type NotSaved = saving.NotSaved
pub type BadRecord = records.BadRecord

// N. It can't be 0, since even the layer on a sheet counts as one.
pub type ColumnLimit = Int where it >= 1

pub data Product {
  name: Text,
  pallet: Pallet,
  column_limit: ColumnLimit,
  min_overlap: Millimeters = patterns.default_min_overlap,
}

// The leave to place a layer. Layers are numbered from 1.
pub data Clearance { layer: Int, is_locked: Bool, is_on_sheet: Bool }

// It's unique, since a copy could fire a layer's actions a second time.
pub unique type Stack {
  pub readonly id: Text,
  pub readonly product: Product,
  pub readonly layers: Size = 0,
  // How many unlocked layers in a row are at the top.
  pub readonly unlocked: Size = 0,
  pub readonly has_sheet_on_top: Bool = false,
  top: Layer? = none,
  // It's kept from a clearance until a take-back.
  below: Below? = none,
  firing: Firing,
  saver: Saver?,
  // Whether a take-back whose save failed may be what's stored.
  has_stray_take_back: Bool = false,
  // Whether it was restored, and hasn't been saved since. Its record may be from a save that never
  // finished, which a power cut could still undo.
  owes_save: Bool = false,
}
  claim @unlocked <= @product.column_limit and @unlocked <= @layers
  claim if @has_sheet_on_top { @unlocked == 0 }
  claim if @firing.is_sheet_laid() { @has_sheet_on_top }
  claim (@top is none) == (@layers == 0)
  claim (@firing.other_layer is :top) == (@below is not none)
  // What's below the top layer is a pallet that keeps those rules, and that gave the count.
  claim if @below is some(below) {
    @top is some(top)
      and below.unlocked <= @product.column_limit
      and below.unlocked < @layers
      and (if top.is_on_sheet {
        below.unlocked == 0
      } else {
        @firing.other.statuses[@firing.lay_index] is not :done
      })
      and (below.top is none) == (@layers == 1)
      and (@has_sheet_on_top or @unlocked == if top.is_locked { 0 } else { below.unlocked + 1 })
  } else {
    @firing.other.statuses[@firing.lay_index] is :waiting
  }
  claim if @has_stray_take_back or @owes_save { @saver is not none }
  // A stack keeps what it was made with, so the action at `lay_index` is always `lay_sheet`.
  claim every pub method {
    @id == old @id and @product == old @product and @firing.has_actions_of(old @firing)
  }
  claim every pub method { identical(@saver, old @saver) }
  // A doubt's number never passes to another action, and a doubt that's closed opens again only by
  // a clearance or a take-back. Each of those claims just which doubts it brings back.
  claim every pub method {
    if @layers == old @layers {
      @firing.reuses_no_doubt_of(old @firing)
    } else {
      @firing.doubts >= old @firing.doubts
    }
  }
  // Only a clearance or a take-back changes what a take-back would go back to.
  claim every pub method {
    if @layers == old @layers { @below == old @below and @firing.other == old @firing.other }
  }
  // Only a take-back can go astray, and only a save makes up for it.
  claim every pub method except [take_back] { old @has_stray_take_back or not @has_stray_take_back }
  claim every pub method {
    if old @has_stray_take_back and not @has_stray_take_back { @is_saved() }
  }
  // No call on a restored stack succeeds until that stack has been saved once.
  claim every pub method {
    @owes_save == (old @owes_save and saving.save never returned _)
  }
  claim every pub method { fails or not @owes_save }

// A report that was refused, and changed nothing.
pub type BadReport =
  | wrong_layer(Int)
  | unknown_pattern(Text)
  | pattern_changed(Text)
  | lookup_cut_short
  | doubt_not_open(Doubt)

BadReport is Shown {
  fn text(self) -> Text {
    match self {
      :wrong_layer(next) => "the next layer is number {next}"
      :unknown_pattern(name) => "the product has no pattern named {name}"
      :pattern_changed(name) => "the pattern {name} has changed since the layer was cleared"
      :lookup_cut_short => "a cancel or a deadline cut the pattern's lookup short"
      :doubt_not_open(doubt) => "doubt {Int(doubt)} isn't open"
    }
  }
}

// A take-back that was refused, and changed nothing.
pub type BadTakeBack =
  | nothing_to_take_back
  | not_last_layer(Int)
  | sheet_on_top
  | sheet_in_doubt(Doubt)

BadTakeBack is Shown {
  fn text(self) -> Text {
    match self {
      :nothing_to_take_back => "no layer can be taken back until another has been cleared"
      :not_last_layer(last) => "the layer that was cleared last is number {last}"
      :sheet_on_top => "the layer has a sheet on top, so it must have been placed"
      :sheet_in_doubt(doubt) => "the layer may have a sheet on top (doubt {Int(doubt)})"
    }
  }
}

// Runs the code that watches a line. Actions are kept only as long as this call, so make them and
// their stacks inside it. Provide the ports that they use outside it.
pub fn watch<R: Owned, E>(work: scope fn() -> R fails E) -> R fails E { runs.keeping(work) }

// With a saver, each call saves the stack before it answers. Making the stack saves nothing,
// so call `save` if it replaces an old record.
pub fn Stack.new(
  take id: Text,
  take product: Product,
  take actions: Actions,
  take saver: Saver? = none,
) -> Stack uses nothing {
  claim result.layers == 0 and result.unlocked == 0 and not result.has_sheet_on_top
  claim result.id == old id and result.product == old product and result.top is none
  claim result.firing.holds(old actions) and result.firing.next.is_fresh()
  claim identical(result.saver, old saver)
  claim result.below is none and result.firing.other.is_fresh() and not result.has_stray_take_back
  claim not result.owes_save

  Stack { id, product, firing: Firing.new(actions), saver }
}

// Picks the pallet `id` up from the last record that its saver stored. It runs nothing, and saves
// nothing. An action that had started, with no outcome saved, is in doubt under the next number.
pub fn Stack.restore(id: Str, record: [u8], take actions: Actions, take saver: Saver) -> Stack
    fails BadRecord uses nothing {
  claim never panics
  claim if succeeds { result.id == id }
  claim if fails :other_pallet(owner) {
    owner != id and any records.decode returned some(saved) { saved.load.id == owner }
  }

  claim if fails :other_actions {
    any records.decode returned some(saved) { saved.load.id == id }
  }

  claim if succeeds {
    result.firing.holds(old actions)
      and result.saver is some(own)
      and identical(own, old saver)
      and not result.has_stray_take_back
      and result.owes_save
      and any records.decode returned some(saved) {
        result.has_load(saved.load) and result.firing.resumes(saved.firing, saved.started)
      }
  }

  Record { load, firing: saved_firing, started } = records.decode(record) else fail :damaged
  if load.id != id { fail :other_pallet(load.id) }
  other_layer: OtherLayer = if load.below is none { :above_next } else { :top }
  Stack {
    id: load.id,
    product: load.product,
    layers: load.layers,
    unlocked: load.unlocked,
    has_sheet_on_top: load.has_sheet_on_top,
    top: load.top,
    below: load.below,
    firing: Firing.restore(actions, saved_firing, started, other_layer) else fail :other_actions,
    saver,
    owes_save: true,
  }
}

// Call this before each layer is placed, and place it only if the call returns. If a sheet is due,
// it fires the actions first. To retry after `Held` or `NotSaved`, report the same layer again.
//
// `lookup` is given the names of the product and the pattern. A repeat of the report that was
// cleared last gets the same answer if its cartons are the same, and isn't counted again.
pub fn Stack.report_layer<E>(
  edit self,
  layer: Int,
  pattern_name: Str,
  lookup: readonly fn(Str, Str) -> Pattern? fails E,
) -> Clearance fails BadReport | Held | NotSaved | E uses tasks {
  spec is_next = layer == old @layers + 1
  spec is_repeat = (old self).is_top(layer, pattern_name)
  spec saves_repeat = is_repeat and (old @has_stray_take_back or old @owes_save)

  // Only the next layer changes or fires anything. One that isn't a repeat either is refused.
  claim if not is_next {
    (if saves_repeat and succeeds { @has_state_of(old self) } else { identical(self, old self) })
      and firing.run never called
      and (is_repeat or (fails BadReport.wrong_layer(next) and next == @layers + 1))
  }

  // A repeat gets the same answer if the cartons are the same, and is otherwise refused as changed.
  claim if is_repeat and look_up returned some(_) {
    if found_top(old self) {
      succeeds or (saves_repeat and fails NotSaved)
    } else {
      fails BadReport.pattern_changed(name) and name == pattern_name
    }
  }

  // The pattern is looked up once, and nothing happens unless it's found.
  claim look_up.calls.size == Int(is_next or is_repeat)
  claim before look_up(product, name, _) { product == (old @product).name and name == pattern_name }
  claim if not look_up returned some(_) { fails and identical(self, old self) }

  // Any clearance is for the cartons that the pattern's name gives at this report.
  claim if succeeds { found_top(self) }

  // A new layer is judged by that pattern, which is kept for judging the one after.
  claim every look_up returned found {
    if is_next and succeeds and found is some(pattern) {
      result.is_locked == (old self).is_interlock(pattern)
        and @top is some(top)
        and top.pattern() == pattern
        and top.pattern_name == pattern_name
    }
  }

  // It fails as not saved just when a save fails. The next three claims allow for that.
  claim (fails NotSaved) == (saving.save failed _)

  // A layer that needs no sheet is cleared, and fires nothing.
  claim before firing.run { found_sheet_due(old self) }
  claim every look_up returned found {
    if is_next and found is some(pattern) {
      if (old self).needs_sheet(pattern) {
        if succeeds { result.is_on_sheet } else { fails Held | NotSaved }
      } else {
        if succeeds { result.is_on_sheet == old @has_sheet_on_top } else { fails NotSaved }
      }
    }
  }

  // One that needs a sheet is cleared just when `lay_sheet` succeeds, and is held only by an action
  // that fails or is in doubt.
  claim not (is_next and found_sheet_due(old self))
    or succeeds == (firing.run(index: @firing.lay_index) returned _ and saving.save never failed _)
  claim not (is_next and found_sheet_due(old self))
    or succeeds
    or (old @firing).is_held_by_doubt()
    or firing.run failed _
    or saving.save failed _

  // A layer is counted only once, and in its turn.
  claim @layers == old @layers + Int(succeeds and layer == old @layers + 1)
  claim if succeeds {
    layer == @layers
      and result.layer == layer
      and @top is some(top)
      and result.is_locked == top.is_locked
      and result.is_on_sheet == top.is_on_sheet
  }

  claim if @layers == old @layers {
    @top == old @top
      and if firing.run(index: @firing.lay_index) returned _ {
        @unlocked == 0 and @has_sheet_on_top
      } else {
        @unlocked == old @unlocked and @has_sheet_on_top == old @has_sheet_on_top
      }
  } else {
    succeeds
      and not @has_sheet_on_top
      and @unlocked
        == if result.is_locked { 0 } else if result.is_on_sheet { 1 } else { old @unlocked + 1 }
  }

  // What the layer was put on is kept, for a take-back.
  claim if @layers > old @layers {
    @below is some(below)
      and below.top == old @top
      and succeeds
      and below.unlocked == if result.is_on_sheet { 0 } else { old @unlocked }
  }

  // The count is never reset for a sheet that wasn't laid.
  claim if succeeds and @layers > old @layers and result.is_on_sheet {
    old @has_sheet_on_top or firing.run(index: @firing.lay_index) returned _
  }

  // An action is told of this stack and its next layer.
  claim before firing.run(_, _, request) {
    is_next
      and request.layer == layer
      and request.stack == old @id
      and request.product == (old @product).name
  }

  // Only an action that's waiting is run, and only once.
  claim before firing.run(_, index, _) {
    (old @firing).is_waiting(index) and firing.run(index: index) never called
  }

  // Up to `lay_sheet`, an action runs only once all those before it have succeeded for this layer.
  // An alert runs only once one of those has found the magazine empty for this layer, and after the
  // earlier alerts.
  claim before firing.run(_, index, _) {
    if index <= (old @firing).lay_index {
      every earlier in 0..index {
        (old @firing).has_succeeded(earlier) or firing.run(index: earlier) returned _
      }
    } else {
      ((old @firing).next.owes_alerts or firing.found_empty(old @firing))
        and firing.tried_alerts(old @firing, index)
    }
  }

  // An empty magazine holds the layer, and is remembered until the layer is cleared.
  claim if firing.found_empty(old @firing) { fails Held | NotSaved }
  claim if @layers == old @layers {
    @firing.next.owes_alerts == ((old @firing).next.owes_alerts or firing.found_empty(old @firing))
  }

  // Until then, each hold tries every alert that's waiting, whatever its cause.
  claim if fails Held and @firing.next.owes_alerts {
    firing.tried_alerts(old @firing, @firing.next.statuses.size)
  }

  // A hold names what holds the layer now, and each alert that's owed, with their doubts.
  claim if fails Held(held) { @firing.is_explained_by(held) }

  // The alerts come last, and only in a report that holds the layer.
  claim every alert in @firing.lay_index + 1..@firing.next.statuses.size {
    fails Held | NotSaved or firing.run(index: alert) never called
  }

  claim before firing.run(_, index, _) {
    every later in index + 1..(old @firing).next.statuses.size {
      firing.run(index: later) never called
    }
  }

  // An action stops waiting only by being run, and what it did isn't carried over to the next
  // layer. That starts afresh, or after a take-back, from where it had got to.
  claim if @layers > old @layers {
    firing.has_only_successes(@firing.other.statuses, old @firing)
      and @firing.other.owes_alerts == old @firing.next.owes_alerts
      and if old @below is none {
        @firing.next == old @firing.other
      } else {
        @firing.next.is_fresh()
      }
  } else {
    @firing.has_changed_only_by_runs(old @firing)
  }

  // Until the layer is cleared, one that may have taken effect stops waiting, and stays so.
  claim every firing.run(_, index, request) returned _ {
    request.layer == old @layers + 1 and (@layers > old @layers or @firing.has_succeeded(index))
  }

  claim every firing.run(_, index, request) failed fault {
    if fault is :in_doubt(_) {
      request.layer == @layers + 1 and @layers == old @layers and not @firing.is_waiting(index)
    }
  }

  claim @layers > old @layers or @firing.remembers(old @firing)

  // The number that an action's doubt is given is the one that settles it.
  claim @firing.has_told_doubts(@layers + 1)

  // A refusal saves nothing, and nor does a stack with no saver. A repeat saves only after a
  // restore, or a take-back that failed to.
  claim before saving.save {
    old @saver is not none
      and if is_next { look_up returned some(_) } else { saves_repeat and found_top(old self) }
  }

  // Nothing is saved under another pallet's id.
  claim before saving.save(_, record) { record.load.id == old @id }

  // No action starts after a failed save, or until a record that says so has been saved.
  claim before firing.run(_, index, _) {
    saving.save never failed _
      and (old @saver is none
        or (last saving.save(_, record) returned _ and record.started == index))
  }

  // A clearance or a hold is given only once the stack has been saved as it now is.
  claim if (is_next or saves_repeat) and (succeeds or fails Held) {
    @is_saved() and not @has_stray_take_back
  }

  // Any record may be the last, even if its save fails. So each has all that the actions have done,
  // or else counts a layer that may be placed.
  claim before saving.save(_, record) {
    if record.load.layers == old @layers {
      (old self).has_load(record.load)
        and firing.omits_nothing(record.firing, old @firing)
        and record.firing.owes_alerts
          == ((old @firing).next.owes_alerts or firing.found_empty(old @firing))
    } else {
      record.load.layers == layer
        and (not found_sheet_due(old self) or firing.run(index: (old @firing).lay_index) returned _)
    }
  }

  if layer != @layers or @top?.pattern_name != pattern_name { @check_is_next(layer) }
  pattern =
    look_up(@product.name, pattern_name, lookup) else fail BadReport.unknown_pattern(pattern_name)

  if @top is some(top) and layer == @layers {
    if not pattern.matches(top.pattern(), @product.pallet) {
      fail BadReport.pattern_changed(pattern_name)
    }

    clearance = Clearance { layer, is_locked: top.is_locked, is_on_sheet: top.is_on_sheet }

    // Without this save, a restart could forget a layer that was placed on this answer.
    if @has_stray_take_back or @owes_save { @save() }
    return clearance
  }

  @add_layer(pattern_name, pattern)
}

// This is the only call of the lookup. Claims name it, since they can't name a parameter's calls.
fn look_up<E>(
  product: Str,
  name: Str,
  lookup: readonly fn(Str, Str) -> Pattern? fails E,
) -> Pattern? fails BadReport | E {
  match cancels.observe(() => lookup(product, name)) {
    :whole(:answer(found)) => found
    :whole(:failure(failure)) => fail failure
    // Part of a pattern could pass for an interlock, or for a fault in the product data.
    :cut_short(_) => fail BadReport.lookup_cut_short
  }
}

// Whether this layer can never be next again.
internal spec fn Stack.is_final(self, layer: Int) -> Bool {
  layer < @layers or (layer == @layers and @below is none)
}

spec fn Stack.other_layer(self) -> Int {
  if @firing.other_layer is :top { @layers } else { @layers + 2 }
}

// How far an action has got for a layer that isn't final.
internal spec fn Stack.status(self, layer: Int, index: Int) -> Status {
  if not 0 <= index < @firing.next.statuses.size { return :waiting }
  if layer == @layers + 1 { return @firing.next.statuses[index] }
  if layer == @other_layer() { @firing.other.statuses[index] } else { :waiting }
}

// Whether this doubt has been raised, and can never open again.
internal spec fn Stack.is_closed(self, doubt: Doubt) -> Bool {
  Int(doubt) <= @firing.doubts
    and not @firing.is_open(doubt)
    and every status in @firing.other.statuses { not status.has_doubt(doubt) }
}

// Whether both have the same layers, and the same top one, with its cartons and clearance.
internal spec fn Stack.has_layers_of(self, other: Stack) -> Bool {
  @layers == other.layers and @top == other.top
}

internal spec fn Stack.lay_index(self) -> Int { @firing.lay_index }

// Whether it differs from `earlier` at most in what it knows of the stored record.
spec fn Stack.has_state_of(self, earlier: Stack) -> Bool {
  @layers == earlier.layers
    and @unlocked == earlier.unlocked
    and @has_sheet_on_top == earlier.has_sheet_on_top
    and @top == earlier.top
    and @below == earlier.below
    and identical(@firing, earlier.firing)
}

spec fn Stack.is_top(self, layer: Int, pattern_name: Str) -> Bool {
  @top is some(top) and layer == @layers and pattern_name == top.pattern_name
}

spec fn Stack.is_interlock(self, pattern: Pattern) -> Bool {
  @top is some(below) and pattern.locks_into(below.pattern(), @product.pallet, @product.min_overlap)
}

spec fn Stack.needs_sheet(self, pattern: Pattern) -> Bool {
  not @is_interlock(pattern) and @unlocked + 1 > @product.column_limit
}

// Whether the lookup has given a pattern that needs a sheet in this call.
spec fn found_sheet_due(stack: Stack) -> Bool {
  any look_up returned found { found is some(pattern) and stack.needs_sheet(pattern) }
}

// Whether the lookup has given the top layer's cartons in this call.
spec fn found_top(stack: Stack) -> Bool {
  any look_up returned found {
    found is some(pattern)
      and stack.top is some(top)
      and patterns.is_same_layer(pattern, top.pattern(), stack.product.pallet)
  }
}

spec fn Stack.has_load(self, load: Load) -> Bool {
  load.id == @id
    and load.product == @product
    and load.layers == @layers
    and load.unlocked == @unlocked
    and load.has_sheet_on_top == @has_sheet_on_top
    and load.top == @top
    and load.below == @below
}

// Whether this call's last save succeeded, and was of the stack as it is now, if it has a saver.
spec fn Stack.is_saved(self) -> Bool {
  @saver is none
    or (last saving.save(_, record) returned _
      and record.started is none
      and @has_load(record.load)
      and @firing.is_saved_as(record.firing))
}

// Records a sheet that was laid by hand or by the robot's own recipe. It has to name the layer that
// will stand on it, or a late report would reset the count higher up, where there's no sheet.
pub fn Stack.report_sheet(edit self, under_layer: Int) fails BadReport | NotSaved uses tasks {
  spec is_repeat = old @top is some(top) and under_layer == old @layers and top.is_on_sheet
  spec saves = under_layer == old @layers + 1 or (is_repeat and old @owes_save)

  claim identical(@firing, old @firing) and @top == old @top
  claim (fails NotSaved) == (saving.save failed _)
  claim if @saver is none or not saves { saving.save never called }
  claim if succeeds and saves { @is_saved() }
  claim if under_layer == old @layers + 1 {
    if saving.save failed _ {
      identical(self, old self)
    } else {
      succeeds and @unlocked == 0 and @has_sheet_on_top and @layers == old @layers
    }
  } else {
    (if saves and succeeds { @has_state_of(old self) } else { identical(self, old self) })
      and succeeds == (is_repeat and saving.save never failed _)
  }

  if @top is some(top) and under_layer == @layers and top.is_on_sheet {
    if @owes_save { @save() }
    return
  }

  @check_is_next(under_layer)
  backup = @backup()
  @unlocked = 0
  @has_sheet_on_top = true
  @save_or_revert(backup)
}

// Answers a doubt that a hold gave, once someone has found out whether its action took effect. The
// action runs again only if it didn't. A late or repeated answer is refused.
pub fn Stack.resolve(edit self, doubt: Doubt, took_effect: Bool) fails BadReport | NotSaved
    uses tasks {
  claim succeeds == ((old @firing).is_open(doubt) and saving.save never failed _)
  claim (fails NotSaved) == (saving.save failed _)
  claim if @saver is none or not (old @firing).is_open(doubt) { saving.save never called }
  claim if fails { identical(self, old self) } else { not @firing.is_open(doubt) and @is_saved() }
  claim @layers == old @layers
    and @top == old @top
    and @firing.next.owes_alerts == old @firing.next.owes_alerts

  // The doubt is settled as the caller says, and no other action is touched.
  claim every index, status in old @firing.next.statuses {
    @firing.next.statuses[index]
      == if succeeds and status.has_doubt(doubt) {
        if took_effect { :done } else { :waiting }
      } else {
        status
      }
  }

  claim @has_sheet_on_top == (old @has_sheet_on_top or @firing.is_sheet_laid())
  claim @unlocked == if @firing.is_sheet_laid() { 0 } else { old @unlocked }
  claim if @firing.is_sheet_laid() and not (old @firing).is_sheet_laid() {
    took_effect and (old @firing).next.statuses[@firing.lay_index].has_doubt(doubt)
  }

  backup = @backup()
  if not @firing.resolve(doubt, took_effect) { fail :doubt_not_open(doubt) }
  if @firing.is_sheet_laid() {
    @unlocked = 0
    @has_sheet_on_top = true
  }

  @save_or_revert(backup)
}

// Takes back the layer that was cleared last, if it wasn't placed. It can then be reported again,
// with any pattern. A sheet that was under it stays on top, and no action that may have taken
// effect, for it or for the layer above, is forgotten.
pub fn Stack.take_back(edit self, layer: Int) fails BadTakeBack | NotSaved uses tasks {
  spec sheet = (old @firing).next.statuses[(old @firing).lay_index]
  spec is_allowed = old @below is not none
    and layer == old @layers
    and not old @has_sheet_on_top
    and sheet is :waiting

  claim firing.run never called and look_up never called
  claim succeeds == (is_allowed and saving.save never failed _)
  claim (fails NotSaved) == (saving.save failed _)
  claim if @saver is none or not is_allowed { saving.save never called }

  // A refusal changes nothing, and the reason that it gives is true.
  claim if fails BadTakeBack(reason) {
    identical(self, old self) and match reason {
      :nothing_to_take_back => @below is none
      :not_last_layer(last) => last == @layers and layer != last
      :sheet_on_top => @has_sheet_on_top
      :sheet_in_doubt(doubt) => sheet.has_doubt(doubt)
    }
  }

  claim if fails NotSaved { @has_state_of(old self) and @has_stray_take_back }

  // The stack goes back to what the layer was put on, and is saved like that.
  claim if succeeds {
    old @below is some(below)
      and old @top is some(top)
      and @layers == layer - 1
      and @top == below.top
      and @unlocked == below.unlocked
      and @has_sheet_on_top == top.is_on_sheet
      and @below is none
      and @is_saved()
      and not @has_stray_take_back
  }

  // Nothing that the actions did is forgotten, for that layer or the one above.
  claim if succeeds {
    @firing.next == old @firing.other and @firing.other == old @firing.next
  }

  (some(top), some(below)) = (@top, @below) else fail BadTakeBack.nothing_to_take_back
  if layer != @layers { fail BadTakeBack.not_last_layer(@layers) }
  if @has_sheet_on_top { fail BadTakeBack.sheet_on_top }
  if @firing.sheet_doubt() is some(doubt) { fail BadTakeBack.sheet_in_doubt(doubt) }

  backup = @backup()
  @layers -= 1
  @unlocked = below.unlocked
  @has_sheet_on_top = top.is_on_sheet
  @top = below.top
  @below = none
  @firing.step_down()
  @save_or_revert(backup) catch e {
    @has_stray_take_back = true
    fail e
  }
}

// Saves the stack at once, if it has a saver. Call it on a new stack that replaces an old record,
// or a restart may bring the old one back.
pub fn Stack.save(edit self) fails NotSaved uses tasks {
  claim saving.save.calls.size == Int(@saver is not none)
  claim fails == (saving.save failed _)
  claim firing.run never called and look_up never called
  claim if succeeds { @is_saved() and @has_state_of(old self) } else { identical(self, old self) }
  claim if @saver is none { identical(self, old self) }

  // It saves even if nothing has changed, since an earlier save that failed may have been stored.
  if @saver is some(saver) { saving.save(saver, @record()) }
  @has_stray_take_back = false
  @owes_save = false
}

fn Stack.check_is_next(self, layer: Int) fails BadReport {
  if layer != @layers + 1 { fail :wrong_layer(@layers + 1) }
}

fn Stack.add_layer(edit self, pattern_name: Str, take pattern: Pattern) -> Clearance
    fails Held | NotSaved {
  spec is_interlock = (old self).is_interlock(old pattern)
  spec is_due = (old self).needs_sheet(old pattern)

  claim if succeeds {
    result.is_locked == is_interlock and @top is some(top) and top.pattern() == old pattern
  }

  claim (fails NotSaved) == (saving.save failed _)
  claim @owes_save == (old @owes_save and saving.save never returned _)
  claim if not is_due { not fails Held and firing.run never called }
  claim if is_due {
    succeeds == (firing.run(index: @firing.lay_index) returned _ and saving.save never failed _)
  }

  claim if succeeds { firing.run never failed _ } else { @layers == old @layers }
  claim @firing.has_told_doubts(@layers + 1)
  claim if succeeds {
    firing.has_only_successes(@firing.other.statuses, old @firing)
      and @firing.other.owes_alerts == old @firing.next.owes_alerts
      and if old @below is none {
        @firing.next == old @firing.other
      } else {
        @firing.next.is_fresh()
      }
  } else {
    @firing.has_changed_only_by_runs(old @firing)
  }

  layer = @layers + 1
  is_locked = @locks(pattern)
  if not is_locked and @unlocked == @product.column_limit {
    request = Request { stack: @id, product: @product.name, layer }
    @firing.fire(request, @journal(), edit @owes_save) catch Held(held) {
      @save()
      fail held
    }

    @unlocked = 0
    @has_sheet_on_top = true
  }

  // This comes after the actions, since a failed save mustn't undo the record of what they did.
  backup = @backup()
  clearance = Clearance { layer, is_locked, is_on_sheet: @has_sheet_on_top }

  @firing.step_up()
  @below = Below { top: @top.take(), unlocked: @unlocked }
  @layers += 1
  @unlocked = if is_locked { 0 } else { @unlocked + 1 }
  @has_sheet_on_top = false
  @top = Layer.new(pattern_name, pattern, is_locked, clearance.is_on_sheet)
  @save_or_revert(backup)
  clearance
}

// The first layer has nothing to lock into.
fn Stack.locks(self, pattern: Pattern) -> Bool {
  @top is some(top) and pattern.locks_into(top.pattern(), @product.pallet, @product.min_overlap)
}

// A copy to go back to if a change can't be saved. A stack with no saver needs none.
fn Stack.backup(self) -> Stack? {
  if @saver is none { return none }
  Stack {
    id: @id,
    product: @product,
    layers: @layers,
    unlocked: @unlocked,
    has_sheet_on_top: @has_sheet_on_top,
    top: @top,
    below: @below,
    firing: @firing,
    saver: @saver,
    has_stray_take_back: @has_stray_take_back,
    owes_save: @owes_save,
  }
}

fn Stack.save_or_revert(edit self, take backup: Stack?) fails NotSaved {
  earlier = take backup else return
  @save() catch e {
    self = earlier
    fail e
  }
}

fn Stack.journal(self) -> Journal? { Journal { saver: try @saver, load: @load() } }

fn Stack.record(self) -> Record { Record { load: @load(), firing: @firing.saved() } }

fn Stack.load(self) -> Load {
  Load {
    id: @id,
    product: @product,
    layers: @layers,
    unlocked: @unlocked,
    has_sheet_on_top: @has_sheet_on_top,
    top: @top,
    below: @below,
  }
}
