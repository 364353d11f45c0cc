// Watches a stack of cartons being built, and fires stored actions when it needs a tie sheet.
// The main call, `Stack.report_layer`, is in clearing.stet.

pub module

must only panic explicitly

part clearing, storing, terms

import runs
import ./cancels
import ./firing { Firing, OtherLayer }
import ./loads { Below, Load }
import ./patterns { Layer }
import ./progress { Status }
import ./records { Record }
import ./saving { Journal, OwedSaves }

pub type Millimeters = patterns.Millimeters
pub type Pallet = patterns.Pallet
pub type Corner = patterns.Corner
pub type Carton = patterns.Carton
pub type Pattern = patterns.Pattern
pub type BadPattern = patterns.BadPattern

pub type Action = firing.Action
pub type Actions = firing.Actions
pub type Request = firing.Request
pub type Fault = firing.Fault
pub type Doubt = firing.Doubt
pub type FailedAction = firing.FailedAction
pub type Held = firing.Held

pub type Saver = saving.Saver
pub type NotSaved = saving.NotSaved
pub type BadRecord = records.BadRecord

// N. It can't be 0, since even the layer on a sheet counts as one.
pub type ColumnLimit = Int where it >= 1

pub data Product {
  name: Text,
  pallet: Pallet,
  column_limit: ColumnLimit,
  min_overlap: Millimeters = patterns.default_min_overlap,
}

// The leave to place a layer. Layers are numbered from 1.
pub data Clearance { layer: Int, is_locked: Bool, is_on_sheet: Bool }

// It's unique, since a copy could fire a layer's actions a second time.
pub unique type Stack {
  pub readonly id: Text,
  pub readonly product: Product,
  pub readonly layers: Size,
  // How many unlocked layers in a row are at the top.
  pub readonly unlocked: Size,
  pub readonly has_sheet_on_top: Bool,
  top: Layer?,
  below: Below?,
  firing: Firing,
  saver: Saver?,
  owed: OwedSaves,
}
  claim @as_load().is_sound(@firing)
  claim if @owed.after_restore or @owed.after_take_back { @saver is not none }
  // A stack keeps what it was made with, so the action at `lay_index` is always `lay_sheet`.
  claim every pub method {
    @id == old @id and @product == old @product and @firing.has_actions_of(old @firing)
  }
  claim every pub method { identical(@saver, old @saver) }
  // A doubt's number never passes to another action, and a doubt that's closed opens again only by
  // a clearance or a take-back. Each of those claims just which doubts it brings back.
  claim every pub method {
    if @layers == old @layers {
      @firing.reuses_no_doubt_of(old @firing)
    } else {
      @firing.doubts >= old @firing.doubts
    }
  }
  // Only a clearance or a take-back changes what a take-back would go back to.
  claim every pub method {
    if @layers == old @layers { @below == old @below and @firing.other == old @firing.other }
  }
  // Only a take-back can go astray, and only a save makes up for it.
  claim every pub method except [take_back] {
    old @owed.after_take_back or not @owed.after_take_back
  }
  claim every pub method {
    if old @owed.after_take_back and not @owed.after_take_back { @is_saved() }
  }
  // No call on a restored stack succeeds until that stack has been saved once.
  claim every pub method {
    @owed.after_restore == (old @owed.after_restore and saving.save never returned _)
  }
  claim every pub method { fails or not @owed.after_restore }

// A report that was refused, and changed nothing.
pub type BadReport =
  | wrong_layer(Int)
  | unknown_pattern(Text)
  | pattern_changed(Text)
  | lookup_cut_short
  | doubt_not_open(Doubt)

BadReport is Shown {
  fn text(self) -> Text {
    match self {
      :wrong_layer(next) => "the next layer is number {next}"
      :unknown_pattern(name) => "the product has no pattern named {name}"
      :pattern_changed(name) => "the pattern {name} has changed since the layer was cleared"
      :lookup_cut_short => "a cancel or a deadline cut the pattern's lookup short"
      :doubt_not_open(doubt) => "doubt {Int(doubt)} isn't open"
    }
  }
}

// A take-back that was refused, and changed nothing.
pub type BadTakeBack =
  | nothing_to_take_back
  | not_last_layer(Int)
  | sheet_on_top
  | sheet_in_doubt(Doubt)

BadTakeBack is Shown {
  fn text(self) -> Text {
    match self {
      :nothing_to_take_back => "no layer can be taken back until another has been cleared"
      :not_last_layer(last) => "the layer that was cleared last is number {last}"
      :sheet_on_top => "the layer has a sheet on top, so it must have been placed"
      :sheet_in_doubt(doubt) => "the layer may have a sheet on top (doubt {Int(doubt)})"
    }
  }
}

// Runs the code that watches a line. Actions are kept only as long as this call, so make them and
// their stacks inside it. Provide the ports that they use outside it.
pub fn watch<R: Owned, E>(work: scope fn() -> R fails E) -> R fails E { runs.keeping(work) }

// With a saver, the stack is saved before each action, and before a call gives a new clearance or a
// hold, or accepts a sheet on top, an answer or a take-back. A refusal saves nothing, and a repeat
// saves only after a restore or a take-back that failed to save. Making the stack saves nothing
// either, so call `save` if it replaces an old record.
pub fn Stack.new(
  take id: Text,
  take product: Product,
  take actions: Actions,
  take saver: Saver? = none,
) -> Stack uses nothing {
  claim result.layers == 0 and result.unlocked == 0 and not result.has_sheet_on_top
  claim result.id == old id and result.product == old product and result.top is none
  claim result.firing.holds(old actions) and result.firing.next.is_fresh()
  claim identical(result.saver, old saver)
  claim result.below is none and result.firing.other.is_fresh() and not result.owed.after_take_back
  claim not result.owed.after_restore

  Stack.of(Load.empty(id, product), Firing.new(actions), saver, OwedSaves {})
}

// Picks the pallet `id` up from the last record that its saver stored. It runs nothing, and saves
// nothing. An action that had started, with no outcome saved, is in doubt under the next number.
pub fn Stack.restore(id: Str, record: [u8], take actions: Actions, take saver: Saver) -> Stack
    fails BadRecord uses nothing {
  claim never panics
  claim if succeeds { result.id == id }
  claim if fails :other_pallet(owner) {
    owner != id and any records.decode returned some(saved) { saved.load.id == owner }
  }

  claim if fails :other_actions {
    any records.decode returned some(saved) { saved.load.id == id }
  }

  claim if succeeds {
    result.firing.holds(old actions)
      and result.saver is some(own)
      and identical(own, old saver)
      and not result.owed.after_take_back
      and result.owed.after_restore
      and any records.decode returned some(saved) {
        result.has_load(saved.load) and result.firing.resumes(saved.firing, saved.started)
      }
  }

  Record { load, firing: saved_firing, started } = records.decode(record) else fail :damaged
  if load.id != id { fail :other_pallet(load.id) }
  other_layer: OtherLayer = if load.below is none { :above_next } else { :top }
  resumed = Firing.restore(actions, saved_firing, started, other_layer) else fail :other_actions
  Stack.of(load, resumed, saver, OwedSaves { after_restore: true })
}

// Records a sheet that was laid by hand or by the robot's own recipe. It has to name the layer that
// will stand on it, or a late report would reset the count higher up, where there's no sheet.
pub fn Stack.report_sheet(edit self, under_layer: Int) fails BadReport | NotSaved uses tasks {
  spec is_repeat = old @top is some(top) and under_layer == old @layers and top.is_on_sheet
  spec saves = under_layer == old @layers + 1 or (is_repeat and old @owed.after_restore)

  claim identical(@firing, old @firing) and @top == old @top
  claim (fails NotSaved) == (saving.save failed _)
  claim if @saver is none or not saves { saving.save never called }
  claim if succeeds and saves { @is_saved() }
  claim if under_layer == old @layers + 1 {
    if saving.save failed _ {
      identical(self, old self)
    } else {
      succeeds and @unlocked == 0 and @has_sheet_on_top and @layers == old @layers
    }
  } else {
    (if saves and succeeds { @has_state_of(old self) } else { identical(self, old self) })
      and succeeds == (is_repeat and saving.save never failed _)
  }

  if @top is some(top) and under_layer == @layers and top.is_on_sheet {
    if @owed.after_restore { @save() }
    return
  }

  @check_is_next(under_layer)
  backup = @backup()
  @unlocked = 0
  @has_sheet_on_top = true
  @save_or_revert(backup)
}

// Answers a doubt that a hold gave, once someone has found out whether its action took effect. The
// action runs again only if it didn't. A late or repeated answer is refused.
pub fn Stack.resolve(edit self, doubt: Doubt, took_effect: Bool) fails BadReport | NotSaved
    uses tasks {
  claim succeeds == ((old @firing).is_open(doubt) and saving.save never failed _)
  claim (fails NotSaved) == (saving.save failed _)
  claim if @saver is none or not (old @firing).is_open(doubt) { saving.save never called }
  claim if fails { identical(self, old self) } else { not @firing.is_open(doubt) and @is_saved() }
  claim @layers == old @layers
    and @top == old @top
    and @firing.next.owes_alerts == old @firing.next.owes_alerts

  // The doubt is settled as the caller says, and no other action is touched.
  claim every index, status in old @firing.next.statuses {
    @firing.next.statuses[index]
      == if succeeds and status.has_doubt(doubt) {
        if took_effect { :done } else { :waiting }
      } else {
        status
      }
  }

  claim @has_sheet_on_top == (old @has_sheet_on_top or @firing.is_sheet_laid())
  claim @unlocked == if @firing.is_sheet_laid() { 0 } else { old @unlocked }
  claim if @firing.is_sheet_laid() and not (old @firing).is_sheet_laid() {
    took_effect and (old @firing).next.statuses[@firing.lay_index].has_doubt(doubt)
  }

  backup = @backup()
  if not @firing.resolve(doubt, took_effect) { fail :doubt_not_open(doubt) }
  if @firing.is_sheet_laid() {
    @unlocked = 0
    @has_sheet_on_top = true
  }

  @save_or_revert(backup)
}

// Takes back the layer that was cleared last, if it wasn't placed. It can then be reported again,
// with any pattern. A sheet that was under it stays on top, and no action that may have taken
// effect, for it or for the layer above, is forgotten.
pub fn Stack.take_back(edit self, layer: Int) fails BadTakeBack | NotSaved uses tasks {
  spec sheet = (old @firing).next.statuses[(old @firing).lay_index]
  spec is_allowed = old @below is not none
    and layer == old @layers
    and not old @has_sheet_on_top
    and sheet is :waiting

  claim firing.run never called and look_up never called
  claim succeeds == (is_allowed and saving.save never failed _)
  claim (fails NotSaved) == (saving.save failed _)
  claim if @saver is none or not is_allowed { saving.save never called }

  // A refusal changes nothing, and the reason that it gives is true.
  claim if fails BadTakeBack(reason) {
    identical(self, old self) and match reason {
      :nothing_to_take_back => @below is none
      :not_last_layer(last) => last == @layers and layer != last
      :sheet_on_top => @has_sheet_on_top
      :sheet_in_doubt(doubt) => sheet.has_doubt(doubt)
    }
  }

  claim if fails NotSaved { @has_state_of(old self) and @owed.after_take_back }

  // The stack goes back to what the layer was put on, and is saved like that.
  claim if succeeds {
    old @below is some(below)
      and old @top is some(top)
      and @layers == layer - 1
      and @top == below.top
      and @unlocked == below.unlocked
      and @has_sheet_on_top == top.is_on_sheet
      and @below is none
      and @is_saved()
      and not @owed.after_take_back
  }

  // Nothing that the actions did is forgotten, for that layer or the one above.
  claim if succeeds {
    @firing.next == old @firing.other and @firing.other == old @firing.next
  }

  (some(top), some(below)) = (@top, @below) else fail BadTakeBack.nothing_to_take_back
  if layer != @layers { fail BadTakeBack.not_last_layer(@layers) }
  if @has_sheet_on_top { fail BadTakeBack.sheet_on_top }
  if @firing.sheet_doubt() is some(doubt) { fail BadTakeBack.sheet_in_doubt(doubt) }

  backup = @backup()
  @layers -= 1
  @unlocked = below.unlocked
  @has_sheet_on_top = top.is_on_sheet
  @top = below.top
  @below = none
  @firing.step_down()
  @save_or_revert(backup) catch e {
    @owed.after_take_back = true
    fail e
  }
}

// Saves the stack at once, if it has a saver. Call it on a new stack that replaces an old record,
// or a restart may bring the old one back.
pub fn Stack.save(edit self) fails NotSaved uses tasks {
  claim saving.save.calls.size == Int(@saver is not none)
  claim fails == (saving.save failed _)
  claim firing.run never called and look_up never called
  claim if succeeds { @is_saved() and @has_state_of(old self) } else { identical(self, old self) }
  claim if @saver is none { identical(self, old self) }
  claim if succeeds { not @owed.after_restore and not @owed.after_take_back }

  // It saves even if nothing has changed, since an earlier save that failed may have been stored.
  if @saver is some(saver) { saving.save(saver, @record()) }
  @owed = OwedSaves {}
}

fn Stack.check_is_next(self, layer: Int) fails BadReport {
  if layer != @layers + 1 { fail :wrong_layer(@layers + 1) }
}
