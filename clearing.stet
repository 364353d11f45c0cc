// A layer's report, from its lookup to its clearance.

part of tiesheet

// Call this before each layer is placed, and place it only if the call returns. If a sheet is due,
// it fires the actions first. To retry after `Held` or `NotSaved`, report the same layer again.
//
// `lookup` is given the names of the product and the pattern. A repeat of the report that was
// cleared last gets the same answer if its cartons are the same, and isn't counted again.
pub fn Stack.report_layer<E>(
  edit self,
  layer: Int,
  pattern_name: Str,
  lookup: readonly fn(Str, Str) -> Pattern? fails E,
) -> Clearance fails BadReport | Held | NotSaved | E uses tasks {
  spec is_next = layer == old @layers + 1
  spec is_repeat = (old self).is_top(layer, pattern_name)
  spec saves_repeat = is_repeat and (old @owed.after_take_back or old @owed.after_restore)

  // --- Refusals, repeats and the lookup ---

  // Only the next layer changes or fires anything. One that isn't a repeat either is refused.
  claim if not is_next {
    (if saves_repeat and succeeds { @has_state_of(old self) } else { identical(self, old self) })
      and firing.run never called
      and (is_repeat or (fails BadReport.wrong_layer(next) and next == @layers + 1))
  }

  // A repeat gets the same answer if the cartons are the same, and is otherwise refused as changed.
  claim if is_repeat and look_up returned some(_) {
    if found_top(old self) {
      succeeds or (saves_repeat and fails NotSaved)
    } else {
      fails BadReport.pattern_changed(name) and name == pattern_name
    }
  }

  // The pattern is looked up once, and nothing happens unless it's found.
  claim look_up.calls.size == Int(is_next or is_repeat)
  claim before look_up(product, name, _) { product == (old @product).name and name == pattern_name }
  claim if not look_up returned some(_) { fails and identical(self, old self) }

  // Any clearance is for the cartons that the pattern's name gives at this report.
  claim if succeeds { found_top(self) }

  // --- The count ---

  // A new layer is judged by that pattern, which is kept for judging the one after.
  claim every look_up returned found {
    if is_next and succeeds and found is some(pattern) {
      result.is_locked == (old self).is_interlock(pattern)
        and @top is some(top)
        and top.pattern() == pattern
        and top.pattern_name == pattern_name
    }
  }

  // A layer is counted only once, and in its turn.
  claim @layers == old @layers + Int(succeeds and layer == old @layers + 1)
  claim if succeeds {
    layer == @layers
      and result.layer == layer
      and @top is some(top)
      and result.is_locked == top.is_locked
      and result.is_on_sheet == top.is_on_sheet
  }

  claim if @layers == old @layers {
    @top == old @top
      and if firing.run(index: @firing.lay_index) returned _ {
        @unlocked == 0 and @has_sheet_on_top
      } else {
        @unlocked == old @unlocked and @has_sheet_on_top == old @has_sheet_on_top
      }
  } else {
    succeeds
      and not @has_sheet_on_top
      and @unlocked
        == if result.is_locked { 0 } else if result.is_on_sheet { 1 } else { old @unlocked + 1 }
  }

  // What the layer was put on is kept, for a take-back.
  claim if @layers > old @layers {
    @below is some(below)
      and below.top == old @top
      and succeeds
      and below.unlocked == if result.is_on_sheet { 0 } else { old @unlocked }
  }

  // The count is never reset for a sheet that wasn't laid.
  claim if succeeds and @layers > old @layers and result.is_on_sheet {
    old @has_sheet_on_top or firing.run(index: @firing.lay_index) returned _
  }

  // --- When the actions fire ---

  // A layer that needs no sheet fires nothing, and is cleared unless its save fails.
  claim before firing.run { found_sheet_due(old self) }
  claim every look_up returned found {
    if is_next and found is some(pattern) {
      if (old self).needs_sheet(pattern) {
        if succeeds { result.is_on_sheet } else { fails Held | NotSaved }
      } else {
        if succeeds { result.is_on_sheet == old @has_sheet_on_top } else { fails NotSaved }
      }
    }
  }

  // One that needs a sheet is cleared just when `lay_sheet` succeeds and no save fails. Only an
  // action that fails or is in doubt, or a failed save, stops it.
  claim not (is_next and found_sheet_due(old self))
    or succeeds == (firing.run(index: @firing.lay_index) returned _ and saving.save never failed _)
  claim not (is_next and found_sheet_due(old self))
    or succeeds
    or (old @firing).is_held_by_doubt()
    or firing.run failed _
    or saving.save failed _

  // An action is told of this stack and its next layer.
  claim before firing.run(_, _, request) {
    is_next
      and request.layer == layer
      and request.stack == old @id
      and request.product == (old @product).name
  }

  // Only an action that's waiting is run, and only once.
  claim before firing.run(_, index, _) {
    (old @firing).is_waiting(index) and firing.run(index: index) never called
  }

  // Up to `lay_sheet`, an action runs only once all those before it have succeeded for this layer.
  // An alert runs only once one of those has found the magazine empty for this layer, and after the
  // earlier alerts.
  claim before firing.run(_, index, _) {
    if index <= (old @firing).lay_index {
      every earlier in 0..index {
        (old @firing).has_succeeded(earlier) or firing.run(index: earlier) returned _
      }
    } else {
      ((old @firing).next.owes_alerts or firing.found_empty(old @firing))
        and firing.tried_alerts(old @firing, index)
    }
  }

  // No action runs after one that comes later in the order.
  claim before firing.run(_, index, _) {
    every later in index + 1..(old @firing).next.statuses.size {
      firing.run(index: later) never called
    }
  }

  // --- Holds and alerts ---

  // An empty magazine holds the layer, and is remembered until the layer is cleared.
  claim if firing.found_empty(old @firing) { fails Held | NotSaved }
  claim if @layers == old @layers {
    @firing.next.owes_alerts == ((old @firing).next.owes_alerts or firing.found_empty(old @firing))
  }

  // Until then, each hold tries every alert that's waiting, whatever its cause.
  claim if fails Held and @firing.next.owes_alerts {
    firing.tried_alerts(old @firing, @firing.next.statuses.size)
  }

  // A hold names what holds the layer now, and each alert that's owed, with their doubts.
  claim if fails Held(held) { @firing.is_explained_by(held) }

  // The alerts come last, and only in a report that holds the layer.
  claim every alert in @firing.lay_index + 1..@firing.next.statuses.size {
    fails Held | NotSaved or firing.run(index: alert) never called
  }

  // --- What's remembered of the actions ---

  // An action stops waiting only by being run, and what it did isn't carried over to the next
  // layer. That starts afresh, or after a take-back, from where it had got to.
  claim if @layers > old @layers {
    @has_stepped_up(old self)
  } else {
    @firing.has_changed_only_by_runs(old @firing)
  }

  // Until the layer is cleared, one that may have taken effect stops waiting, and stays so.
  claim every firing.run(_, index, request) returned _ {
    request.layer == old @layers + 1 and (@layers > old @layers or @firing.has_succeeded(index))
  }

  claim every firing.run(_, index, request) failed fault {
    if fault is :in_doubt(_) {
      request.layer == @layers + 1 and @layers == old @layers and not @firing.is_waiting(index)
    }
  }

  claim @layers > old @layers or @firing.remembers(old @firing)

  // The number that an action's doubt is given is the one that settles it.
  claim @firing.has_told_doubts(@layers + 1)

  // --- Saving ---

  // It fails as not saved just when a save fails.
  claim (fails NotSaved) == (saving.save failed _)

  // A refusal saves nothing, and nor does a stack with no saver. A repeat saves only after a
  // restore, or a take-back that failed to.
  claim before saving.save {
    old @saver is not none
      and if is_next { look_up returned some(_) } else { saves_repeat and found_top(old self) }
  }

  // Nothing is saved under another pallet's id.
  claim before saving.save(_, record) { record.load.id == old @id }

  // No action starts after a failed save, or until a record that says so has been saved.
  claim before firing.run(_, index, _) {
    saving.save never failed _
      and (old @saver is none
        or (last saving.save(_, record) returned _ and record.started == index))
  }

  // A clearance or a hold is given only once the stack has been saved as it now is.
  claim if (is_next or saves_repeat) and (succeeds or fails Held) {
    @is_saved() and not @owed.after_take_back
  }

  // Any record may be the last, even if its save fails. So each has all that the actions have done,
  // or else counts a layer that may be placed.
  claim before saving.save(_, record) {
    if record.load.layers == old @layers {
      (old self).has_load(record.load)
        and firing.omits_nothing(record.firing, old @firing)
        and record.firing.owes_alerts
          == ((old @firing).next.owes_alerts or firing.found_empty(old @firing))
    } else {
      record.load.layers == layer
        and (not found_sheet_due(old self) or firing.run(index: (old @firing).lay_index) returned _)
    }
  }

  repeated = @earlier_clearance(layer, pattern_name)
  if repeated is none { @check_is_next(layer) }
  pattern =
    look_up(@product.name, pattern_name, lookup) else fail BadReport.unknown_pattern(pattern_name)

  clearance = repeated else return @add_layer(pattern_name, pattern)
  if not @has_on_top(pattern) { fail BadReport.pattern_changed(pattern_name) }

  // Without this save, a restart could forget a layer that was placed on this answer.
  if @owed.any() { @save() }
  clearance
}

// The answer that this report was given before, if it repeats the one that was cleared last.
fn Stack.earlier_clearance(self, layer: Int, pattern_name: Str) -> Clearance? {
  top = try @top
  if layer != @layers or pattern_name != top.pattern_name { return none }
  Clearance { layer, is_locked: top.is_locked, is_on_sheet: top.is_on_sheet }
}

fn Stack.has_on_top(self, pattern: Pattern) -> Bool {
  @top is some(top) and pattern.matches(top.pattern(), @product.pallet)
}

// This is the only call of the lookup. Claims name it, since they can't name a parameter's calls.
fn look_up<E>(
  product: Str,
  name: Str,
  lookup: readonly fn(Str, Str) -> Pattern? fails E,
) -> Pattern? fails BadReport | E {
  match cancels.observe(() => lookup(product, name)) {
    :whole(:answer(found)) => found
    :whole(:failure(failure)) => fail failure
    // Part of a pattern could pass for an interlock, or for a fault in the product data.
    :cut_short(_) => fail BadReport.lookup_cut_short
  }
}

// Clears the next layer, after a sheet if one is due.
//
// Its two steps claim all that they do, so that `report_layer` is proved without reading their
// bodies. That proof is made again in each user's program, and is otherwise too long to be found.
// slow/readme.sh checks that it is.
fn Stack.add_layer(edit self, pattern_name: Str, take pattern: Pattern) -> Clearance
    fails Held | NotSaved {
  is_locked = @locks(pattern)
  if not is_locked and @unlocked == @product.column_limit { @lay_sheet() }
  clearance = Clearance { layer: @layers + 1, is_locked, is_on_sheet: @has_sheet_on_top }
  @put_on_top(Layer.new(pattern_name, pattern, is_locked, clearance.is_on_sheet))
  clearance
}

// Fires the next layer's actions, and returns once its sheet is on top.
fn Stack.lay_sheet(edit self) fails Held | NotSaved {
  spec start = old @firing

  // These pass on what `Firing.fire` claims.
  claim @firing.has_recorded_calls(start, @layers + 1) and @firing.has_changed_only_by_runs(start)
  claim @firing.has_actions_of(start) and @firing.other_layer == start.other_layer
  claim @firing.next.owes_alerts == (start.next.owes_alerts or firing.found_empty(start))
  claim if not start.is_sheet_laid() { succeeds == (firing.run(index: start.lay_index) returned _) }
  claim succeeds or start.is_held_by_doubt() or firing.run failed _ or saving.save failed _
  claim if succeeds {
    firing.run never failed _
      and Firing.fire_once never returned some(_)
      and firing.has_only_successes(@firing.next.statuses, start)
      and every alert in start.lay_index + 1..start.next.statuses.size {
        firing.run(index: alert) never called
      }
  }

  claim if fails Held and @firing.next.owes_alerts {
    firing.tried_alerts(start, start.next.statuses.size)
  }

  claim if fails Held(held) { @firing.is_explained_by(held) }

  // Only a sheet that was laid changes the pallet.
  claim if succeeds {
    @has_sheet_on_top and @unlocked == 0
  } else {
    @has_sheet_on_top == old @has_sheet_on_top and @unlocked == old @unlocked
  }

  // A hold is saved. The saves before the actions settle only what's owed after a restore.
  claim (fails NotSaved) == (saving.save failed _)
  claim @owed.after_restore == (old @owed.after_restore and saving.save never returned _)
  claim if fails Held {
    @is_saved() and not @owed.after_take_back
  } else {
    @owed.after_take_back == old @owed.after_take_back
  }

  request = Request { stack: @id, product: @product.name, layer: @layers + 1 }
  var journal = @journal()
  @firing.fire(request, edit journal) catch e {
    @owed.settle_by(journal)
    if e is Held(_) { @save() }
    fail e
  }

  @owed.settle_by(journal)
  @unlocked = 0
  @has_sheet_on_top = true
}

// Counts the next layer, or changes nothing if that can't be saved. It's apart from `lay_sheet`,
// since a failed save mustn't undo the record of what the actions did.
fn Stack.put_on_top(edit self, take layer: Layer) fails NotSaved {
  proved require layer.is_on_sheet == @has_sheet_on_top
  proved require layer.is_locked or @unlocked < @product.column_limit

  claim fails == (saving.save failed _)
  claim saving.save.calls.size == Int(@saver is not none)
  claim @id == old @id and @product == old @product and identical(@saver, old @saver)
  claim @firing.has_actions_of(old @firing) and @firing.doubts == old @firing.doubts
  claim if fails { identical(self, old self) } else { @is_saved() and @owed == OwedSaves {} }
  claim if succeeds {
    @layers == old @layers + 1
      and @top == old layer
      and @below == Below { top: old @top, unlocked: old @unlocked }
      and not @has_sheet_on_top
      and @unlocked == (if (old layer).is_locked { 0 } else { old @unlocked + 1 })
      and @firing.other == old @firing.next
      and if old @below is none {
        @firing.next == old @firing.other
      } else {
        @firing.next.is_fresh()
      }
  }

  backup = @backup()
  @firing.step_up()
  @below = Below { top: @top.take(), unlocked: @unlocked }
  @layers += 1
  @unlocked = if layer.is_locked { 0 } else { @unlocked + 1 }
  @has_sheet_on_top = false
  @top = layer
  @save_or_revert(backup)
}

// The first layer has nothing to lock into.
fn Stack.locks(self, pattern: Pattern) -> Bool {
  @top is some(top) and pattern.locks_into(top.pattern(), @product.pallet, @product.min_overlap)
}
