// The terms that a stack's claims are written in. None of this is built.

part of tiesheet

// Whether this layer can never be next again.
internal spec fn Stack.is_final(self, layer: Int) -> Bool {
  layer < @layers or (layer == @layers and @below is none)
}

spec fn Stack.other_layer(self) -> Int {
  if @firing.other_layer is :top { @layers } else { @layers + 2 }
}

// How far an action has got for a layer that isn't final.
internal spec fn Stack.status(self, layer: Int, index: Int) -> Status {
  if not 0 <= index < @firing.next.statuses.size { return :waiting }
  if layer == @layers + 1 { return @firing.next.statuses[index] }
  if layer == @other_layer() { @firing.other.statuses[index] } else { :waiting }
}

// Whether this doubt has been raised, and can never open again.
internal spec fn Stack.is_closed(self, doubt: Doubt) -> Bool {
  Int(doubt) <= @firing.doubts
    and not @firing.is_open(doubt)
    and every status in @firing.other.statuses { not status.has_doubt(doubt) }
}

// Whether both have the same layers, and the same top one, with its cartons and clearance.
internal spec fn Stack.has_layers_of(self, other: Stack) -> Bool {
  @layers == other.layers and @top == other.top
}

internal spec fn Stack.lay_index(self) -> Int { @firing.lay_index }

// Whether it differs from `earlier` at most in what it knows of the stored record.
spec fn Stack.has_state_of(self, earlier: Stack) -> Bool {
  @layers == earlier.layers
    and @unlocked == earlier.unlocked
    and @has_sheet_on_top == earlier.has_sheet_on_top
    and @top == earlier.top
    and @below == earlier.below
    and identical(@firing, earlier.firing)
}

// Whether the cleared layer's progress has been kept, with this call's successes, and the new next
// layer starts afresh, or after a take-back, from where it had got to.
spec fn Stack.has_stepped_up(self, start: Stack) -> Bool {
  firing.has_only_successes(@firing.other.statuses, start.firing)
    and @firing.other.owes_alerts == start.firing.next.owes_alerts
    and if start.below is none {
      @firing.next == start.firing.other
    } else {
      @firing.next.is_fresh()
    }
}

spec fn Stack.is_top(self, layer: Int, pattern_name: Str) -> Bool {
  @top is some(top) and layer == @layers and pattern_name == top.pattern_name
}

spec fn Stack.is_interlock(self, pattern: Pattern) -> Bool {
  @top is some(below) and pattern.locks_into(below.pattern(), @product.pallet, @product.min_overlap)
}

spec fn Stack.needs_sheet(self, pattern: Pattern) -> Bool {
  not @is_interlock(pattern) and @unlocked + 1 > @product.column_limit
}

// Whether the lookup has given a pattern that needs a sheet in this call.
spec fn found_sheet_due(stack: Stack) -> Bool {
  any look_up returned found { found is some(pattern) and stack.needs_sheet(pattern) }
}

// Whether the lookup has given the top layer's cartons in this call.
spec fn found_top(stack: Stack) -> Bool {
  any look_up returned found {
    found is some(pattern)
      and stack.top is some(top)
      and patterns.is_same_layer(pattern, top.pattern(), stack.product.pallet)
  }
}

// What's on the pallet. It's kept apart from `Stack.load`, which it checks.
spec fn Stack.as_load(self) -> Load {
  Load {
    id: @id,
    product: @product,
    layers: @layers,
    unlocked: @unlocked,
    has_sheet_on_top: @has_sheet_on_top,
    top: @top,
    below: @below,
  }
}

spec fn Stack.has_load(self, load: Load) -> Bool { load == @as_load() }

// Whether this call's last save succeeded, and was of the stack as it is now, if it has a saver.
spec fn Stack.is_saved(self) -> Bool {
  @saver is none
    or (last saving.save(_, record) returned _
      and record.started is none
      and @has_load(record.load)
      and @firing.is_saved_as(record.firing))
}
