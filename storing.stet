// How a stack goes into a record and comes out of one, and how a change that can't be saved is
// undone.

part of tiesheet

// This and `load` are the only code that goes through the pallet's fields. A stack can't just hold
// a `Load`, since callers read those fields from it. Every stack is made here, and its fields have
// no defaults, so a new one can't be overlooked.
fn Stack.of(take load: Load, take firing: Firing, take saver: Saver?, owed: OwedSaves) -> Stack {
  proved require load.is_sound(firing) and (saver is not none or not owed.any())

  claim result.has_load(old load) and identical(result.firing, old firing)
  claim identical(result.saver, old saver) and result.owed == owed

  Load { id, product, layers, unlocked, has_sheet_on_top, top, below } = take load
  Stack { id, product, layers, unlocked, has_sheet_on_top, top, below, firing, saver, owed }
}

fn Stack.load(self) -> Load {
  claim @has_load(result)

  Stack { id, product, layers, unlocked, has_sheet_on_top, top, below, .. } = self
  Load { id, product, layers, unlocked, has_sheet_on_top, top, below }
}

fn Stack.record(self) -> Record {
  claim @has_load(result.load) and @firing.is_saved_as(result.firing) and result.started is none

  Record { load: @load(), firing: @firing.saved() }
}

fn Stack.journal(self) -> Journal? { Journal { saver: try @saver, load: @load() } }

// A copy to go back to if a change can't be saved. A stack with no saver needs none.
fn Stack.backup(self) -> Stack? {
  claim if result is some(twin) { identical(twin, self) } else { @saver is none }

  if @saver is none { return none }
  Stack.of(@load(), @firing, @saver, @owed)
}

fn Stack.save_or_revert(edit self, take backup: Stack?) fails NotSaved {
  earlier = take backup else return
  @save() catch e {
    self = earlier
    fail e
  }
}
