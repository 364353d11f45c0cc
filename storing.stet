// How a stack goes into a record and comes out of one, and how a change that can't be saved is
// undone.

part of tiesheet

// A copy to go back to if a change can't be saved. A stack with no saver needs none.
fn Stack.backup(self) -> Stack? {
  if @saver is none { return none }
  Stack {
    id: @id,
    product: @product,
    layers: @layers,
    unlocked: @unlocked,
    has_sheet_on_top: @has_sheet_on_top,
    top: @top,
    below: @below,
    firing: @firing,
    saver: @saver,
    has_stray_take_back: @has_stray_take_back,
    owes_save: @owes_save,
  }
}

fn Stack.save_or_revert(edit self, take backup: Stack?) fails NotSaved {
  earlier = take backup else return
  @save() catch e {
    self = earlier
    fail e
  }
}

fn Stack.journal(self) -> Journal? { Journal { saver: try @saver, load: @load() } }

fn Stack.record(self) -> Record { Record { load: @load(), firing: @firing.saved() } }

fn Stack.load(self) -> Load {
  Load {
    id: @id,
    product: @product,
    layers: @layers,
    unlocked: @unlocked,
    has_sheet_on_top: @has_sheet_on_top,
    top: @top,
    below: @below,
  }
}
