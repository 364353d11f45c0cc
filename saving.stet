// Hands a stack's record to the engineer's saver.

import ./cancels
import ./loads { Load }
import ./records { Record, SavedFiring }

// It's given a stack's id and a record, and returns once that's stored in place of the last one.
pub type Saver = later fn(Str, Str) fails NotSaved

// A save that failed. Its record may have been stored all the same.
pub data NotSaved { reason: Text }

NotSaved is Shown {
  fn text(self) -> Text { "the stack was not saved ({@reason})" }
}

// The two reasons that a repeated report may have to save, though it changes nothing. They differ
// in which repeats save, and in which saves settle them.
pub data OwedSaves {
  // The stack was restored, from a record that a power cut could still undo if its save never
  // finished. A repeat of a layer or of a sheet saves for this. Any save settles it, even the one
  // before an action.
  after_restore: Bool = false,
  // A take-back failed to save, and may be what's stored. Only a repeat of a layer saves for this,
  // since a take-back leaves the sheet in place. The save at the end of a call settles it, but
  // the one before an action doesn't.
  after_take_back: Bool = false,
}

pub fn OwedSaves.any(self) -> Bool { @after_restore or @after_take_back }

pub fn OwedSaves.settle_by(edit self, journal: Journal?) {
  if journal is some(Journal { has_saved: true, .. }) { @after_restore = false }
}

// Saves a stack while its actions fire. The load can't change until they're done.
pub data Journal { saver: Saver, load: Load, has_saved: Bool = false }

// Saves a record which says that this action is about to start.
pub fn Journal.save_start(edit self, take firing: SavedFiring, index: Size) fails NotSaved {
  claim @load == old @load and @has_saved == (old @has_saved or succeeds)

  // The load is handed back either way, so that it's moved and not copied for each action.
  record = Record { load: @load, firing, started: index }
  save(@saver, record) catch e {
    @load = record.load
    fail e
  }

  @load = record.load
  @has_saved = true
}

// Whether `journal` is as it was at the `start` of this call, but knows of any save since.
pub spec fn is_up_to_date(journal: Journal?, start: Journal?) -> Bool {
  if start is some(earlier) {
    journal is some(now)
      and identical(now.saver, earlier.saver)
      and now.load == earlier.load
      and now.has_saved == (earlier.has_saved or save returned _)
  } else {
    journal is none and save never called
  }
}

// Every record is saved through this. Claims name it, since they can't name a later function.
pub fn save(saver: Saver, record: Record) fails NotSaved {
  text = records.encode(record)

  match cancels.observe(() => saver(record.load.id, text)) {
    :whole(:answer(_)) => {}
    :whole(:failure(failure)) | :cut_short(:failure(failure)) => fail failure
    // One that's cut short may return as usual with nothing stored.
    :cut_short(:answer(_)) => fail NotSaved { reason: "it was cut short" }
  }
}
