// Hands a stack's record to the engineer's saver.

import ./cancels
import ./loads { Load }
import ./records { Record }

// It's given a stack's id and a record, and returns once that's stored in place of the last one.
pub type Saver = later fn(Str, Str) fails NotSaved

// A save that failed. Its record may have been stored all the same.
pub data NotSaved { reason: Text }

NotSaved is Shown {
  fn text(self) -> Text { "the stack was not saved ({@reason})" }
}

// What it takes to save a stack while its actions fire. The load can't change until they're done.
pub data Journal { saver: Saver, load: Load }

// Every record is saved through this. Claims name it, since they can't name a later function.
pub fn save(saver: Saver, record: Record) fails NotSaved {
  text = records.encode(record)

  match cancels.observe(() => saver(record.load.id, text)) {
    :whole(:answer(_)) => {}
    :whole(:failure(failure)) | :cut_short(:failure(failure)) => fail failure
    // One that's cut short may return as usual with nothing stored.
    :cut_short(:answer(_)) => fail NotSaved { reason: "it was cut short" }
  }
}
