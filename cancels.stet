// Tells whether the user's code had the chance to finish. A cancel or a deadline only ends its
// waits early, so it may carry on as usual with its work half done.

import tasks

// Returns what `work` does, as `:cut_short` if any of its waits may have been ended early. A
// failure is passed on unmarked, so have `work` return one that you'd act on.
pub fn observe<R: Owned, E>(work: fn() -> R fails E) -> tasks.Within<R> fails E {
  match tasks.within(forever, work) {
    // `within` doesn't see the waits in a cleanup, which end early too once its time has run out.
    :whole(answer) if not as_cleanup(() => tasks.is_canceled()) => :whole(answer)
    :whole(answer) | :cut_short(answer) => :cut_short(answer)
  }
}
