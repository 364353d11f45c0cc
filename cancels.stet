// Tells whether the user's code had the chance to finish. A cancel or a deadline only ends its
// waits early, so it may carry on as usual with its work half done.

import tasks

// Returns what `work` does, or none if it may have been cut short.
pub fn unless_cut_short<R: Owned, E>(work: fn() -> R fails E) -> R? fails E {
  :whole(answer) = tasks.within(forever, work) else return none

  // `within` doesn't see the waits in a cleanup, which end early too once its time has run out.
  if as_cleanup(() => tasks.is_canceled()) { return none }
  answer
}
