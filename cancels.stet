// Tells whether the user's code had the chance to finish. A cancel or a deadline only ends its
// waits early, so it may carry on as usual with its work half done.

import tasks

pub type Outcome<R, E> = answer(R) | failure(E)

// Returns how `work` ended, as `:cut_short` if any of its waits may have been ended early. It never
// fails, since a failure that was passed on wouldn't say whether it was cut short.
pub fn observe<R: Owned, E>(work: fn() -> R fails E) -> tasks.Within<Outcome<R, E>> {
  match tasks.within(forever, () => outcome_of(work)) {
    // `within` doesn't see the waits in a cleanup, which end early too once its time has run out.
    :whole(outcome) if not as_cleanup(() => tasks.is_canceled()) => :whole(outcome)
    :whole(outcome) | :cut_short(outcome) => :cut_short(outcome)
  }
}

fn outcome_of<R: Owned, E>(work: fn() -> R fails E) -> Outcome<R, E> {
  :answer(work() catch e { return :failure(e) })
}
