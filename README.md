# tiesheet

This Stet package is for engineers whose robots stack cartons on pallets, a layer at a time. When several
layers stand straight on top of each other in columns, the pallet sways in transit. A **tie sheet**, or
just a sheet, is a flat sheet that's laid between two layers to hold those columns together. The package
watches each stack being built, and has a sheet laid whenever one is needed.

A layer **locks** if each of its cartons rests on at least two cartons below, as bricks do. Any other
layer is **unlocked**. The package keeps a **count** of the unlocked layers in a row, and you choose the
most that you'll allow, which is called **N**. You also supply each layer's **pattern**, which says where
its cartons stand, and the **actions** to run for a sheet, such as telling the robot to lay it.

You report each layer before the robot places it. If that layer would take the count past N, the package
first runs your actions. It then **clears** the layer, which means that you may place it. If an action
fails, it **holds** the layer instead, and you report it again once you've dealt with the cause.

## Building a stack
1. Make a program, if you don't have one, with `stet new line tool empty`, and go into its folder.
2. Add this package with `stet add PATH/TO/THIS/FOLDER plant/tiesheet`.
3. In package.stet, below the package's entry, add the indented line `may use tasks`. That lets it see
   that an action was canceled.
4. Put this in src/main.stet, and run it with `stet run`. Its N is `column_limit`, which is 2.

```stet
import plant/tiesheet { Action, Actions, Carton, Held, Pallet, Pattern, Product, Stack }

// Your product data. It may read a file or a database, and may fail, but can't change anything.
fn find_pattern(_product: Str, name: Str) -> Pattern? {
  cartons: List<Carton> = [
    Carton { x: 0, y: 0, length: 400, width: 800 },
    Carton { x: 400, y: 0, length: 800, width: 400 },
    Carton { x: 400, y: 400, length: 800, width: 400 },
  ]

  match name {
    "A" => Pattern.new(:front_left, cartons)
    "B" => Pattern.new(:front_right, cartons)
    else => none
  }
}

fn main() {
  tiesheet.watch(() => {
    actions = Actions {
      lay_sheet: Action { name: "lay", run: request => Console.print("sheet under {request.layer}") },
      when_empty: [Action { name: "page", run: request => Console.print("refill {request.stack}") }],
    }

    product = Product { name: "soap", pallet: Pallet { length: 1200, width: 800 }, column_limit: 2 }
    var stack = Stack.new("pallet 7", product, actions)
    for index, name in ["A", "A", "A", "B"] {
      clearance = stack.report_layer(index + 1, name, find_pattern) catch Held(held) {
        Console.print("{held}")  // Don't place it. Deal with the cause, and report it again.
        return
      }

      Console.print("place layer {clearance.layer}")
    }
  })
}
```

A third layer of A would make three unlocked layers in a row, so it gets a sheet. B locks into A, and
needs none. The program prints this:

```text
place layer 1
place layer 2
sheet under 3
place layer 3
place layer 4
```

demo/main.stet goes further, with a robot behind a port, a sheet magazine that runs out and a reply that's
lost. Run it from this folder with `stet run demo/main.stet`.

## What you can rely on
**These are proved,** for any calls that you make on one stack, from when it's made or restored:
- No layer is cleared that would take the count past N, until its sheet has been laid.
- The count is zero after a sheet or a layer that locks, and each unlocked layer adds exactly one.
- An action that has succeeded for a layer never runs again for it. Nor does one that may have, until you
  say that it had no effect.
- Whether a layer locks doesn't depend on the corner that either pattern is measured from.
- If you give the stack a way to save itself, it saves before each action and each new clearance.

**These are only tested:**
- If the stack saves itself, those rules also hold across restarts and power cuts, which lose nothing that
  you were told.
- A saved stack reads back as it was written, and a damaged one is refused.
- A cancel, a deadline or a panic has the effect that's described below.
- The package calls the functions that you gave it, and passes their answers on.

All of that relies on you and your actions telling the truth, since the package can't see the pallet. Read
[Limits](#limits) before you put it on a line. [What's proved, in full](#whats-proved-in-full) has the
exact statements.

## Layers
A pattern lists its cartons in millimeters from any corner of the pallet. To rest on a carton below, a
carton has to overlap it both ways by the product's `min_overlap`, which is 25 mm unless you set it. The
first layer has nothing to lock into, so it counts as one. A layer counts from the moment that it's
cleared, until you take it back.

| Call | What it does |
|-|-|
| `stack.report_layer(layer, pattern_name, lookup)` | It fires the actions if a sheet is due, and clears the layer. Call it *before* placing. Layers go 1, 2, 3…, and `lookup` is your function that finds a pattern by its name. |
| `stack.report_sheet(under_layer)` | It records a sheet that was laid by hand, or by the robot's recipe. A repeated report of the sheet under the top layer is accepted, and changes nothing. |
| `stack.resolve(doubt, took_effect)` | It says whether an action that's in doubt took effect (see [Actions](#actions)). It's refused if the doubt isn't open, so an answer is safe to resend. |
| `stack.take_back(layer)` | It takes back the layer that was cleared last, if that wasn't placed. It runs no action or lookup. |
| `stack.save()` | It saves the stack at once, if it has a saver (see [Saving and restoring](#saving-and-restoring)). Otherwise it does nothing. |
| `stack.layers`, `stack.unlocked` | These are the number of layers cleared so far, and the count. |
| `pattern.locks_into(below, pallet)` | This is the locking test by itself, for checking a recipe. |

**You can repeat the last report that was cleared.** The repeat looks its pattern up again, and gets the
same clearance if the same cartons stand in the same places, whatever their corner or order. If not, it
fails with `BadReport.pattern_changed`, so take the layer back and report it again. If the lookup fails or
finds nothing, the repeat fails as a first report would. None of those failures changes or saves anything.

## Actions
When a sheet is due, the actions in `before_sheet` fire in order, and then `lay_sheet`. If one fails,
`report_layer` fails with `Held`. To retry, report the layer again: the actions that succeeded are
skipped. The library never retries by itself.

| An action fails with | Meaning | On a retry |
|-|-|-|
| `:not_done(reason)` | It had no effect. | It runs again. |
| `:magazine_empty` | It had no effect, as there are no sheets left. The actions in `when_empty` then fire, such as a pause and a page. Those are called **alerts**. | It runs again. |
| `:in_doubt(reason)` | It may have taken effect, which is called a **doubt**. *Use this for a timeout.* | It's not run, and holds the layer until you call `resolve`. |

Each doubt has a number, which is in `held.cause.doubt` and in the hold's text. They go 1, 2, 3… on
each stack, and don't start again with a new layer. A doubt is open until it's answered or its layer
stops being the next one. Send `Int(doubt)` to an operator's panel, and answer with `Doubt(number)`. An
answer to one that isn't open fails with `BadReport.doubt_not_open`, and changes nothing.

Once the magazine has been found empty for a layer, every report that holds that layer ends by trying
the alerts, whatever holds it now. They go in order, skipping those that have succeeded or are in
doubt, so a page may come late, after a refill. A report that clears the layer or is refused runs
none, and they aren't carried over to the next layer.

**Look at `held.failed_alerts`,** which lists each alert that hasn't succeeded. Keep reporting the
layer, since only a report tries them again. One that's in doubt has its own `doubt`, so several may
be open at once. It runs again only after you answer that it had no effect, and never keeps a layer
from being cleared.

If the task that reports is canceled, or passes its deadline:
- No more actions start. They fail with `:not_done`. If the stack has a saver and that's cut short too,
  the report fails with `NotSaved` in place of its hold.
- An action that was cut short is in doubt, even if it returned as usual or said that it had no
  effect. To give one 5 s more, put its work in `as_cleanup`. If it ends later, it's in doubt too.
- If the lookup was cut short, the report fails with `BadReport.lookup_cut_short`, whatever the lookup
  returned or failed with. Nothing has changed, so report the layer again.

Actions may use ports and wait. Make them and their stacks inside `tiesheet.watch`, and provide their
ports outside it, with a `shared type` if the provider changes its own state.

## A dropped layer
If the robot drops a layer that was cleared, or now has another pattern ready for it, call
`stack.take_back(layer)`. The layers, the count and the top layer go back to what they were. Then report
the layer again, with any pattern.

**A sheet that was under the layer stays on top,** with a count of 0, and isn't laid again.

**What the actions did isn't undone,** for that layer or for a held one above it. When either is next
again, the actions that succeeded are skipped, its alerts are still owed, and any doubt that wasn't
answered opens again under its own number.

| `take_back` fails with | When |
|-|-|
| `BadTakeBack.nothing_to_take_back` | No layer has been cleared yet, or none since the last take-back. |
| `BadTakeBack.not_last_layer(last)` | You named another layer than the last one cleared. |
| `BadTakeBack.sheet_on_top` | The layer has a sheet on top, so it must have been placed. |
| `BadTakeBack.sheet_in_doubt(doubt)` | It may have one, as `lay_sheet` is in doubt. Answer that first. |
| `NotSaved` | The save failed. The layer still counts, so make the call again. |

## Saving and restoring
Give a new stack a **saver**, and you can pick its pallet up after a power cut or a panic. A saver is your
function that's handed the stack's id and a **record**, and returns once that's stored in place of the last
one. A record is one line of text, which doesn't grow with the layers. Keep it byte for byte, since it has
a checksum.

```stet
import io
import plant/tiesheet { Action, Actions, Carton, NotSaved, Pallet, Pattern, Product, Stack }

fn find_pattern(_product: Str, _name: Str) -> Pattern? {
  Pattern.new(:front_left, [Carton { x: 0, y: 0, length: 1200, width: 800 }])
}

fn file_of(id: Str) -> Path { "./{id}.stack" }

// After a power cut, `io.save` leaves the old record or the new one, and never a part.
fn save(id: Str, record: Str) {
  io.save(file_of(id), record) catch e { fail NotSaved { reason: "{e}" } }
}

fn actions() -> Actions {
  Actions {
    lay_sheet: Action { name: "lay", run: request => Console.print("sheet under {request.layer}") },
  }
}

// For a new pallet, or one that has fallen. Saving it at once replaces any old record.
fn start_stack(id: Str) -> Stack {
  product = Product { name: "tile", pallet: Pallet { length: 1200, width: 800 }, column_limit: 2 }
  var stack = Stack.new(id, product, actions(), saver: save)
  stack.save()
  stack
}

fn open_stack(id: Str) -> Stack {
  // Only a missing file means a new pallet. Any other failure is for an engineer to look at.
  record = io.read(file_of(id)) catch io.Error { reason: :missing, .. } { return start_stack(id) }
  Stack.restore(id, record, actions(), saver: save)
}

// One run of the controller. It starts at the first layer that isn't on the pallet.
fn run_controller(first: Int, last: Int) {
  tiesheet.watch(() => {
    var stack = open_stack("pallet 7")
    for layer in first..=last {
      clearance = stack.report_layer(layer, "slab", find_pattern)
      Console.print("place layer {clearance.layer}")
    }
  })
}

fn main() {
  run_controller(1, 3)
  Console.print("the power fails before layer 3 is placed")
  run_controller(3, 4)
  io.remove(file_of("pallet 7"))  // The pallet is finished.
}
```

That clears layer 3 twice, and lays its sheet once. To run it, add `may edit ./*.stack` to the `limits`
block in your package.stet. Its saver names a file after the id, so it fails for an id that has a slash or
is too long for a file's name.

The stack is saved before each action starts, and before a call gives a clearance or a hold, or accepts
a sheet, an answer or a take-back. Making a stack saves nothing, and nor does a refused call. A repeat
saves in just two cases:
- **No call on a restored stack succeeds until it has been saved once,** since its record may be from a
  save that never finished. Until then, a repeat of the last cleared report saves, and so does one of
  the sheet under the top layer.
- If a take-back has failed to save, and no call has saved the stack since, a repeat of the last cleared
  report saves. That take-back may have been stored, so the repeat saves over it.

**Call `stack.save()` on a new stack that replaces an old record,** as `start_stack` does. Until that
succeeds, a restart may bring the old stack back.

**If a save fails, the call fails with `NotSaved`,** which has the reason. That goes for `report_layer`,
`report_sheet`, `resolve`, `take_back` and `save`, and for a save that a cancel or a deadline cut short.
No more actions start, no layer is counted or taken back, and no sheet or answer is taken, so just make
the call again. What its actions did is remembered. A failing saver stops even a layer that needs no
sheet, and delays the alerts.

Give `Stack.restore` the id of the pallet that you want. It runs nothing and saves nothing. The
product's settings and the top two layers' cartons come from the record, and the doubts keep their
numbers. An action that had started, with no outcome saved, is in doubt under the next number. Report
the layer to see its hold, and answer as usual.

A restored stack can take back its last layer as the original could. If its record was saved by a version
without `take_back`, it can't until another layer has been cleared.

| `Stack.restore` fails with the first of | When |
|-|-|
| `BadRecord.damaged` | The record is damaged, is cut short, or is found to describe an impossible stack. |
| `BadRecord.other_pallet(id)` | It's of the pallet with that id, which isn't the one that you asked for. |
| `BadRecord.other_actions` | It was saved with actions that differ in name, role or order. |

## Limits
### Patterns and the count

**Two towers side by side count as locked** if each one locks within itself, though no carton ties
one to the other. They get no sheet, so check your patterns for that, and lay one by the recipe.

**A column of N + 1 can stand on a sheet.** A layer on a sheet counts as zero if its pattern locks into the
one under the sheet, and N more can stand on it. That can happen on a sheet that you reported, or on one
that was laid for a layer that you took back.

**The time grows with the square of a layer's cartons.** Reporting or restoring a layer of 10,000 takes about
0.1 s, and one of 40,000 takes 1 to 2 s.

### Actions

**An action that has succeeded isn't repeated for the layer,** even if someone has since undone it, as by
restarting a paused line. That holds after a take-back too, so `lay_sheet` may run without `before_sheet`,
though the line has been sped up again to replace the layer.

**An action that's listed in two roles counts as two actions.** With the same "pause" in `before_sheet`
and in `when_empty`, it can run twice for one layer, so don't make it a toggle.

**No alert goes out while saves fail,** even if the magazine is empty, so watch for `NotSaved` too. If the
controller restarts before the empty magazine has been saved, the hold says only that the action is in
doubt. The alerts then wait until you've answered, and it has found the magazine empty again.

**Every new stack numbers its doubts from 1.** Give an answer only to the pallet whose hold it's about.
Drop any that's still on its way when you call `Stack.new`, since it could settle the new stack's doubt
with that number. A restored stack carries the numbers on, so it's safe to resend an answer to that.

### Take-backs

**A take-back goes only one layer down.** If more than the top layer has fallen, start a new stack, call
`save` on it, and report what's really on the pallet.

**The stack can't be told that a sheet came off with a dropped layer.** It counts on that sheet, so put
another in its place by hand.

**Don't resend a message around a take-back.** A take-back that arrives after the layer has been cleared
again takes it back again, even if it has been placed. A late copy of the dropped layer's report counts
that layer again. Either shows up only when the next report is refused.

**A true answer is refused while the layer under its doubt is taken back.** It fails as not open, just as
one that was already accepted does. The doubt holds its layer again later, so answer it then.

**A clearance that you never heard of can use up the take-back.** Say that layer 3's save fails but is
stored, and the controller restarts. The restored stack has 3 layers, so you can take back layer 3, but
not layer 2, either before or afterward. You'll meet this only if you report a layer before the one under
it has been placed.

### Restarts

**Restore from the latest record only.** An older one doesn't know what has run since, and the library
can't tell that it's old. So a saver mustn't let a write that it gave up on land after a later one.

**Keep one live stack for a pallet.** Two would each fire the actions, and overwrite each other's
record.

**The last layer cleared may not have been placed yet.** You may not even have heard that it was
cleared, since a save that failed may have been stored. So after a restore, look at the pallet, and
report the first layer that isn't on it. If that's the one that was cleared, it gets the same
clearance, or is refused if it was cleared with another pattern, or the pattern has changed since. In
that case, take it back first. A take-back that failed to save may have been stored too, and
`stack.layers` shows whether it was. A power cut can still change that until the stack has been saved.

**A new stack doesn't know what the old one fired.** A stack with no saver is kept in memory only, so it
doesn't survive a restart, or a panic in an action or the lookup. To carry on with its pallet, report
the layers again in order, with `report_sheet` before each one that has a sheet under it, and for a
sheet on top. If the new stack has a saver and replaces an old record, call `save` on it first. To keep
the stack through an action's panic, have the action do its work in `tasks.isolated`, and fail with
`:in_doubt` on a `tasks.StopReport`.

**Don't edit a record.** One that was edited and given a new checksum may be accepted, though no calls
could lead to it. The impossible records that are refused today will stay refused, and none causes a
panic.

## What's proved, in full
Where these say that a layer is cleared, that an alert is tried or that a call succeeds, they mean
unless a save fails. After a cancel or a deadline, an action that's tried fails without starting.

**The count**
- The count of unlocked layers never passes N. It's zero after a sheet or a layer that locks, and
  each unlocked layer adds exactly one. A layer that locks counts as zero even on a sheet, so a
  column of N + 1 can stand on a sheet.
- `report_layer` looks the next layer's pattern up once, by the product's name and the one you gave.
  `is_locked` is the locking test's answer for that pattern on the stack's top layer.
- A layer that would pass N is cleared just when `lay_sheet` succeeds, and is held only if an action
  fails or is in doubt. Once its pattern is found, any other new layer is cleared and fires nothing.
  That includes one whose sheet you've reported or confirmed.
- A clearance is given only for the cartons that the lookup gave in that very report.
- A repeat of the last cleared report looks its pattern up once too. It gets the same clearance if the
  same cartons stand in the same places, whatever their corner or order, and is otherwise refused as
  changed. Any other layer out of turn is refused with no lookup. None of those changes the pallet or
  fires anything, and nor does a report whose pattern isn't found.

**The actions**
- A stack keeps the actions that you gave it, each in its role. `before_sheet` runs in order, and
  `lay_sheet` runs only after all of those have succeeded for the layer, or you've confirmed them.
- The alerts in `when_empty` fire only after one of those actions has found the magazine empty for the
  layer. From then on, each report that holds that layer ends by trying each alert once, in order,
  unless it has succeeded or is in doubt. Alerts run only in a report that fails with `Held` or
  `NotSaved`, and aren't carried over to the next layer.
- A hold's cause is the first of `before_sheet` and `lay_sheet` that hasn't succeeded. After an empty
  magazine it lists every alert that hasn't succeeded and no other, and before that it lists none.
  Each action that it names has its own doubt's number, if it's in doubt.
- Whatever calls you make on one stack, take-backs included, an action that has succeeded for a layer
  never runs again for it. Nor does one that's in doubt, unless you've since answered that very doubt
  with "no effect".

**Doubts**
- No two doubts on a stack share a number. A doubt keeps its number, and is open until it's answered or
  its layer stops being next. Only an unanswered one can open again, when its layer is next again after
  a take-back.
- `resolve` succeeds just when the doubt that it names is open. It settles that one as you say, and
  no other. If it's refused, it changes nothing.
- Whatever calls you make on one stack, at most one answer to a doubt is accepted.

**Taking a layer back**
- `take_back` succeeds just when it names the last layer cleared, there's been no take-back since, and
  there's no sheet on top or in doubt. The exception is a layer that was cleared by a version without
  `take_back`, which is always refused.
- It never runs an action or the lookup. A refusal gives a true reason, and changes and saves nothing.
- It brings back the layers, the top layer and the count as they were before the layer was cleared,
  whatever calls came in between. A sheet that was reported or laid under the layer is then on top, with
  a count of 0.
- It keeps what the actions did, and the alerts that are owed, for that layer and the one above.

**Saving and restoring**
- A stack keeps its saver. With one, an action starts only just after a record that names it has been
  saved, and never after a failed save in the same call.
- Before a call gives a new clearance or a hold, or accepts an answer, a take-back or a sheet on top, it
  saves the stack as it then is, with all that a take-back needs. A refused call saves nothing.
- No call on a restored stack succeeds until that stack has been saved once. After that, a repeated
  sheet under the top layer saves nothing. Nor does a repeat of the last cleared report, unless a
  take-back has failed to save and no call has saved the stack since. Then it saves before it answers.
- `save` saves the stack as it is, once, and changes nothing on the pallet. With no saver it does
  nothing.
- A call fails with `NotSaved` just when a save fails. It then counts no layer, takes none back, and
  takes no sheet or answer. An action that succeeded or ended in doubt in that call is still remembered.
- Each record that `report_layer` hands to the saver either counts the new layer, or has every success,
  open doubt and empty magazine so far for that layer. It counts a layer that needs a sheet only after
  `lay_sheet` has succeeded. That holds even if the save fails.
- A restored stack has the id that you asked for, and so does its record. A refusal as another pallet's
  names the id that's in the record, and only your own pallet's is refused for its actions.
- A restored stack has the actions and the saver that you gave, with the names and roles that were
  saved. It's just as its record says, except that an action which had started is in doubt under the
  next number. The rules above hold for it from then on, and no record makes `Stack.restore` panic.

**Patterns and locking**
- `Pattern.new` refuses a pattern just when it has no cartons or two of them overlap, and the two
  that it names do overlap.
- A layer locks just when each of its cartons overlaps two below by `min_overlap`, both ways.
- The answer is the same when either pattern is measured from another corner, or its cartons are
  numbered in another order.
- A layer never locks while one of its cartons stands wholly on another, which may be larger, or
  sticks out past it by less than `min_overlap`.

**Where the proofs stop**
- They rely on actions, the saver, and callers of `report_sheet`, `resolve` and `take_back`, telling the
  truth. So they take it that a record is safe from a power cut once its save has succeeded.
- They're about one `Stack`, from when it's made or restored. That the rules hold over a whole pallet,
  across restarts, is only tested, and so is that no restart or power cut loses what you were told. The
  compiler refuses code that copies a stack, or changes one from inside `tasks.isolated`, where it could
  outlive a panic.
- They cover what goes into a record, and not its text. It's only tested that the text reads back as it
  was written, that every record a stack saves is accepted, and that damaged ones and many impossible
  ones are refused.
- A claim can't name your functions, so these are about the helpers that call them: `look_up`,
  `firing.run` and `saving.save`. It's only tested that those call the function they should, that
  nothing else does, and that they pass on its answer unless it was cut short.
- They cover a lookup that may wait, fail or give any answer. They take it that neither it, an
  action nor the saver reports layers itself.

## What's only tested
Besides what's named just above, these are only tested:
- A cancel or a deadline has the described effect on an action, the lookup or a save.
- A panic has the described effect on a stack.
- Doubts are numbered in order, with no gaps.
- A `Held` has the right layer number and reasons, and lists its alerts in order.
- A failed lookup is reported as described, and damage is told of before a wrong pallet.
- The messages have the right wording.

Random builds are run against a model cell, and over a simulated link that loses and delays calls.
Careless actions and lookups are generated too, and interrupted at random times.
Other builds have saves fail and the power cut at every point, or crash on a simulated disk.
`stet test --scripts` runs the tests, `stet prove --thorough` checks the proofs, and `sh slow/readme.sh`
runs the examples above in a new program.

## What's checked at run time
`stet add` says that the package has 2 unproved guards that could panic. They're the counters of layers
and of doubts, `@layers += 1` in `Stack.put_on_top` and `@doubts += 1` in `Firing.fire_once`, which would
overflow after 2^56 on one stack. No number that you pass can set them off, since each only goes up by
one, for a layer that's cleared or an action that ends in doubt. A record that counts more than 2^55 of
either is refused as damaged.

N and every length have to be at least 1. That's checked at run time, by a panic, so pass numbers
from outside through `ColumnLimit.of` and `Millimeters.of`, which return none for a bad one.
