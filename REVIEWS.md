# Reviews

## 2027-01-07, at 0674cd0
Two small bugs. Neither lays a second sheet or lets the count pass N. A and B are README.md's patterns,
and N is 2.

### Bugs
**1. A kill during a save, and then a power cut, loses a clearance that the caller was given.** Seen
with the `save` and `open_stack` of README.md's second example, on `system.FakeDisk`.
- Input: clear layer 1. Report layer 2, and kill the process just before the last step of its `io.save`
  (`snapshot_at = 5`, `at_snapshot()`, `kill_process()`). Open the stack: it has 2 layers. Report
  layer 2, the first that isn't on the pallet, as README.md says to: it's cleared, so place it. Cut the
  power (`restart(0)`), and open the stack.
- Right answer: 2 layers. By NOTES.md's rule 14, a restored stack never forgets a clearance that the
  caller was told of, and by rule 12, none is given until it has been saved.
- What it did: the stack has 1 layer.
- The same happens with no kill in mid-save, if that save's second sync fails
  (`syncs_before_failure = 1`), so that the report fails as not saved, and the controller then restarts.
  After the power cut, layer 3 is refused with "the next layer is number 2", though layer 2 is on the
  pallet. Either way, the power has to fail before the disk has caught up by itself.

**2. A lookup that's cut short and then fails is reported as the lookup's own failure.**
- Input: a lookup that reads its cartons with 2 s of waiting, stops when a wait ends early, and ends
  with `Pattern.new(:front_left, cartons)`. Report layer 1 inside `tasks.limit_waits(1s, …)`.
- Right answer: `BadReport.lookup_cut_short`. README.md says that if the lookup was cut short, "its
  answer isn't used, and the report fails with" that, which tells the caller to report again.
- What it did: it failed with `BadPattern.no_cartons`, "the pattern has no cartons", which blames
  product data that's sound. A lookup that calls `io.read` after the deadline gives its `io.Error` in
  the same way. The stack is unchanged, and the next report clears the layer.

### For the owner to decide
Each was tried, and does what README.md or NOTES.md says, but could hurt.
1. **A repeat is matched by the pattern's name alone.** Clear A, A and B, restart, and change the
   product data so that the name B gives A's cartons. Layer 3 of B is cleared again as locked, with no
   lookup. If the robot places the new cartons, and layers 4 to 6 are A, six layers stand in a column
   with no sheet and no warning. Taking layer 3 back first avoids it, if the caller knows of the change.
2. **`before_sheet` isn't run again after a take-back** (open question 1). Layer 3 is held after "slow"
   has succeeded and "lay" has jammed. Take back 2, and clear it again. For layer 3, "lay" runs alone,
   though the line may have been sped up again to place layer 2.
3. **The stack can't be told that a sheet came off with a dropped layer.** Clear A, A and A, and take
   back 3. Layers 3 and 4 of A are cleared with no action, so if nobody replaces the sheet by hand, four
   layers stand in a column.
4. **A column of N + 1 can now stand on a sheet that the library laid.** You settled that for a sheet
   that's reported. Clear A, A and A, and take back 3. Layers 3, 4 and 5 of B are cleared on that sheet,
   since layer 3 "locks" into the layer under it.
5. **A message that's resent around a take-back is acted on.** A second "take back 2" that arrives after
   layer 2 has been cleared again takes it back, even if it has been placed. A late copy of the dropped
   layer's report counts that layer again. Both show up only when the next report is refused.
6. **A true answer to a doubt is refused while the layer under it is taken back.** "slow" is in doubt for
   layer 3, and layer 2 is taken back. The answer fails as "not open", as one that was already accepted
   does, and the same doubt holds layer 3 again later.

### What was tried, with nothing found
- Every record that calls and action outcomes can lead to, doubts' numbers aside, for N from 1 to 3 and
  up to N + 4 layers. All 326,000 restore, including those saved as an action starts.
- The 3,900 such records of the version before take-backs. Each restores and refuses a take-back. For
  N of 2 and 3, so far as N + 2 layers, the records that follow from them restore too.
- 21,000 random builds of 80 calls, against a separate model with its own geometry. They had random
  patterns, corners and carton orders, take-backs, sheets, answers, power cuts, and failed saves that
  were stored or lost.
- The largest N, lengths, offsets and layer numbers. Ids and names with quotes, newlines or accents.
  Records that are doubled, added to or nested 200,000 deep.
- Layers of 10,000 cartons, which take 0.1 s to report or restore, and of 40,000, which take 1 to 2 s.
- `sh slow/readme.sh`, which passes.

## 2027-01-07, a second look, at e190267
The code is as it was for the review above, so its two bugs are still open. One more turned up, which
is slight. A and B are README.md's patterns, and N is 2.

### Bugs
**1. Some records of an impossible stack are restored.** It takes a record that was edited and given a
new checksum. No stack was seen to write one.
- Input: with the actions of tests/cell.tests, clear A, B, B and B, and take back 4. In the stored record,
  change the first of `progress.statuses`, which is "slow", from `"waiting"` to `"done"`. Work out the
  CRC again, and restore it.
- Right answer: `BadRecord.damaged`, by NOTES.md's rule 15. The record says that layer 3 is unlocked, on
  no sheet, with a count of 1. So the count was 0 under it, no layer 3 could have made a column of 2, and
  nothing can have fired for layer 4.
- What it did: it restored the stack, with 3 layers and a count of 1. The next two layers were judged
  rightly. Of 123,000 records with one value changed that no calls led to, about 8,500 were accepted.

### For the owner to decide
Each was tried, and could hurt, though README.md and NOTES.md can be read to allow it.
1. **A record that's renamed or copied is saved under its old id.** With README.md's second example,
   clear two layers of "r1", and rename r1.stack to r2.stack, as for a pallet that's relabeled. "r2" lays
   the sheet for layer 3, and saves to r1.stack. After a restart it *lays that sheet again*. With a copy,
   it overwrites the other pallet's newer record. Nothing warns of either. README.md doesn't say that the
   id comes from the record, and its `open_stack` doesn't compare it with the one that was asked for.
2. **Nobody is paged for an empty magazine while saves fail.** If the disk fills as "lay" finds it empty,
   each report fails as not saved, and the line isn't paused. After a restart, the hold says only that
   "lay" is in doubt, and lists no alerts. They go out only once someone answers and "lay" runs again.
3. **A new stack for a fallen pallet doesn't outlast a restart until its first save.** Clear A, A, A and
   B. They all fall, so start a new stack with the same id, as README.md says, and restart. The old stack
   is back, and refuses layer 1. A caller that goes by `stack.layers + 1`, as the demo does, has three
   layers of A cleared on the bare pallet with no sheet.
4. **A clearance that was never given can use up the take-back.** Clear A and B. Report layer 3, whose
   save fails but is stored, and restart. If layer 2 was dropped, it can't be taken back, either before
   layer 3 is or after. Only a caller that reports a layer ahead would meet this.
5. **One action in two roles runs twice for a layer.** With the same "pause" in `before_sheet` and in
   `when_empty`, an empty magazine gives "pause, lay, pause". If that's a toggle, it restarts the line.
   NOTES.md's rule 3 doesn't say that each role counts as another action.
6. **Two live stacks for a pallet each lay the sheet,** as README.md warns. Neither notices the other.

### What was tried, with nothing found
- README.md's saver in a built program on a real disk: 1,300 pallets of 40 layers, with 2,600 kills at
  random times, 750 doubts answered and 920 take-backs. Each sheet was laid once, and no layer was lost.
- A record's file that's empty, has a newline added, is a folder or is a link out of the granted folder,
  and ids with a slash or of 245 bytes and more. Each fails with a message. Empty and dotted ids work.
- 23,000 interrupted reports, with 12 ways for the caller to cancel or set a deadline, such as from a
  cleanup or a race, and 16 ways to wrap a careless action, such as in a child task. Each laid one sheet.
- Every record that calls can lead to, with up to two doubts and a failure at each save, for N of 1, 2, 4
  and 5, up to two to four layers past N, with none to two `before_sheet` actions or alerts. All 186,000
  restore. So do 34,000 in or following from the older format, for N of 1 and 4.
- 300,000 pallets in one `watch`, each with its own actions and saver. They take 5 s, and memory stays at
  14 MB.
- A report inside `backoff.retry_any_failure`, and a doubt's reason of 10 MB across a restart.
