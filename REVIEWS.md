# Reviews

## 2027-01-07, at 0674cd0
Two small bugs. Neither lays a second sheet or lets the count pass N. A and B are README.md's patterns,
and N is 2.

### Bugs
**1. A kill during a save, and then a power cut, loses a clearance that the caller was given.** Seen
with the `save` and `open_stack` of README.md's second example, on `system.FakeDisk`.
- Input: clear layer 1. Report layer 2, and kill the process just before the last step of its `io.save`
  (`snapshot_at = 5`, `at_snapshot()`, `kill_process()`). Open the stack: it has 2 layers. Report
  layer 2, the first that isn't on the pallet, as README.md says to: it's cleared, so place it. Cut the
  power (`restart(0)`), and open the stack.
- Right answer: 2 layers. By NOTES.md's rule 14, a restored stack never forgets a clearance that the
  caller was told of, and by rule 12, none is given until it has been saved.
- What it did: the stack has 1 layer.
- The same happens with no kill in mid-save, if that save's second sync fails
  (`syncs_before_failure = 1`), so that the report fails as not saved, and the controller then restarts.
  After the power cut, layer 3 is refused with "the next layer is number 2", though layer 2 is on the
  pallet. Either way, the power has to fail before the disk has caught up by itself.

**2. A lookup that's cut short and then fails is reported as the lookup's own failure.**
- Input: a lookup that reads its cartons with 2 s of waiting, stops when a wait ends early, and ends
  with `Pattern.new(:front_left, cartons)`. Report layer 1 inside `tasks.limit_waits(1s, …)`.
- Right answer: `BadReport.lookup_cut_short`. README.md says that if the lookup was cut short, "its
  answer isn't used, and the report fails with" that, which tells the caller to report again.
- What it did: it failed with `BadPattern.no_cartons`, "the pattern has no cartons", which blames
  product data that's sound. A lookup that calls `io.read` after the deadline gives its `io.Error` in
  the same way. The stack is unchanged, and the next report clears the layer.

### For the owner to decide
Each was tried, and does what README.md or NOTES.md says, but could hurt.
1. **A repeat is matched by the pattern's name alone.** Clear A, A and B, restart, and change the
   product data so that the name B gives A's cartons. Layer 3 of B is cleared again as locked, with no
   lookup. If the robot places the new cartons, and layers 4 to 6 are A, six layers stand in a column
   with no sheet and no warning. Taking layer 3 back first avoids it, if the caller knows of the change.
2. **`before_sheet` isn't run again after a take-back** (open question 1). Layer 3 is held after "slow"
   has succeeded and "lay" has jammed. Take back 2, and clear it again. For layer 3, "lay" runs alone,
   though the line may have been sped up again to place layer 2.
3. **The stack can't be told that a sheet came off with a dropped layer.** Clear A, A and A, and take
   back 3. Layers 3 and 4 of A are cleared with no action, so if nobody replaces the sheet by hand, four
   layers stand in a column.
4. **A column of N + 1 can now stand on a sheet that the library laid.** You settled that for a sheet
   that's reported. Clear A, A and A, and take back 3. Layers 3, 4 and 5 of B are cleared on that sheet,
   since layer 3 "locks" into the layer under it.
5. **A message that's resent around a take-back is acted on.** A second "take back 2" that arrives after
   layer 2 has been cleared again takes it back, even if it has been placed. A late copy of the dropped
   layer's report counts that layer again. Both show up only when the next report is refused.
6. **A true answer to a doubt is refused while the layer under it is taken back.** "slow" is in doubt for
   layer 3, and layer 2 is taken back. The answer fails as "not open", as one that was already accepted
   does, and the same doubt holds layer 3 again later.

### What was tried, with nothing found
- Every record that calls and action outcomes can lead to, doubts' numbers aside, for N from 1 to 3 and
  up to N + 4 layers. All 326,000 restore, including those saved as an action starts.
- The 3,900 such records of the version before take-backs. Each restores and refuses a take-back. For
  N of 2 and 3, so far as N + 2 layers, the records that follow from them restore too.
- 21,000 random builds of 80 calls, against a separate model with its own geometry. They had random
  patterns, corners and carton orders, take-backs, sheets, answers, power cuts, and failed saves that
  were stored or lost.
- The largest N, lengths, offsets and layer numbers. Ids and names with quotes, newlines or accents.
  Records that are doubled, added to or nested 200,000 deep.
- Layers of 10,000 cartons, which take 0.1 s to report or restore, and of 40,000, which take 1 to 2 s.
- `sh slow/readme.sh`, which passes.
