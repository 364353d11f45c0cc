# Notes

## Open questions
1. **Should a saver be given a number that puts its records in order?** A save that timed out could
   still reach a database after a later one, and replace it. A stack that's restored from that could
   run an action twice. For now it's the saver's job to prevent that, as README.md says.

## What must always hold
1. No layer is cleared for placing if it would make more than N unlocked layers in a row. The sheet
   goes in first.
2. The count is zero after a sheet or an interlocking layer, and each unlocked layer adds exactly one.
3. No action, alerts included, takes effect twice for one layer of a stack, however often it fails and
   the layer is reported again.
4. A layer that needs no sheet fires nothing, and only a failed save holds it up once its pattern is
   found.
5. Whether a layer locks doesn't depend on the corner that either pattern is numbered from.
6. A carton that stands straight on another, or wholly on a larger one, is never taken for an
   interlock.
7. `lay_sheet` runs only once every `before_sheet` action has succeeded for the layer.
8. Nothing is decided on the word of an action, a lookup or a saver that a cancel or a deadline cut
   short.
9. An answer settles only the doubt that it was given for, however late or often it reaches its stack.
10. While a layer is held after an empty magazine, an alert that hasn't succeeded is never dropped from
    view, and is tried at each report unless it's in doubt. After a cancel it's only listed, and after a
    failed save it waits for the next report.
11. Rules 1 and 3 hold wherever a restart or a failed save falls, whether or not that save was stored.
12. With a saver, no action starts until a record that says so has been saved. No clearance or hold is
    given, and no sheet or answer accepted, until all that led to it has been saved.
13. A call whose save fails starts no further action, counts no layer, and takes no reported sheet or
    answer. What its actions did is remembered.
14. A restored stack never forgets a clearance, sheet, doubt or answer that the caller was told of, and
    no doubt's number passes to another doubt.
15. A record that's damaged, describes an impossible stack or has other actions is refused, and never
    with a panic.

## Other rules
The owner has settled these as they stand:
- A layer locks only if *every* carton in it rests on at least two cartons below. So a pattern with an
  unbridged center carton gets sheets, and two towers side by side lock if each does.
- The first layer counts as one unlocked layer, as a column layer on a sheet does. A layer on a sheet
  counts as zero if its pattern locks into the one under the sheet, so a column of N + 1 can stand on
  a sheet that you reported.
- An action is run again for a layer only if it's known to have done nothing.
- Without a saver, the record of what has fired ends with its stack, so it doesn't outlast a panic or a
  restart.
- Sending an answer to the right pallet is the caller's job.
- Each program that imports the package grants it `tasks`, so that it can notice a cancel.
- A layer counts from the moment that it's cleared, and can't be taken back.
- A held layer may be reported again with another pattern. If that one locks, the layer is cleared
  with no sheet, and any doubt about its actions is dropped.
- An action that has succeeded isn't repeated for the layer, even if someone has since undone it, as
  by restarting a paused line. A magazine that's found empty again doesn't page again.
- A repeated report of the sheet under the top layer is accepted, and changes nothing.
- Cartons may overhang the pallet by any amount, so a pattern that's meant for another size of pallet
  isn't refused.
- An action that's cut short hasn't found the magazine empty, even if it says so. It's in doubt, and
  sets off no alerts.

The owner hasn't ruled on these:
- Every hold is saved, even one that repeats the last, and so is every report of a sheet on top. A
  repeated report of the sheet under the top layer saves nothing.
- If `lay_sheet` succeeds and the save after it fails, the stack shows a sheet on top and a count of 0.
- A record that's both impossible and for other actions is refused as damaged.
- A record that counts more than 2^55 layers or doubts is impossible, since no stack lives that long.
