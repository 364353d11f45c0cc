# Notes

## Open questions
There are none.

## What must always hold
1. No layer is cleared for placing if it would make more than N unlocked layers in a row. The sheet
   goes in first.
2. The count is zero after a sheet or an interlocking layer, and each unlocked layer adds exactly one.
3. No action, alerts included, takes effect twice for one layer of a stack, however often it fails and
   the layer is reported again, even after a take-back. One that's listed in two roles counts as two.
4. A new layer that needs no sheet fires nothing, and only a failed save holds it up once its pattern
   is found.
5. Whether a layer locks doesn't depend on the corner that either pattern is numbered from.
6. A carton that stands straight on another, or wholly on a larger one, is never taken for an
   interlock.
7. `lay_sheet` runs only once every `before_sheet` action has succeeded for the layer.
8. Nothing is decided on the word of an action, a lookup or a saver that a cancel or a deadline cut
   short.
9. An answer settles only the doubt that it was given for, however late or often it reaches its stack.
10. While a layer is held after an empty magazine, an alert that hasn't succeeded is never dropped from
    view, and is tried at each report unless it's in doubt. After a cancel it's only listed, and after a
    failed save it waits for the next report.
11. Rules 1 and 3 hold wherever a restart or a failed save falls, whether or not that save was stored.
12. With a saver, no action starts until a record that says so has been saved. No clearance or hold is
    given, and no sheet, answer or take-back accepted, until all that led to it has been saved.
13. A call whose save fails starts no further action, counts no layer, and takes no reported sheet or
    answer. It takes no layer back. What its actions did is remembered.
14. No restart or power cut loses a clearance, sheet, doubt, answer or save that the caller was told
    of, unless the caller has since asked to take it back or to replace the stack. No doubt's number
    passes to another doubt of that stack.
15. A record that's damaged or has other actions is refused, and no record causes a panic. One that was
    edited and given a new checksum may be accepted though no calls could lead to it, but one that's
    refused today stays refused.
16. After a take-back, the next layer is judged against the layer that's really below it, with the count
    that the pallet really has.
17. A restart never undoes a take-back that was accepted.
18. A clearance is given only for the cartons that the pattern's name gives at that report.
19. A restored stack is the pallet that the caller asked for.
20. No call on a restored stack succeeds until that stack has been saved once.

## Other rules
The owner has settled these as they stand:
- A layer locks only if *every* carton in it rests on at least two cartons below. So a pattern with an
  unbridged center carton gets sheets, and two towers side by side lock if each does.
- The first layer counts as one unlocked layer, as a column layer on a sheet does. A layer on a sheet
  counts as zero if its pattern locks into the one under the sheet, so a column of N + 1 can stand on
  a sheet that you reported.
- An action is run again for a layer only if it's known to have done nothing.
- Without a saver, the record of what has fired ends with its stack, so it doesn't outlast a panic or a
  restart.
- Sending an answer to the right pallet is the caller's job.
- Each program that imports the package grants it `tasks`, so that it can notice a cancel.
- A layer counts from the moment that it's cleared, until it's taken back. Only the last one cleared can
  be taken back, and not if it has a sheet on top. Another take-back needs another clearance first, and
  so does one after restoring a record from before there were take-backs.
- Keeping a stack's records in order is the saver's job.
- A held layer may be reported again with another pattern. If that one locks, the layer is cleared
  with no sheet, and any doubt about its actions is closed.
- An action that has succeeded isn't repeated for the layer, even if someone has since undone it, as
  by restarting a paused line. A magazine that's found empty again doesn't page again.
- A repeated report of the sheet under the top layer is accepted, and changes nothing.
- Cartons may overhang the pallet by any amount, so a pattern that's meant for another size of pallet
  isn't refused.
- An action that's cut short hasn't found the magazine empty, even if it says so. It's in doubt, and
  sets off no alerts.
- Every hold is saved, even one that repeats the last, and so is every report of a sheet on top. A
  repeated report of the sheet under the top layer saves only for rule 20.
- If `lay_sheet` succeeds and the save after it fails, the stack shows a sheet on top and a count of 0.
- A record that's found to be impossible is refused as damaged, even if it's of another pallet or for
  other actions.
- A record that counts more than 2^55 layers or doubts is impossible, since no stack lives that long.
- A take-back doesn't undo what the layer's actions did. A sheet that was laid for it stays on top, with
  a count of 0, and the stack remembers each action that succeeded or is in doubt.
- A layer can't be taken back while `lay_sheet` is in doubt for the next one.
- After a take-back whose save failed, a repeat of the last cleared report saves first, and can fail as
  not saved.
- Only the next layer's doubts are open. One that was closed without an answer, by a clearance or a
  take-back, opens again under its own number when its layer is next again.
- A layer can be taken back while the one above it is held. What the actions did for that one is kept
  for when it's next again, and so are the alerts that it's owed.
- A take-back that's sent again is refused, unless the layer has been cleared again in between.

The owner hasn't ruled on these:
- The save before an action counts as a restored stack's first (rule 20), even if that report then fails.
- A saver that's cut short and fails keeps its own reason, where a lookup doesn't.
