# Notes

## Open questions
There are none.

## What must always hold
1. No layer is cleared for placing if it would make more than N unlocked layers in a row. The sheet
   goes in first.
2. The count is zero after a sheet or an interlocking layer, and each unlocked layer adds exactly one.
   After a take-back, the next layer is judged against the layer that's really below it, with the count
   that the pallet really has.
3. No action, alerts included, takes effect twice for one layer of a stack, however often it fails and
   the layer is reported again, even after a take-back. It runs again only if it's known to have done
   nothing. One that's listed in two roles counts as two.
4. `lay_sheet` runs only once every `before_sheet` action has succeeded for the layer.
5. A new layer that needs no sheet fires nothing, and only a failed save holds it up once its pattern
   is found.
6. A clearance is given only for the cartons that the pattern's name gives at that report.
7. Whether a layer locks doesn't depend on the corner that either pattern is numbered from.
8. A carton that stands straight on another, or wholly on a larger one, is never taken for an
   interlock.
9. Nothing is decided on the word of an action, a lookup or a saver that a cancel or a deadline cut
   short.
10. An answer settles only the doubt that it was given for, however late or often it reaches its stack.
    No doubt's number passes to another doubt of that stack, even across a restart.
11. While a layer is held after an empty magazine, an alert that hasn't succeeded is never dropped from
    view, and is tried at each report unless it's in doubt. After a cancel it's only listed, and after a
    failed save it waits for the next report.
12. With a saver, no action starts until a record that says so has been saved. No clearance or hold is
    given, and no sheet, answer or take-back accepted, until all that led to it has been saved. So no
    call on a restored stack succeeds until that stack has been saved once.
13. A call whose save fails starts no further action, counts no layer, takes none back, and takes no
    reported sheet or answer. What its actions did is remembered.
14. No restart or power cut loses a clearance, sheet, doubt, answer, take-back or save that the caller
    was told of, unless the caller has since asked to take it back or to replace the stack. Rules 1 and
    3 hold wherever a restart or a failed save falls, whether or not that save was stored.
15. A record that's damaged, is of another pallet than the caller asked for, or has other actions is
    refused, and no record causes a panic. One that was edited and given a new checksum may be accepted
    though no calls could lead to it, but one that's refused today stays refused.

## Other rules
- A held layer may be reported again with another pattern. If that one locks, the layer is cleared
  with no sheet, and any doubt about its actions is closed.
- A magazine that's found empty again for the same layer doesn't page again.
- An action that's cut short hasn't found the magazine empty, even if it says so, and sets off no alerts.
- A saver that's cut short and fails keeps its own reason, where a lookup doesn't.
- Cartons may overhang the pallet by any amount, so a pattern that's meant for another size of pallet
  isn't refused.
- Every hold is saved, even one that repeats the last, and so is every report of a sheet on top.
- If `lay_sheet` succeeds and the save after it fails, the stack shows a sheet on top and a count of 0.
- The save before an action counts as a restored stack's first (rule 12), even if that report then
  fails. It doesn't make up for a take-back whose save failed.
