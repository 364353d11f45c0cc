# Notes

## Open questions
1. **Should an answer name its stack too?** Doubts are numbered from 1 on each stack, so the caller has
   to give an answer to the stack that it's for. One that's resent after a restart, or to the next
   pallet, can settle the doubt with that number there. Stopping that would take numbers that are
   never used again by any stack, and so somewhere to save them.

## What must always hold
1. No layer is cleared for placing if it would make more than N unlocked layers in a row. The sheet
   goes in first.
2. The count is zero after a sheet or an interlocking layer, and each unlocked layer adds exactly one.
3. No action, alerts included, takes effect twice for one layer of a stack, however often it fails and
   the layer is reported again.
4. A layer that needs no sheet fires nothing, and is never held up once its pattern is found.
5. Whether a layer locks doesn't depend on the corner that either pattern is numbered from.
6. A carton that stands straight on another, or wholly on a larger one, is never taken for an
   interlock.
7. `lay_sheet` runs only once every `before_sheet` action has succeeded for the layer.
8. Nothing is decided on the word of an action or a lookup that a cancel or a deadline cut short.
9. An answer settles only the doubt that it was given for, however late or often it reaches its stack.
10. While a layer is held after an empty magazine, an alert that hasn't succeeded is never dropped from
    view, and is tried at each report unless it's in doubt. After a cancel it's only listed.

## Other rules
The owner has settled these as they stand:
- A layer locks only if *every* carton in it rests on at least two cartons below. So a pattern with an
  unbridged center carton gets sheets, and two towers side by side lock if each does.
- The first layer counts as one unlocked layer, as a column layer on a sheet does. A layer on a sheet
  counts as zero if its pattern locks into the one under the sheet, so a column of N + 1 can stand on
  a sheet that you reported.
- An action is run again for a layer only if it's known to have done nothing.
- The record of what has fired ends with its stack, so it doesn't outlast a panic or a restart.
- Each program that imports the package grants it `tasks`, so that it can notice a cancel.
- A layer counts from the moment that it's cleared, and can't be taken back.
- A held layer may be reported again with another pattern. If that one locks, the layer is cleared
  with no sheet, and any doubt about its actions is dropped.
- An action that has succeeded isn't repeated for the layer, even if someone has since undone it, as
  by restarting a paused line. A magazine that's found empty again doesn't page again.
- A repeated report of the sheet under the top layer is accepted, and changes nothing.
- Cartons may overhang the pallet by any amount, so a pattern that's meant for another size of pallet
  isn't refused.

The owner hasn't ruled on this one:
- An action that's cut short hasn't found the magazine empty, even if it says so. It's in doubt, and
  sets off no alerts.
