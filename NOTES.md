# Notes

## Open questions
1. **What is "locked"?** The spec doesn't say. Here a layer locks only if *every* carton in it rests
   on at least two cartons below, and each overlap is at least 25 mm both ways (a product can set
   another figure). One carton that stands in a column leaves the whole layer unlocked. That errs
   toward a spare sheet, so a pattern with an unbridged center carton gets sheets too. But it
   errs the other way for two towers side by side, which lock if each does, though no carton ties one
   to the other. The stricter rule would be that the layer has to join up all the cartons below.
2. **Does the first layer count?** It has nothing to lock into, so here it counts as one unlocked
   layer, as a column layer on a sheet does. So N has to be at least 1. A layer on a sheet counts as
   zero if its pattern locks into the one under the sheet, so a column of N + 1 can stand on a sheet
   that you reported. The alternative is to count every layer on a sheet as one.
3. **How can an action be retried, and yet not fire twice?** Here an action is run again for a layer
   only if it's known to have done nothing. If it may have taken effect, as after a timeout, the
   layer is held until the caller says whether it did.
4. **Should "never twice" outlast a panic or a restart?** Here it doesn't. The record of what has
   fired ends with its stack, so a new stack for the same pallet fires a layer's actions again unless
   it's told of the sheet. Keeping that record would need somewhere to save it.
5. **Is a grant of `tasks` acceptable?** The package needs it to notice a cancel, so each program that
   imports it has to write `may use tasks`. Without that check, an action that ignored a cancel would
   clear its layer with no sheet, and an alert that began after one would be lost.
6. **Should a cleared layer be taken back if the robot can't place it?** Here it counts from the
   moment that it's cleared. If a layer that locks is cleared and another pattern is placed, the count
   is too low, and the caller has to start a new stack.

## What must always hold
1. No layer is cleared for placing if it would make more than N unlocked layers in a row. The sheet
   goes in first.
2. The count is zero after a sheet or an interlocking layer, and each unlocked layer adds exactly one.
3. No action, alerts included, takes effect twice for one layer of a stack, however often it fails and
   the layer is reported again.
4. A layer that needs no sheet fires nothing, and is never held up once its pattern is found.
5. Whether a layer locks doesn't depend on the corner that either pattern is numbered from.
6. A carton that stands straight on another, or wholly on a larger one, is never taken for an
   interlock.
7. `lay_sheet` runs only once every `before_sheet` action has succeeded for the layer.
8. Nothing is decided on the word of an action or a lookup that a cancel or a deadline cut short.
9. An answer settles only the doubt that it was given for, however late or often it arrives.
10. While a layer is held after an empty magazine, an alert that hasn't succeeded is never dropped from
    view, and is tried at each report unless it's in doubt.

## Other rules
- A held layer may be reported again with another pattern. If that one locks, the layer is cleared
  with no sheet, and any doubt about its actions is dropped.
- An action that has succeeded isn't repeated for the layer, even if someone has since undone it, as
  by restarting a paused line. A magazine that's found empty again doesn't page again.
- A repeated report of the sheet under the top layer is accepted, and changes nothing.
- Cartons may overhang the pallet by any amount, so a pattern that's meant for another size of pallet
  isn't refused.
