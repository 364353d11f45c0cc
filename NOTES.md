# Notes

## Open questions
1. **What is "locked"?** The spec doesn't say. Here a layer locks only if *every* carton in it rests
   on at least two cartons below, and each overlap is at least 25 mm both ways (a product can set
   another figure). One carton that stands in a column leaves the whole layer unlocked. That errs
   toward a spare sheet, so a pattern with an unbridged center carton gets sheets too.
2. **Does the first layer count?** It has nothing to lock into, so here it counts as one unlocked
   layer, as a column layer on a sheet does. So N is the most layers in a column, bottom one
   included, above the pallet or a sheet. N has to be at least 1, since no stack could keep to 0.
3. **How can an action be retried, and yet not fire twice?** Here an action is run again for a layer
   only if it's known to have done nothing. If it may have taken effect, as after a timeout, the
   layer is held until the caller says whether it did.
4. **Should "never twice" outlast a panic or a restart?** Here it doesn't. The record of what has
   fired ends with its stack, so a new stack for the same pallet fires a layer's actions again unless
   it's told of the sheet. Keeping that record would need somewhere to save it.
5. **Is a grant of `tasks` acceptable?** The package needs it to notice a cancel, so each program that
   imports it has to write `may use tasks`. Without that check, an action that ignored a cancel would
   clear its layer with no sheet, and an alert that began after one would be lost.

## What must always hold
1. No layer is cleared for placing if it would make more than N unlocked layers in a row. The sheet
   goes in first.
2. The count is zero after a sheet or an interlocking layer, and each unlocked layer adds exactly one.
3. No action fires twice for one layer of a stack, however often it fails and the layer is reported again.
4. A layer that needs no sheet fires nothing, and is never held up once its pattern is found.
5. Whether a layer locks doesn't depend on the corner that either pattern is numbered from.
6. A carton that stands straight on another, or wholly on a larger one, is never taken for an
   interlock.
7. `lay_sheet` runs only once every `before_sheet` action has succeeded for the layer.
8. Nothing is decided on the word of an action or a lookup that a cancel or a deadline cut short.

## Other rules
- A layer counts from the moment that it's cleared. There's no way to take one back.
- A layer on a sheet is still judged against the layer under the sheet.
- A held layer may be reported again with another pattern. If that one locks, the layer is cleared
  with no sheet, and any doubt about its actions is dropped.
- An action that has succeeded isn't repeated for the layer, even if someone has since undone it, as
  by restarting a paused line. A magazine that's found empty again doesn't page again.
- An alert that's in doubt is never run again for that layer, and can't be resolved. It's listed each
  time the magazine holds the layer.
- A repeated report of the sheet under the top layer is accepted, and changes nothing.
- Cartons may overhang the pallet by any amount.
