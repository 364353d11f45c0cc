// Laws about the locking test and about whole builds. It's only here for its proofs.

import ./firing
import ./patterns { Carton, Corner, Millimeters, Pallet, Pattern, is_same_layer }
import ./tiesheet { BadTakeBack, Clearance, Doubt, Stack }

// Either layer may be measured again from any corner, and its cartons numbered in any order.
pub proof fn numbering_is_ignored(
  layer: Pattern,
  below: Pattern,
  renumbered: Pattern,
  renumbered_below: Pattern,
  pallet: Pallet,
  min_overlap: Millimeters,
) {
  require is_same_layer(layer, renumbered, pallet), is_same_layer(below, renumbered_below, pallet)

  claim layer.locks_into(below, pallet, min_overlap)
    == renumbered.locks_into(renumbered_below, pallet, min_overlap)
}

// Nor does it matter which corner the same two lists of cartons are said to start from.
pub proof fn shared_corner_is_ignored(
  layer: Pattern,
  below: Pattern,
  mirrored: Pattern,
  mirrored_below: Pattern,
  pallet: Pallet,
  min_overlap: Millimeters,
) {
  require layer.corner == below.corner, mirrored.corner == mirrored_below.corner
  require layer.cartons == mirrored.cartons, below.cartons == mirrored_below.cartons

  claim layer.locks_into(below, pallet, min_overlap)
    == mirrored.locks_into(mirrored_below, pallet, min_overlap)
}

// How far a carton's nearest sides are from the pallet's left and front. The laws below use these
// and not the code's `footprint`, so that a slip there can't change them too.
spec fn left_of(carton: Carton, corner: Corner, pallet: Pallet) -> Int {
  if corner is :front_left | :back_left {
    carton.x
  } else {
    pallet.length - (carton.x + carton.length)
  }
}

spec fn front_of(carton: Carton, corner: Corner, pallet: Pallet) -> Int {
  if corner is :front_left | :front_right {
    carton.y
  } else {
    pallet.width - (carton.y + carton.width)
  }
}

// The farthest that the upper carton sticks out past any side of the lower one. It's 0 or less if
// it stands wholly on it.
spec fn overhang(
  upper: Carton,
  from_upper: Corner,
  lower: Carton,
  from_lower: Corner,
  pallet: Pallet,
) -> Int {
  x = left_of(upper, from_upper, pallet) - left_of(lower, from_lower, pallet)
  y = front_of(upper, from_upper, pallet) - front_of(lower, from_lower, pallet)
  max(max(-x, x + upper.length - lower.length), max(-y, y + upper.width - lower.width))
}

// A layer never locks while one of its cartons stands on a single carton below, which may be a
// larger one, or sticks out past that carton by less than the minimum overlap.
pub proof fn a_column_never_locks(
  layer: Pattern,
  below: Pattern,
  upper: Carton,
  lower: Carton,
  pallet: Pallet,
  min_overlap: Millimeters,
) {
  require layer.cartons.has(upper), below.cartons.has(lower)
  require overhang(upper, layer.corner, lower, below.corner, pallet) < min_overlap

  claim not layer.locks_into(below, pallet, min_overlap)
}

// Whether two stretches of a line have at least `least` millimeters in common.
spec fn shares(start: Int, size: Int, other_start: Int, other_size: Int, least: Int) -> Bool {
  size >= least
    and other_size >= least
    and start + size - other_start >= least
    and other_start + other_size - start >= least
}

spec fn overlaps_by(
  least: Int,
  upper: Carton,
  from_upper: Corner,
  lower: Carton,
  from_lower: Corner,
  pallet: Pallet,
) -> Bool {
  shares(
    left_of(upper, from_upper, pallet),
    upper.length,
    left_of(lower, from_lower, pallet),
    lower.length,
    least,
  )
    and shares(
      front_of(upper, from_upper, pallet),
      upper.width,
      front_of(lower, from_lower, pallet),
      lower.width,
      least,
    )
}

// A layer locks just when each of its cartons overlaps two cartons below by the minimum, both ways.
pub proof fn locks_just_when_every_carton_bridges(
  layer: Pattern,
  below: Pattern,
  pallet: Pallet,
  min_overlap: Millimeters,
) {
  claim layer.locks_into(below, pallet, min_overlap) == every upper in layer.cartons {
    any a in below.cartons {
      any b in below.cartons {
        a != b
          and overlaps_by(min_overlap, upper, layer.corner, a, below.corner, pallet)
          and overlaps_by(min_overlap, upper, layer.corner, b, below.corner, pallet)
      }
    }
  }
}

pub port Catalog {
  find(product: Str, name: Str) readonly within 5s -> found(Pattern) | missing
}

pub data CatalogDown {}

// The claims of `report_layer` are proved for the lookups that it's given here. This one may wait,
// fail, or give any answer, and a different one each time.
pub fn report_with_any_lookup(edit stack: Stack, layer: Int, pattern_name: Str) -> Clearance {
  claim every firing.run(_, index, request) returned _ {
    stack.status(request.layer, index) is :done
  }

  // An action that has succeeded or is in doubt stays so, for as long as its layer may be next.
  claim every other: Int {
    every index: Int {
      if (old stack).status(other, index) is not :waiting {
        stack.is_final(other) or stack.status(other, index) == (old stack).status(other, index)
      }
    }
  }

  stack.report_layer(layer, pattern_name, (product, name) => match Catalog.find(product, name) {
    :found(pattern) => pattern
    :missing => none
    else => fail CatalogDown {}
  })
}

// A layer that's cleared and then dropped leaves nothing on the pallet but a sheet that's really
// there.
pub fn drop_layer(edit stack: Stack, layer: Int, pattern_name: Str) {
  require layer == stack.layers + 1

  claim if succeeds {
    stack.has_layers_of(old stack)
      and stack.has_sheet_on_top
        == (old stack.has_sheet_on_top or firing.run(index: stack.lay_index()) returned _)
      and stack.unlocked == if stack.has_sheet_on_top { 0 } else { old stack.unlocked }
  }

  // A layer that has just been cleared can always be taken back.
  claim never fails BadTakeBack

  _ = report_with_any_lookup(edit stack, layer, pattern_name)
  stack.take_back(layer)
}

pub type Report = layer(Int, Text) | sheet(Int) | resolution(Doubt, Bool) | take_back(Int) | save

spec fn had_no_effect(failure: firing.FailedAction) -> Bool {
  failure.fault is not :in_doubt(_)
    or (failure.doubt is some(doubt) and Stack.resolve(doubt: doubt, took_effect: false) returned _)
}

// Makes any reports in any order, whether or not they make sense, and carries on after each
// failure.
pub fn any_build(edit stack: Stack, reports: [Report]) {
  // An action that has succeeded for a layer never runs again for it.
  claim before firing.run(_, index, request) {
    every firing.run(_, earlier, asked) returned _ {
      earlier != index or asked.layer != request.layer
    }
  }

  // Nor does one that was in doubt, unless the caller has since said of that very doubt that it had
  // no effect.
  claim before firing.run(_, index, request) {
    after firing.Firing.fire_once(_, earlier, asked) returned some(failure) {
      earlier != index or asked.layer != request.layer or had_no_effect(failure)
    }
  }

  // An answer that arrives again is refused, whatever has happened in between.
  claim after Stack.resolve(_, doubt, _) returned _ { Stack.resolve(doubt: doubt) never returned _ }

  for report in reports {
    invariant after Stack.resolve(_, doubt, _) returned _ {
      stack.is_closed(doubt) and Stack.resolve(doubt: doubt) never returned _
    }

    invariant after firing.Firing.fire_once(_, index, request) returned some(failure) {
      stack.is_final(request.layer)
        or stack.status(request.layer, index) is :done
        or (failure.doubt is some(doubt) and stack.status(request.layer, index).has_doubt(doubt))
        or had_no_effect(failure)
    }

    invariant every firing.run(_, index, request) returned _ {
      stack.is_final(request.layer) or stack.status(request.layer, index) is :done
    }

    match report {
      :layer(layer, name) => {
        _ = report_with_any_lookup(edit stack, layer, name) catch _ { continue }
      }
      :sheet(layer) => stack.report_sheet(layer) catch _ {}
      :resolution(doubt, took_effect) => stack.resolve(doubt, took_effect) catch _ {}
      :take_back(layer) => stack.take_back(layer) catch _ {}
      :save => stack.save() catch _ {}
    }
  }
}
