// The locking test, which says whether a layer ties the one below it together.

part of patterns

// A carton that's only a little out of line with its column shouldn't pass for a bridge.
pub const default_min_overlap = 25

// Millimeters from the pallet's front left corner. An edge is a sum of a few 32-bit measurements.
type Edge = Int where -(1 << 34) <= it <= 1 << 34

data Footprint { left: Edge, right: Edge, front: Edge, back: Edge }

// A layer locks if each of its cartons bridges two or more of the cartons below. It has to overlap
// each of those by `min_overlap`, along both the length and the width of the pallet.
pub fn Pattern.locks_into(
  self,
  below: Pattern,
  pallet: Pallet,
  min_overlap: Millimeters = default_min_overlap,
) -> Bool uses nothing {
  claim result == every carton in @cartons {
    bridges(footprint(carton, @corner, pallet), below, pallet, min_overlap)
  }

  @cartons.all(carton => {
    count_supports(footprint(carton, @corner, pallet), below, pallet, min_overlap) >= 2
  })
}

fn count_supports(
  upper: Footprint,
  below: Pattern,
  pallet: Pallet,
  min_overlap: Millimeters,
) -> Int {
  claim (result >= 2) == bridges(upper, below, pallet, min_overlap)

  below.cartons.count(other => rests_on(upper, footprint(other, below.corner, pallet), min_overlap))
}

fn footprint(carton: Carton, corner: Corner, pallet: Pallet) -> Footprint {
  left = if corner.is_right { pallet.length - carton.x - carton.length } else { Int(carton.x) }
  front = if corner.is_back { pallet.width - carton.y - carton.width } else { Int(carton.y) }
  Footprint { left, right: left + carton.length, front, back: front + carton.width }
}

fn rests_on(upper: Footprint, lower: Footprint, min_overlap: Millimeters) -> Bool {
  max(upper.left, lower.left) + min_overlap <= min(upper.right, lower.right)
    and max(upper.front, lower.front) + min_overlap <= min(upper.back, lower.back)
}

// Whether a carton rests on two different cartons of the layer below.
spec fn bridges(
  upper: Footprint,
  below: Pattern,
  pallet: Pallet,
  min_overlap: Millimeters,
) -> Bool {
  any a in below.cartons {
    any b in below.cartons {
      a != b
        and rests_on(upper, footprint(a, below.corner, pallet), min_overlap)
        and rests_on(upper, footprint(b, below.corner, pallet), min_overlap)
    }
  }
}
