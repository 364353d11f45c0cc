// The locking test, which says whether a layer ties the one below it together.

part of patterns

// A carton that's only a little out of line with its column shouldn't pass for a bridge.
pub const default_min_overlap = 25

// A carton's edges, in millimeters from the pallet's front left corner.
pub data Footprint { left: Int, right: Int, front: Int, back: Int }

// A layer locks if each of its cartons bridges two or more of the cartons below. It has to overlap
// each of those by `min_overlap`, along both the length and the width of the pallet.
pub fn Pattern.locks_into(
  self,
  below: Pattern,
  pallet: Pallet,
  min_overlap: Millimeters = default_min_overlap,
) -> Bool uses nothing {
  @cartons.all(carton => {
    upper = footprint(carton, @corner, pallet)
    supports = below.cartons.count(other => {
      rests_on(upper, footprint(other, below.corner, pallet), min_overlap)
    })

    supports >= 2
  })
}

pub fn footprint(carton: Carton, corner: Corner, pallet: Pallet) -> Footprint {
  left = if corner.is_right { pallet.length - carton.x - carton.length } else { Int(carton.x) }
  front = if corner.is_back { pallet.width - carton.y - carton.width } else { Int(carton.y) }
  Footprint { left, right: left + carton.length, front, back: front + carton.width }
}

fn rests_on(upper: Footprint, lower: Footprint, min_overlap: Millimeters) -> Bool {
  max(upper.left, lower.left) + min_overlap <= min(upper.right, lower.right)
    and max(upper.front, lower.front) + min_overlap <= min(upper.back, lower.back)
}
