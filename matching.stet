// When two patterns describe the same layer.

part of patterns

// Whether the same cartons stand in the same places, whatever their corner or order.
internal fn Pattern.matches(self, other: Pattern, pallet: Pallet) -> Bool uses nothing {
  claim result == is_same_layer(self, other, pallet)

  @includes(other, pallet) and other.includes(self, pallet)
}

fn Pattern.includes(self, other: Pattern, pallet: Pallet) -> Bool {
  claim result == has_cartons_of(self, other, pallet)

  places = Set.of(@cartons.map(carton => footprint(carton, @corner, pallet)))
  other.cartons.all(carton => places.has(footprint(carton, other.corner, pallet)))
}

// Whether two cartons are the same one, each measured from its own corner. From opposite sides of
// the pallet, the two gaps and the carton add up to the whole pallet.
spec fn is_same_carton(
  a: Carton,
  from_a: Corner,
  b: Carton,
  from_b: Corner,
  pallet: Pallet,
) -> Bool {
  a.length == b.length
    and a.width == b.width
    and (if from_a.is_right == from_b.is_right {
      a.x == b.x
    } else {
      a.x + a.length + b.x == pallet.length
    })
    and (if from_a.is_back == from_b.is_back {
      a.y == b.y
    } else {
      a.y + a.width + b.y == pallet.width
    })
}

// Whether b has all of a's cartons, in any order.
spec fn has_cartons_of(b: Pattern, a: Pattern, pallet: Pallet) -> Bool {
  every carton in a.cartons {
    any other in b.cartons { is_same_carton(carton, a.corner, other, b.corner, pallet) }
  }
}

pub spec fn is_same_layer(a: Pattern, b: Pattern, pallet: Pallet) -> Bool {
  has_cartons_of(a, b, pallet) and has_cartons_of(b, a, pallet)
}
