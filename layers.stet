// A layer that's on the pallet, as a stack and its record both keep it.

part of patterns

// Its cartons are kept, so that a later change to the product data can't alter what's on the
// pallet.
pub type Layer {
  pub readonly pattern_name: Text,
  pub readonly corner: Corner,
  pub readonly cartons: List<Carton>,
  pub readonly is_locked: Bool,
  pub readonly is_on_sheet: Bool,
}
  // A record is tested against this as it's read.
  // allow(slow-guard): `Pattern.new` took as long over the same cartons.
  claim is_pattern(@cartons)

pub Layer is Json

pub fn Layer.new(
  pattern_name: Str,
  take pattern: Pattern,
  is_locked: Bool,
  is_on_sheet: Bool,
) -> Layer {
  Pattern { corner, cartons } = take pattern
  Layer { pattern_name, corner, cartons, is_locked, is_on_sheet }
}

pub fn Layer.pattern(self) -> Pattern {
  // A stack's claims call this as its code does, so it needs a claim of its own.
  claim result.corner == @corner and result.cartons == @cartons

  Pattern { corner: @corner, cartons: @cartons }
}
