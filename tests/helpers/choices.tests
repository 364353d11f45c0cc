// What both kinds of random build choose from. They stack soap.

// The two sides' patterns are mirror images, so a layer locks just when the side changes.
pub table Side | pattern: Str {
  left         | "A"
  right        | "B"
}

pub type Duty = slow | lay | pause | page
pub type Limit = Int where 1 <= it <= 3
