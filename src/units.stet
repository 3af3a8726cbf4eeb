// The values that the whole service shares. Every height, movement and tolerance is in whole
// hundredths of a millimeter.

pub type Name = Text
  where not it.is_blank() and it.char_count() <= 100, "must have 1 to 100 characters"

pub type Days = Int where 1 <= it <= 3650
pub type Tolerance = Int where 0 <= it <= 100_000
