// The values that the whole service shares. Every height, movement and tolerance is in whole
// hundredths of a millimeter.
import server/owned

// Reads a list's `after` and `limit` from the query string.
pub type Paging = owned.Wanted<500>

pub type Name = Text
  where not it.is_blank() and it.char_count() <= 100, "must have 1 to 100 characters"

pub type Remark = Text
  where not it.is_blank() and it.char_count() <= 1000, "must have 1 to 1000 characters"

// Within 10 km of the datum.
pub type Height = Int where -1_000_000_000 <= it <= 1_000_000_000

// How far one height is above another.
pub type Shift = Int where -2_000_000_000 <= it <= 2_000_000_000

pub type Days = Int where 1 <= it <= 3650
pub type Tolerance = Int where 0 <= it <= 100_000

// A distance along the line, in millimeters.
pub type Chainage = Int where 0 <= it <= 10_000_000_000
