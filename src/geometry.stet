// Sizes and positions on a printer's bed, in whole millimeters.

pub const max_length = 10_000

pub type Length = Int where 1 <= it <= max_length

// Width runs from left to right, and depth from front to back.
pub data Footprint { width: Length, depth: Length }
