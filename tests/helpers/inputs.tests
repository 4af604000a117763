// Inputs that many tests generate.

pub type Seed = Int where 0 <= it < 1_000_000
pub type Percent = Int where 0 <= it < 100

// How many words into the book a quotation starts.
pub type Depth = Int where 0 <= it <= 2000
