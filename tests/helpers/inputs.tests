// Inputs that many tests generate.

pub type Seed = Int where 0 <= it < 1_000_000
pub type Percent = Int where 0 <= it < 100
