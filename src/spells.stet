// A spell is the play from one permitted break to the next. A rota gives each child a role in it.

pub type Role = bench | outfield | goal

// `present` is how many of the spell's minutes each child is available for.
pub data Spell { in_match: Int, minutes: Size, starts_period: Bool, present: List<Size> }
