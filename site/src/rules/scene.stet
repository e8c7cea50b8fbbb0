// What the court's picture has to show.

pub const jury_size = 8

pub data Scene { pot: Int, drops_left: Int }

// How much of its water the pot still has, from 0 to 1.
pub fn Scene.fullness(self) -> F64 { F64(max(@drops_left, 0)) / F64(max(@pot, 1)) }
