// The batter in one cell: a cooked layer on the iron, and a raw layer on top of that.

// Batter is counted in whole specks, so that none is ever lost to rounding.
pub type Specks = Int where it >= 0

// The specks in one cell of a well spread crepe, which is about 1.4 mm thick.
pub const film = 100_000

pub data Cell { raw: Specks = 0, cooked: Specks = 0 }

pub fn Cell.depth(self) -> Specks { @raw + @cooked }
