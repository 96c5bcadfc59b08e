// What a line of input does to the score, in four bits.
must only panic explicitly

// Up to ten, it's how many pins the line names. Above that, it's one of the values below.
pub type Hit = u8 where it < 16

// Nothing depends on the order of these. A new one needs a free number, and a place in the
// functions below.
pub const all_standing = 11  // X
pub const spare = 12         // /
pub const foul = 13
pub const unbowled = 15  // The sheets' stand-in for a ball that the game has yet to see.

// Says whether a line can have this hit.
pub inline fn is_bowled(hit: Size) -> Bool { hit <= 10 or takes_all(hit) or hit == foul }

// Says whether it takes however many pins are standing.
pub inline fn takes_all(hit: Size) -> Bool { hit == all_standing or hit == spare }

// For a rack's first ball.
pub inline fn is_strike(hit: Size) -> Bool { hit == 10 or takes_all(hit) }
