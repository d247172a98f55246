// The game moves in ticks, and counts all of its time in them.

pub const ms = 50
pub const per_second = 1000 / ms
