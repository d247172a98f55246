// The game moves in ticks, and counts all of its time in them.

pub const ms = 50
pub const length = Duration.from_ms(ms)
pub const per_second = 1000 / ms
