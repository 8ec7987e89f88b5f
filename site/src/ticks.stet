// The game moves in ticks of this many milliseconds, so a night plays the same way at any frame
// rate.
pub const tick = 20
