// How large things are drawn in the room. Presses and marks go by these too.

// These two are to the middle of a ring.
pub const bubble_radius = 22.0
pub const plate_radius = 26.0

// The ghost is the waiter as they'd be at the end of a plan.
pub const ghost_radius = 29.0

pub const supper_word_length = 44.0
