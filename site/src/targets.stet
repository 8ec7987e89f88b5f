// The things in the room that promise something to whoever points at them, though the floor under
// them may be out of reach.
import ./gaze { Seat }
import ./geometry { Point }
import ./room
import ./shift { Shift }

// This is to the middle of a bubble's ring, which reaches 2 further.
pub const bubble_radius = 22.0

pub type Target = | bubble(Seat)

pub fn targets_in(shown: Shift) -> List<Target> {
  shown.waiting().map(diner => Target.bubble(diner.seat))
}

pub fn Target.is_under(self, pointer: Point) -> Bool {
  match self {
    :bubble(seat) => pointer.distance_to(seat.behind_chair()) <= bubble_radius + 3.0
  }
}

pub fn Target.is_in_reach(self, position: Point) -> Bool {
  match self {
    :bubble(seat) => room.is_at_table(position, seat.table_number)
  }
}

// Somewhere to stand that's well within reach.
pub fn Target.place(self) -> Point {
  match self {
    :bubble(seat) => seat.behind_chair()
  }
}
