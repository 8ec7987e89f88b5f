// The things in the room that promise something to whoever points at them, though the floor under
// them may be out of reach.
import ./gaze { Seat }
import ./geometry { Point, point }
import ./room
import ./shift { Shift }

// They're drawn at these sizes. A radius is to the middle of a ring, which reaches 2 further.
pub const bubble_radius = 22.0
pub const plate_radius = 26.0
pub const supper_word_length = 44.0

pub type Target = bubble(Seat) | plate | supper_word(is_turned: Bool)

pub fn targets_in(shown: Shift, is_turned: Bool) -> List<Target> {
  shown.waiting().map(diner => Target.bubble(diner.seat))
    + [Target.plate, Target.supper_word(is_turned)]
}

pub fn Target.is_under(self, pointer: Point) -> Bool {
  match self {
    :bubble(seat) => pointer.distance_to(seat.behind_chair()) <= bubble_radius + 3.0
    :plate => pointer.distance_to(room.supper_table) <= plate_radius + 3.0
    :supper_word(is_turned) => {
      // The word stays upright when the room is turned. Its place is the middle of its baseline.
      offset = pointer - room.supper_label
      on_screen = if is_turned { point(-offset.y, offset.x) } else { offset }
      on_screen.x.abs() <= supper_word_length / 2.0 + 3.0 and -16.0 <= on_screen.y <= 6.0
    }
  }
}

pub fn Target.is_in_reach(self, position: Point) -> Bool {
  match self {
    :bubble(seat) => room.is_at_table(position, seat.table_number)
    :plate | :supper_word(_) => room.is_at_supper(position)
  }
}

// Somewhere to stand that's well within reach.
pub fn Target.place(self) -> Point {
  match self {
    :bubble(seat) => seat.behind_chair()
    :plate | :supper_word(_) => room.supper_seat
  }
}
