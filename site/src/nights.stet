// Who's booked for each night of the week.
import json { Json }
import ./gaze { Seat }
import ./guests { Guest }
import ./room

// `seconds` is the length of the night, and the two goals for tips are in pence. `request_limit` is
// the most requests that its ribbon allows.
pub table Night | title: Str | seconds: Size | fair_tips: Size | handsome_tips: Size
    | request_limit: Size {
  tuesday   | "Tuesday"   | 90  | 900  | 1300 | 3
  wednesday | "Wednesday" | 105 | 1100 | 1600 | 4
  thursday  | "Thursday"  | 120 | 1400 | 2000 | 5
  friday    | "Friday"    | 120 | 1500 | 2100 | 6
  saturday  | "Saturday"  | 135 | 1800 | 2600 | 8
}

pub Night is Json

pub fn Night.next(self) -> Night? { Night.all.get(Int(self) + 1) }

// The party at each of the eight tables.
table parties(night: Night) -> List<List<Guest>> {
  :tuesday   => [[:vicar], [:professor], [:aunt], [:colonel], [:doctor], [:poet], [:juliet, :ravi], [:captain]]
  :wednesday => [[:professor, :poet], [:painter], [:judge], [:banker, :doctor], [:dowager], [:aunt], [:vicar, :captain], [:colonel]]
  :thursday  => [[:juliet, :ravi], [:singer], [:banker, :judge], [:painter], [:critic], [:doctor, :professor], [:colonel], [:aunt, :vicar]]
  :friday    => [[:captain, :colonel], [:poet], [:doctor, :judge], [:nanny, :toby, :tilly], [:aunt, :vicar], [:juliet, :ravi], [:painter], [:dowager, :banker]]
  :saturday  => [[:nanny, :toby, :tilly], [:colonel, :dowager], [:juliet, :ravi], [:critic], [:singer, :painter], [:professor, :poet], [:aunt, :vicar, :doctor], [:captain, :judge, :banker]]
}

// The first guest at each table faces into the room, at a slightly different angle on each night.
const first_chairs = [215, 320, 315, 190, 350, 145, 140, 45]
const chair_shifts = [0, -20, 15, -10, 25]

// A party sits evenly round its table.
pub fn Night.seats(self) -> List<Seat> {
  var seats = List<Seat>()
  for i, party in parties(self) {
    for place, guest in party {
      angle = first_chairs[i] + chair_shifts[(i + Int(self)) % 5] + 360 * place / party.size
      seats.push(Seat { guest, table_number: i + 1, angle: F64(angle) })
    }
  }

  seats
}

test "all eight tables are taken, and nobody is booked twice" (night: Night) {
  seats = night.seats()
  expect Set.of(seats.map(seat => seat.table_number)).size == room.table_count
  expect Set.of(seats.map(seat => seat.guest)).size == seats.size
}
