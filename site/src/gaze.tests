import ./geometry { point }
import ./sight { spot }

// Table 4 is at (385, 320).
fn seat_of(guest: Guest, angle: F64) -> Seat { Seat { guest, table_number: 4, angle } }

test "a menu stands square between its reader and the table" {
  (left, below) = (seat_of(:poet, 180.0), seat_of(:poet, 90.0))
  expect spot_at(left.eye()) == spot(335, 320) and spot_at(below.eye()) == spot(385, 370)
  expect left.menu() == Cover.panel(spot(356, 341), spot(356, 299))
  expect below.menu() == Cover.panel(spot(406, 349), spot(364, 349))
}

table percent_reading(guest: Guest) -> Int {
  :professor or :poet or :banker or :judge => 50
  :vicar or :doctor or :captain or :aunt or :painter or :nanny or :critic => 20
  else                                     => 0
}

test "each guest has a menu up for their share of the time" {
  for guest in Guest.all {
    seconds = List.filled_by(1000, i => seat_of(guest, 0.0).is_reading(i * 997)).count(it => it)
    expect (seconds - 10 * percent_reading(guest)).abs() <= 10
  }
}

test "a head turns as far as its sweep to each side of the table" {
  for guest in Guest.all {
    turns = List.filled_by(650, i => seat_of(guest, 90.0).facing(i * 20) - 270.0)
    sweep = guest.temper.sweep
    expect turns.all(turn => turn.abs() <= sweep)
    expect turns.any(turn => turn > sweep - 0.1) and turns.any(turn => turn < 0.1 - sweep)
  }
}

test "a position is rounded to the nearest spot" {
  expect spot_at(point(10.4, 20.6)) == spot(10, 21) and spot_at(point(10.6, 20.4)) == spot(11, 20)
}
