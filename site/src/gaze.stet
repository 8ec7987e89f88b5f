// Where a diner sits and looks. None of it depends on the waiter, so a player can learn its rhythm.
import math { tau }
import ./geometry { Point, turn_between }
import ./guests { Guest }
import ./room { TableNumber }
import ./sight { Cover, is_clear, spot_at }

const chair_distance = 50.0
const menu_distance = 21.0
pub const menu_half_width = 21.0

// `angle` says which side of the table the chair is on.
pub data Seat { guest: Guest, table_number: TableNumber, angle: F64 }

pub fn Seat.eye(self) -> Point {
  room.table_center(@table_number).moved(@angle, chair_distance)
}

// Where a request is shown.
pub fn Seat.behind_chair(self) -> Point { @eye().moved(@angle, 36.0) }

pub fn Seat.toward_table(self) -> F64 { @angle + 180.0 }

// How far through one of their habits a guest is, from 0 to 1. Each has a pace of their own.
fn Seat.phase(self, now: Int, period: Int) -> F64 {
  own_period = period + 370 * (Int(@guest) % 7)
  F64((now + 2300 * Int(@guest)).floor_mod(own_period)) / F64(own_period)
}

pub fn Seat.facing(self, now: Int) -> F64 {
  @toward_table() + @guest.temper.sweep * (tau * @phase(now, 10_000)).sin()
}

pub fn Seat.is_reading(self, now: Int) -> Bool {
  share = match @guest.temper {
    :reader => 0.5
    :easygoing | :critic => 0.2
    :smitten | :fussy | :child => 0.0
  }

  @phase(now, 13_000) < share
}

// A raised menu blocks everyone's view, and not just its reader's.
pub fn Seat.menu(self) -> Cover {
  spine = @eye().moved(@toward_table(), menu_distance)
  :panel(
    spot_at(spine.moved(@angle - 90.0, menu_half_width)),
    spot_at(spine.moved(@angle + 90.0, menu_half_width)),
  )
}

// The wedge of the room that someone would see if nothing were in the way.
pub data Gaze { eye: Point, facing: F64, spread: F64, reach: F64 }

pub fn Gaze.sees(self, target: Point, covers: [Cover]) -> Bool {
  claim if result { is_clear(spot_at(@eye), spot_at(target), covers) }

  @eye.distance_to(target) <= @reach
    and turn_between(@facing, @eye.angle_to(target)).abs() <= @spread
    and is_clear(spot_at(@eye), spot_at(target), covers)
}
