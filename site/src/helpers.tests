// Ways to play a shift without a page.
import ./diner { Diner, tick }
import ./geometry { Point }
import ./guests { Guest }
import ./route { Route }
import ./shift { Shift }

pub fn head_for(edit shift: Shift, pointer: Point) {
  var route = Route(shift.waiter.position())
  route.extend_to(pointer)
  shift.follow(route)
}

pub fn walk_to(edit shift: Shift, pointer: Point) {
  head_for(edit shift, pointer)
  while shift.waiter.is_walking() and not shift.is_over() { shift.pass_tick() }
}

pub fn pass(edit shift: Shift, time: Int) {
  for _ in 0..time / tick { shift.pass_tick() }
}

pub fn diner_of(shift: Shift, guest: Guest) -> Diner {
  shift.diners.first_where(diner => diner.seat.guest == guest) else panic("they aren't booked")
}
