import ./geometry { point }
import ./helpers { head_for, pass }
import ./shift { Shift }

test "the waiter walks a fifth of the room's length in a second" {
  var shift = Shift(:tuesday)
  head_for(edit shift, point(112.0, 86.0))
  pass(edit shift, 1000)
  expect shift.waiter.position().distance_to(point(112.0, 386.0)) < 0.001
}

test "a route that starts somewhere else is ignored" {
  var shift = Shift(:tuesday)
  shift.follow(Route(room.supper_seat))
  expect shift.waiter.position() == room.kitchen_door
}
