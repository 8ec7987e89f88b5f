import ./geometry { point }
import ./helpers { Across, Down, route_through }
import ./presses { lead_to }
import ./route { Route }

test "the way to the supper is not much longer than a straight line" {
  straight = room.kitchen_door.distance_to(room.supper_seat)
  expect straight < route_through(room.kitchen_door, [room.supper_table]).length() < straight * 1.2
}

test "no drawing leads through furniture or a wall" (pointers: List<(Across, Down)>) {
  var route = Route(room.kitchen_door)
  for (x, y) in pointers[..min(pointers.size, 6)] { lead_to(edit route, point(F64(x), F64(y))) }
  while not route.ahead.is_empty() {
    route.advance(4.0)
    expect room.is_free(route.position)
  }
}

test "every part of the floor can be reached, and left again for the supper" {
  for x in 110..970 by 37 {
    for y in 40..600 by 37 {
      goal = point(F64(x), F64(y))
      if not room.is_free(goal) or goal.distance_to(room.supper_seat) < 90.0 { continue }
      var route = route_through(room.kitchen_door, [goal])
      expect route.end().distance_to(goal) < 6.0
      lead_to(edit route, room.supper_table)
      expect route.end() == room.supper_seat
    }
  }
}
