import ./geometry { point }
import ./helpers { route_through }
import ./sight { is_clear, spot_at }

const door = room.kitchen_door

test "open floor is crossed in a straight line, at the given pace" {
  var route = route_through(door, [point(112.0, 386.0)])
  expect route.ahead == [:walk(point(112.0, 386.0))] and route.length() == 200.0
  route.advance(50.0)
  expect route.position == point(112.0, 536.0)
  route.advance(500.0)
  expect route.position == point(112.0, 386.0) and route.ahead.is_empty()
}

test "the way to the supper is not much longer than a straight line" {
  straight = door.distance_to(room.supper_seat)
  expect straight < route_through(door, [room.supper_table]).length() < straight * 1.2
}

test "a scribble runs out of ink" {
  var route = Route(door)
  for i in 0..100 {
    route.extend_to(point(112.0, if i % 2 == 0 { 86.0 } else { 586.0 }))
  }

  expect route.length() == 3000.0
}

type Across = Int where -50 <= it <= 1050
type Down = Int where -50 <= it <= 690

test "no drawing leads through furniture or a wall" (pointers: List<(Across, Down)>) {
  var route = Route(door)
  for (x, y) in pointers[..min(pointers.size, 6)] { route.extend_to(point(F64(x), F64(y))) }
  while not route.ahead.is_empty() {
    route.advance(4.0)
    expect room.is_free(route.position)
  }
}

test "every part of the floor can be reached, and left again for the supper" {
  for x in 110..970 by 37 {
    for y in 40..600 by 37 {
      goal = point(F64(x), F64(y))
      if not room.is_free(goal) or goal.distance_to(room.supper_seat) < 90.0 { continue }
      var route = route_through(door, [goal])
      expect route.end().distance_to(goal) < 6.0
      route.extend_to(room.supper_table)
      expect route.end() == room.supper_seat
    }
  }
}

test "the screen hides the supper from every table" {
  for number in 1..=room.table_count {
    for angle in 0..360 by 5 {
      eye = spot_at(room.table_center(number).moved(F64(angle), 52.0))
      expect not is_clear(eye, spot_at(room.supper_seat), room.fixed_covers)
    }
  }
}

test "steering never leads into furniture" (turns: List<u8>) {
  var route = Route(point(445.0, 240.0))
  for turn in turns[..min(turns.size, 8)] {
    for _ in 0..40 {
      route = Route.toward(route.position, F64(turn) * 45.0)
      route.advance(4.0)
      expect room.is_free(route.position)
    }
  }
}
