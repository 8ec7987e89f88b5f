import ./geometry { point }
import ./helpers { route_through }
import ./presses { lead_to }

const door = room.kitchen_door

test "open floor is crossed in a straight line, at the given pace" {
  var route = route_through(door, [point(112.0, 386.0)])
  expect route.ahead == [:walk(point(112.0, 386.0))] and route.length() == 200.0
  route.advance(50.0)
  expect route.position == point(112.0, 536.0)
  route.advance(500.0)
  expect route.position == point(112.0, 386.0) and route.ahead.is_empty()
}

test "a scribble runs out of ink" {
  var route = Route(door)
  for i in 0..100 {
    lead_to(edit route, point(112.0, if i % 2 == 0 { 86.0 } else { 586.0 }))
  }

  expect route.length() == 3000.0
}

test "steering never leads into furniture" (turns: List<u8>) {
  var route = Route(point(445.0, 240.0))
  for turn in turns[..min(turns.size, 8)] {
    for _ in 0..40 {
      route = Route.toward(route.position, F64(turn) * 45.0)
      route.advance(4.0)
      expect room.is_free(route.position)
    }
  }
}
