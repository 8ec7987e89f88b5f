import ./forecast { forecast }
import ./geometry { point }
import ./helpers { pick_key, route_by, route_through }
import ./nights { Night }

fn expect_readable(night: Night, route: Route) {
  found = forecast(Shift(night), route)
  marks = marks_for(route, found.omens, found.ending)
  told = marks.sum(mark => if mark.meaning is :omen(_, _, count) { count } else { 0 })
  expect told == found.omens.size
  for i, mark in marks {
    expect room.within_walls(mark.center) == mark.center
    expect mark.center.distance_to(route.end()) >= mark.radius() + 25.0
    expect mark.center.distance_to(room.supper_label) >= mark.radius() + 28.0
    for number in 1..=room.table_count {
      expect mark.center.distance_to(room.table_center(number)) >= mark.radius() + 10.0
    }

    for other in marks[..i] {
      expect mark.center.distance_to(other.center) >= mark.radius() + other.radius()
    }
  }
}

test "every omen has a mark, and none hides another, the ghost or a label" (
  night: Night,
  stops: [u8; 4],
) {
  set_time_limit(2m)
  keys = stops.map(stop => "{pick_key(stop)}{"z".repeat(stop % 16)}{"a".repeat(stop % 3)}").join("")
  expect_readable(night, route_by(Shift(night), keys))
}

test "sixty waits a step apart, in the middle of a full house, can all be read" {
  var route = route_through(room.kitchen_door, [point(445.0, 240.0)])
  for i in 0..60 {
    expect route.add_wait()
    route.extend_toward(F64(i) * 90.0)
  }

  expect route.stops().size == 60
  expect_readable(:saturday, route)
}

test "each of sixty offers at one table has a mark that can be read" {
  shift = Shift(:saturday)
  route = route_by(shift, "4 a*60")
  expect marks_for(route, [], shift).count(mark => mark.meaning == :offer) == 60
  expect_readable(:saturday, route)
}

test "a mark with room round it is drawn on the path" {
  shift = Shift(:tuesday)
  route = route_by(shift, "e")
  found = forecast(shift, route)
  [mark] = marks_for(route, found.omens, found.ending)[..] else panic("there isn't just one mark")
  expect mark.center == mark.at
}
