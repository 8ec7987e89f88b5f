import ./geometry { point }
import ./helpers { route_through }
import ./nights { Night }
import ./plan { Plan }
import ./room

// Tuesday's Vicar, whose bubble is at (195, 86).
const vicar = Target.bubble(Night.tuesday.seats()[0])

fn dragged(from: Point, pointers: [Point], targets: [Target]) -> Route {
  var drag = Drag(Route(from))
  for pointer in pointers { drag.move_to(pointer, targets) }
  drag.route
}

test "a press anywhere on any night's bubble leads within reach, from afar or from just short" {
  set_time_limit(3m)
  seats = each(Night.all).seats()
  bubbles = seats.map(seat => Target.bubble(seat))
  for seat in seats {
    just_short = [-12.0, 0.0, 12.0].map(
      turn => room.table_center(seat.table_number).moved(seat.angle + turn, 94.5)
    )
    for from in [room.kitchen_door, room.supper_seat] + just_short.filter(room.is_free) {
      for angle in 0..360 by 30 {
        for radius in [12.0, 24.0] {
          end = dragged(from, [seat.behind_chair().moved(F64(angle), radius)], bubbles).end()
          expect room.is_at_table(end, seat.table_number) and room.is_free(end)
        }
      }
    }
  }
}

test "from wherever the waiter stands behind the screen, the word and the plate lead within reach" {
  set_time_limit(2m)
  targets = [Target.plate, Target.supper_word(each(false, true))]
  var pointers = List<Point>()
  for x in 930..=990 by 6 {
    for y in 290..=404 by 6 { pointers.push(point(F64(x), F64(y))) }
  }

  pointers.retain(pointer => targets.any(target => target.is_under(pointer)))
  expect pointers.size > 90
  for x in 896..=968 by 12 {
    for y in 250..=430 by 12 {
      from = point(F64(x), F64(y))
      if not room.is_free(from) { continue }
      for pointer in pointers {
        expect room.is_at_supper(dragged(from, [pointer], targets).end())
      }
    }
  }
}

test "a drag that leaves the seat by way of the word isn't drawn back to it" {
  pointers = [point(935.0, 372.0), point(955.0, 378.0), point(958.0, 430.0)]
  route = dragged(room.supper_seat, pointers, [Target.supper_word(false)])
  expect route.points() == [room.supper_seat].list() + pointers
}

type Across = Int where 150 <= it <= 240
type Down = Int where 40 <= it <= 130

test "a drag is changed by a bubble only if it ends on it, and would fall short" (
  places: [(Across, Down); 5],
) {
  pointers = places.map(((x, y)) => point(F64(x), F64(y)))
  plain = route_through(room.kitchen_door, pointers)
  route = dragged(room.kitchen_door, pointers, [vicar])
  if vicar.is_under(pointers[4]) and not room.is_at_table(plain.end(), 1) {
    expect room.is_at_table(route.end(), 1)
  } else {
    expect route == plain
  }
}

test "a press just off a bubble leads to the bare floor there" {
  spot = vicar.place() + point(-26.0, 0.0)
  expect dragged(room.kitchen_door, [spot], [vicar]).end() == spot
}

test "a drag that's taken off a bubble before it has drawn anything leaves nothing to undo" {
  var plan = Plan(room.kitchen_door)
  plan.add_place(point(170.0, 70.0))
  before = copy plan.route
  plan.drag_to(point(183.0, 77.0), targets: [vicar])
  expect plan.route.ends_at_table()
  plan.drag_to(point(165.0, 70.0), targets: [vicar])
  expect plan.route == before
  plan.undo()
  expect plan.route == Route(room.kitchen_door)
}
