import ./geometry { point }
import ./helpers { pick_key, place_for }
import ./room

type Across = Int where -50 <= it <= 1050
type Down = Int where -50 <= it <= 690
type Gesture = drag([(Across, Down); 3]) | key(u8) | arrow(u8) | wait | held_wait | offer | undo

fn make(edit plan: Plan, gesture: Gesture) {
  match gesture {
    :drag(places) => {
      plan.begin_stroke()
      for (x, y) in places { plan.drag_to(point(F64(x), F64(y))) }
    }
    :key(choice) => plan.add_place(place_for(pick_key(choice)))
    :arrow(turn) => {
      plan.begin_stroke()
      for _ in 0..3 { plan.add_stretch(F64(turn) * 45.0) }
    }
    :wait => plan.add_wait()
    :held_wait => {
      plan.add_wait()
      for _ in 0..24 { plan.prolong_wait() }
    }
    :offer => plan.add_offer()
    :undo => plan.undo()
  }
}

test "Undo takes back the last gesture that added something, as far as an empty plan" (
  gestures: [Gesture; 10],
) {
  set_time_limit(2m)
  empty = Route(room.kitchen_door)
  var plan = Plan(room.kitchen_door), earlier = List<Route>()
  for gesture in gestures + List.filled(10, Gesture.undo) {
    before = copy plan.route
    make(edit plan, gesture)
    if gesture == :undo {
      expect plan.route == (earlier.pop() else empty)
    } else if plan.route != before {
      earlier.push(before)
    }
  }

  expect plan.route == empty
}

test "a drag can take hold of the plan's end without moving it, and then draw finely" {
  var plan = Plan(room.kitchen_door)
  plan.add_place(point(112.0, 386.0))
  plan.add_wait()
  plan.begin_stroke()
  plan.drag_to(point(122.0, 380.0))
  expect plan.route.ahead.size == 2
  for y in [356.0, 346.0] { plan.drag_to(point(112.0, y)) }
  expect plan.route.ahead[2..] == [:walk(point(112.0, 356.0)), :walk(point(112.0, 346.0))]
}
