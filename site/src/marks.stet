// The marks along a route, and a place to draw each one where it hides no other.
import ./events { Event }
import ./forecast { Omen }
import ./geometry { Point }
import ./room
import ./route { Route }
import ./shift { Shift }
import ./sizes { bubble_radius, ghost_radius, plate_radius }

// The bites at one place share a mark. `after` is the time to the event, or to the last of the
// bites.
pub type Meaning = wait(time: Int) | offer | omen(event: Event, after: Int, count: Int)

// A mark is about the place `at`, and is drawn at `center`, which is as near to it as there's room.
pub data Mark { meaning: Meaning, at: Point, center: Point }

// The one for bites has both a fork and a number in it. The rest are a little smaller than a diner.
pub fn Mark.radius(self) -> F64 {
  if @meaning is :omen(:took_bite, _, _) { 28.0 } else { 18.0 }
}

data Disc { center: Point, radius: F64 }

// `shown` is the moment that the room is drawn at.
pub fn marks_for(route: Route, omens: [Omen], shown: Shift) -> List<Mark> {
  stops = route.stops()
  var marks = stops.map(((at, step)) => Mark {
    meaning: if step is :wait(time) { :wait(time) } else { :offer },
    at,
    center: at,
  })

  for omen in omens { add_omen(edit marks, omen) }

  // The waiter will stand at each stop, so its mark is beside it from the first.
  var taken = in_the_way(shown) + stops.map(((at, _)) => Disc { center: at, radius: ghost_radius })
  for edit mark in marks {
    mark.center = free_place(mark.at, mark.radius(), taken)
    taken.push(Disc { center: mark.center, radius: mark.radius() })
  }

  marks
}

fn add_omen(edit marks: List<Mark>, omen: Omen) {
  for edit mark in marks {
    if omen.event == :took_bite
        and mark.at == omen.at
        and mark.meaning is :omen(:took_bite, _, count) {
      mark.meaning = :omen(:took_bite, omen.after, count + 1)
      return
    }
  }

  marks.push(Mark { meaning: :omen(omen.event, omen.after, 1), at: omen.at, center: omen.at })
}

fn in_the_way(shown: Shift) -> List<Disc> {
  // The word stays upright when the room is turned, so its disc has room for it either way.
  var discs: List<Disc> = [
    Disc { center: room.supper_table, radius: plate_radius },
    Disc { center: room.supper_label, radius: 30.0 },
  ]

  if not shown.waiter.is_walking() {
    discs.push(Disc { center: shown.waiter.position(), radius: ghost_radius })
  }

  for number in 1..=room.table_count {
    discs.push(Disc { center: room.table_center(number), radius: 12.0 })
  }

  for diner in shown.diners {
    discs.push(Disc { center: diner.seat.eye(), radius: 20.0 })
    if diner.request is not none {
      // A mark may touch the outer edge of the bubble's ring.
      discs.push(Disc { center: diner.seat.behind_chair(), radius: bubble_radius + 1.0 })
    }
  }

  discs
}

// This tries wider and wider rings. If the whole room is full, the mark stays where it is.
fn free_place(near: Point, radius: F64, taken: [Disc]) -> Point {
  for ring in 0..50 {
    places = max(6 * ring, 1)
    for i in 0..places {
      center = near.moved(F64(360 * i / places - 90), F64(20 * ring))
      if room.within_walls(center) == center
          and taken.all(disc => disc.center.distance_to(center) >= disc.radius + radius) {
        return center
      }
    }
  }

  near
}
