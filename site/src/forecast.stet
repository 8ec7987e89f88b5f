// What would happen along a path, found by playing it out on a copy of the shift.
import ./events { Event }
import ./geometry { Point }
import ./route { Route }
import ./shift { Shift }

// An event, and where the waiter would be when it happened.
pub data Omen { at: Point, event: Event }

// `exposed` has the stretches of the path that are in view of someone who might ask for something.
pub data Forecast { omens: List<Omen> = [], exposed: List<List<Point>> = [] }

pub fn forecast(take shift: Shift, route: Route) -> Forecast {
  shift.follow(route)
  var found = Forecast {}, stretch = List<Point>()
  while shift.waiter.is_walking() and not shift.is_over() {
    happened = events.step(edit shift)
    at = shift.waiter.position()
    found.omens.append(happened.map(event => Omen { at, event }))
    if shift.is_exposed() {
      stretch.push(at)
    } else if not stretch.is_empty() {
      found.exposed.push(replace(edit stretch, []))
    }
  }

  if not stretch.is_empty() { found.exposed.push(stretch) }
  found
}
