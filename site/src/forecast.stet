// What would happen along a route, found by playing it out on a copy of the shift.
import ./events { Event }
import ./geometry { Point }
import ./route { Route }
import ./shift { Shift }
import ./words { pounds, seconds }
import ./ticks { tick }

// An event, with where the waiter would be when it happened, and how many milliseconds from now.
pub data Omen { at: Point, after: Int, event: Event }

pub data Forecast {
  // The shift when the route ends, or at closing time if that's sooner.
  ending: Shift,
  omens: List<Omen> = [],
  // The stretches of the path, and the places of waits, that are in view of someone who might ask.
  exposed: List<List<Point>> = [],
  exposed_waits: List<Point> = [],
}

pub fn forecast(shift: Shift, route: Route) -> Forecast {
  // The ending is just what the clock brings to a waiter who's given the route and left alone.
  spec ticks = (result.ending.now - shift.now) / 20
  claim identical(result.ending, after_ticks(sent_along(shift, route), ticks))
  claim result.ending.waiter.route.ahead.is_empty() or result.ending.is_over()

  var found = Forecast { ending: shift }, stretch = List<Point>(), passed = 0
  found.ending.follow(route)
  while not found.ending.waiter.route.ahead.is_empty() and not found.ending.is_over() {
    invariant passed >= 0 and found.ending.now == shift.now + 20 * passed
    invariant identical(found.ending, after_ticks(sent_along(shift, route), passed))

    passed += 1
    is_walking = found.ending.waiter.is_walking()
    happened = events.pass_tick(edit found.ending)
    (at, after) = (found.ending.waiter.position(), passed * tick)
    found.omens.append(happened.map(event => Omen { at, after, event }))
    if not found.ending.is_exposed() {
      if not stretch.is_empty() { found.exposed.push(replace(edit stretch, [])) }
    } else if is_walking {
      stretch.push(at)
    } else if not found.exposed_waits.has(at) {
      found.exposed_waits.push(at)
    }
  }

  if not stretch.is_empty() { found.exposed.push(stretch) }
  found
}

// These two are what Go and the clock do. Only claims use them.
pub fn sent_along(shift: Shift, route: Route) -> Shift {
  var sent = shift
  sent.follow(route)
  sent
}

pub fn after_tick(shift: Shift) -> Shift {
  var later = shift
  later.pass_tick()
  later
}

spec fn after_ticks(shift: Shift, count: Int) -> Shift {
  if count <= 0 { shift } else { after_tick(after_ticks(shift, count - 1)) }
}

// The one line that says what's different at the end.
pub fn Forecast.summary(self, present: Shift) -> Text {
  ahead = "{seconds(@ending.now - present.now)} ahead"
  moment = if @ending.is_over() { "Closing time, {ahead}" } else { ahead }
  requests = (@ending.requests() - present.requests()).with_noun("new request", "new requests")
  bites = (@ending.supper.bites - present.supper.bites).with_noun("bite", "bites")
  "{moment}: {requests}, {bites}, tips {change_in_tips(@ending.tips() - present.tips())}."
}

fn change_in_tips(pence: Int) -> Text {
  if pence == 0 { return "unchanged" }
  if pence > 0 { "up {pounds(pence)}" } else { "down {pounds(-pence)}" }
}
