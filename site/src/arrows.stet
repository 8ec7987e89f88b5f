// The arrow keys that are down.
import ./game
import ./geometry { Point }
import ./orientation { floor_direction }
import ./route { Route }

// These are directions on the screen, since the room may turn while a key is down.
var held: List<Point> = []
var held_before_plan: List<Point> = []

pub fn hold(direction: Point) {
  if not @held.has(direction) { @held.push(direction) }
}

pub fn let_go(direction: Point) { @held.retain(other => other != direction) }
pub fn let_go_of_all() { @held = [] }

// Only an arrow that was down before a plan was opened may go on steering once it's canceled.
pub fn note_plan_opened() { @held_before_plan = @held }
pub fn note_plan_canceled() { @held.retain(arrow => @held_before_plan.has(arrow)) }

// The angle on the floor that the held arrows add up to.
pub fn heading() -> F64? {
  var direction = Point {}
  for arrow in @held { direction = direction + arrow }
  if direction == Point {} { none } else { Point {}.angle_to(floor_direction(direction)) }
}

pub fn steer() {
  angle = heading() else return
  game.follow(Route.toward(game.shift.waiter.position(), angle))
}
