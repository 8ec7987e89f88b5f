// Where a press or a drag leads. The first of these rules that applies decides:
//
// 1. One that ends on a target leads within reach of it.
// 2. One that stays close to the route's end only takes hold of it.
// 3. Any other leads to the floor that's pointed at, or to the place to stand for what's there.
import ./gaze { Seat }
import ./geometry { Point, point }
import ./items { Item }
import ./room
import ./route { Route }
import ./shift { Shift }
import ./sizes { bubble_radius, plate_radius, supper_word_length }
import ./ways { nearest_corner }

// What a pointer adds to a route, from when it's pressed until it's let go.
pub type Drag {
  // What would be walked if the pointer were let go now.
  pub readonly route: Route,
  start: Route,
  // This follows the pointer and ignores targets, so one that's only crossed doesn't bend the path.
  traced: Route,
  // The target that the pointer is on, and what had been traced when it came to it.
  approach: (Target, Route)? = none,
}

pub fn Drag.new(start: Route) -> Drag { Drag { route: start, start, traced: start } }

pub fn Drag.has_added(self) -> Bool { @route != @start }

// `targets` are the ones that the room is showing.
pub fn Drag.move_to(edit self, pointer: Point, targets: [Target]) {
  // In a plan, reaching a bubble may serve it and so hide it. It's the target until it's left.
  if not (@approach is some((target, _)) and target.is_under(pointer)) {
    @approach =
      targets.first_where(target => target.is_under(pointer)).map(target => (target, @traced))
  }

  if @traced != @start or not takes_hold(pointer, @start) { lead_to(edit @traced, pointer) }
  if @approach is some((target, way_there)) and not target.is_in_reach(@traced.end()) {
    @route = way_there
    lead_to(edit @route, target.place())
  } else {
    @route = @traced
  }
}

// A place's key does what a press on that place would, but it can't land on a target by accident.
pub fn after_key(route: Route, place: Point) -> Route {
  var press = Drag(route)
  press.move_to(place, [])
  press.route
}

// Something that promises a reach to whoever points at it, though the floor under it may fall
// short.
pub type Target = bubble(Seat) | plate | supper_word(is_turned: Bool)

// A target's ring or outline is drawn 2 beyond its size, and a press may miss that by 1 more.
const target_margin = 3.0

pub fn targets_in(shown: Shift, is_turned: Bool) -> List<Target> {
  shown.waiting().map(diner => Target.bubble(diner.seat))
    + [Target.plate, Target.supper_word(is_turned)]
}

fn Target.is_under(self, pointer: Point) -> Bool {
  match self {
    :bubble(seat) => pointer.distance_to(seat.behind_chair()) <= bubble_radius + target_margin
    :plate => pointer.distance_to(room.supper_table) <= plate_radius + target_margin
    :supper_word(is_turned) => {
      // The word stays upright when the room is turned. Its place is the middle of its baseline.
      offset = pointer - room.supper_label
      on_screen = if is_turned { point(-offset.y, offset.x) } else { offset }
      on_screen.x.abs() <= supper_word_length / 2.0 + target_margin and -16.0 <= on_screen.y <= 6.0
    }
  }
}

fn Target.is_in_reach(self, position: Point) -> Bool {
  match self {
    :bubble(seat) => room.is_at_table(position, seat.table_number)
    :plate | :supper_word(_) => room.is_at_supper(position)
  }
}

// Somewhere to stand that's well within reach.
fn Target.place(self) -> Point {
  match self {
    :bubble(seat) => seat.behind_chair()
    :plate | :supper_word(_) => room.supper_seat
  }
}

const grip_radius = 28.0

// A press on the sideboard is always meant for a dish.
fn takes_hold(pointer: Point, route: Route) -> Bool {
  pointer.distance_to(route.end()) < grip_radius and pointer.x > room.sideboard_edge
}

// A pointer that has moved less than this adds nothing.
const shortest_walk = 6.0

pub fn lead_to(edit route: Route, pointer: Point) {
  end = route.end()
  goal = destination(pointer, end)

  // Fetching a dish takes a new stop there, so that walk is made however short it is.
  is_fetching = not route.has_walk() and Item.all.any(item => goal == room.station(item))
  if goal.distance_to(end) >= shortest_walk or is_fetching { route.extend_to(goal) }
}

// The floor this close to the supper's table belongs to the seat. That can't stand in for the plate
// as a target, nor the plate for it: it bends a drag that only crosses it, and gives way to a grip.
const nook_radius = 45.0

// The place to stand is the seat for the supper's nook, a dish's station for the sideboard, and the
// near side of any other furniture.
fn destination(pointer: Point, coming_from: Point) -> Point {
  if room.is_at_supper(pointer) or pointer.distance_to(room.supper_table) < nook_radius {
    return room.supper_seat
  }

  inside = room.within_walls(pointer)
  if pointer.x < inside.x
      and Item.all.first_where(item => room.is_at_station(inside, item)) is some(item) {
    return room.station(item)
  }

  solid = room.solids.first_where(solid => solid.contains(inside)) else return inside
  core = inside.nearest_on(solid.from, solid.to)
  beside = core.moved(core.angle_to(coming_from), solid.clearance + 3.0)
  if room.is_free(beside) { return beside }
  nearest_corner(inside) else coming_from
}
