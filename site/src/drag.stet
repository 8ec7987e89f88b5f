// What a pointer adds to a route, from when it's pressed until it's let go.
import ./geometry { Point }
import ./route { Route }
import ./targets { Target }

pub type Drag {
  // What would be walked if the pointer were let go now.
  pub readonly route: Route,
  start: Route,
  // This follows the pointer and ignores targets, so one that's only crossed doesn't bend the path.
  traced: Route,
  // The target that the pointer is on, and what had been traced when it came to it.
  approach: (Target, Route)? = none,
}

pub fn Drag.new(start: Route) -> Drag { Drag { route: start, start, traced: start } }

pub fn Drag.has_added(self) -> Bool { @route != @start }

// `targets` are the ones that the room is showing.
pub fn Drag.move_to(edit self, pointer: Point, targets: [Target]) {
  // In a plan, reaching a bubble may serve it and so hide it. It's the target until it's left.
  if not (@approach is some((target, _)) and target.is_under(pointer)) {
    @approach =
      targets.first_where(target => target.is_under(pointer)).map(target => (target, @traced))
  }

  if @traced != @start or not @start.is_gripped_at(pointer) { @traced.extend_to(pointer) }
  if @approach is some((target, way_there)) and not target.is_in_reach(@traced.end()) {
    @route = way_there
    @route.extend_to(target.place())
  } else {
    @route = @traced
  }
}
