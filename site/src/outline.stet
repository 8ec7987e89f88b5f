// The shape of what a diner can see, with the shadows cut out of it, for drawing on the floor.
import ./gaze { Gaze }
import ./geometry { Point, point, turn_between }
import ./sight { Cover }

const rays = 20

// The polygon begins at the eye, and then follows the far edge of the view.
pub fn outline(gaze: Gaze, covers: [Cover]) -> List<Point> {
  near = covers.filter(cover => gap_to(cover, gaze.eye) < gaze.reach)
  var turns = List.filled_by(rays + 1, i => gaze.spread * (2.0 * F64(i) / F64(rays) - 1.0))

  // A ray on each side of every edge keeps the shadows sharp, and still while the head turns.
  for edge in near.flat_map(cover => edges(cover, gaze.eye)) {
    turn = turn_between(gaze.facing, edge)
    if turn.abs() < gaze.spread - 0.05 { turns.extend([turn - 0.05, turn + 0.05]) }
  }

  turns.sort_with((a, b) => a < b)
  [gaze.eye] + turns.map(turn => ray_end(gaze, gaze.facing + turn, near))
}

fn gap_to(cover: Cover, eye: Point) -> F64 {
  match cover {
    :pillar(center, radius) => eye.distance_to(center.point()) - F64(radius)
    :panel(from, to) => eye.distance_to(eye.nearest_on(from.point(), to.point()))
  }
}

// The directions in which a cover begins and ends.
fn edges(cover: Cover, eye: Point) -> List<F64> {
  match cover {
    :pillar(center, radius) => {
      half = (F64(radius) / eye.distance_to(center.point())).asin().to_degrees()
      [eye.angle_to(center.point()) - half, eye.angle_to(center.point()) + half]
    }
    :panel(from, to) => [eye.angle_to(from.point()), eye.angle_to(to.point())]
  }
}

fn ray_end(gaze: Gaze, angle: F64, covers: [Cover]) -> Point {
  direction = point(0.0, 0.0).moved(angle, 1.0)
  var distance = gaze.reach
  for cover in covers {
    if hit(cover, gaze.eye, direction) is some(at) { distance = min(distance, at) }
  }

  gaze.eye + direction * distance
}

// How far the ray goes before it meets the cover, if it does.
fn hit(cover: Cover, eye: Point, direction: Point) -> F64? {
  match cover {
    :pillar(center, radius) => {
      offset = center.point() - eye
      ahead = offset.x * direction.x + offset.y * direction.y
      depth = F64(radius).powi(2) - cross(direction, offset).powi(2)
      if ahead > 0.0 and depth >= 0.0 { ahead - depth.sqrt() } else { none }
    }
    :panel(from, to) => {
      (offset, along) = (from.point() - eye, to.point() - from.point())
      slant = cross(direction, along)
      if slant == 0.0 { return none }
      (ahead, share) = (cross(offset, along) / slant, cross(offset, direction) / slant)
      if ahead > 0.0 and 0.0 <= share <= 1.0 { ahead } else { none }
    }
  }
}

fn cross(a: Point, b: Point) -> F64 { a.x * b.y - a.y * b.x }
