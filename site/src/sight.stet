// Lines of sight. They're worked out in whole numbers, so that the answer is exact and can be
// proved.
import ./geometry { Point }

const farthest = 2000

pub type Coordinate = Int where -farthest <= it <= farthest

// A position that's been rounded to the nearest unit.
pub data Spot { x: Coordinate, y: Coordinate }

pub fn spot(x: Coordinate, y: Coordinate) -> Spot { Spot { x, y } }

pub fn spot_at(point: Point) -> Spot {
  spot(
    point.x.round().to_int_clamped(-farthest, farthest),
    point.y.round().to_int_clamped(-farthest, farthest),
  )
}

pub fn Spot.point(self) -> Point { Point { x: F64(@x), y: F64(@y) } }

// Something that can't be seen through. A panel is a leaf of the screen, or a raised menu.
pub type Cover = pillar(center: Spot, radius: u8) | panel(from: Spot, to: Spot)

pub fn is_clear(eye: Spot, target: Spot, covers: [Cover]) -> Bool {
  claim result == every cover in covers { not cover.blocks(eye, target) }

  not covers.any(cover => cover.blocks(eye, target))
}

// A line that only grazes the cover counts as blocked.
pub fn Cover.blocks(self, eye: Spot, target: Spot) -> Bool {
  match self {
    :pillar(center, radius) => meets_circle(eye, target, center, radius)
    :panel(from, to) => segments_meet(eye, target, from, to)
  }
}

fn meets_circle(eye: Spot, target: Spot, center: Spot, radius: Int) -> Bool {
  if dot(eye, target, center) <= 0 { return dot(eye, center, center) <= radius * radius }
  if dot(target, eye, center) <= 0 { return dot(target, center, center) <= radius * radius }

  // The center is alongside the line, so what matters is how far it is to one side.
  aside = cross(eye, target, center)
  aside * aside <= radius * radius * dot(eye, target, target)
}

pub fn segments_meet(a: Spot, b: Spot, c: Spot, d: Spot) -> Bool {
  ranges_meet(a.x, b.x, c.x, d.x)
    and ranges_meet(a.y, b.y, c.y, d.y)
    and not have_same_sign(cross(a, b, c), cross(a, b, d))
    and not have_same_sign(cross(c, d, a), cross(c, d, b))
}

fn ranges_meet(a: Int, b: Int, c: Int, d: Int) -> Bool {
  min(a, b) <= max(c, d) and min(c, d) <= max(a, b)
}

fn have_same_sign(a: Int, b: Int) -> Bool { (a > 0 and b > 0) or (a < 0 and b < 0) }

// These are the products of the two arrows that go from the origin to a and to b.
pub fn dot(origin: Spot, a: Spot, b: Spot) -> Int {
  (a.x - origin.x) * (b.x - origin.x) + (a.y - origin.y) * (b.y - origin.y)
}

pub fn cross(origin: Spot, a: Spot, b: Spot) -> Int {
  (a.x - origin.x) * (b.y - origin.y) - (a.y - origin.y) * (b.x - origin.x)
}
