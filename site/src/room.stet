// The floor plan. The sideboard runs down the left wall, and the supper is by the right one.
import ./geometry { Point, point }
import ./items { Item }
import ./sight { Cover, segments_meet, spot_at }

pub const width = 1000.0
pub const height = 640.0

pub const table_count = 8
pub type TableNumber = Int where 1 <= it <= table_count

const table_centers = [
  point(265.0, 135.0),
  point(505.0, 135.0),
  point(745.0, 135.0),
  point(385.0, 320.0),
  point(625.0, 320.0),
  point(265.0, 505.0),
  point(505.0, 505.0),
  point(745.0, 505.0),
]

pub fn table_center(number: TableNumber) -> Point { table_centers[number - 1] }

pub const pillar_radius = 20

pub const pillars = [
  point(385.0, 150.0),
  point(625.0, 150.0),
  point(225.0, 320.0),
  point(505.0, 320.0),
  point(785.0, 320.0),
  point(385.0, 490.0),
  point(625.0, 490.0),
]

// The hinges of the folding screen.
pub const screen = [
  point(926.0, 226.0),
  point(878.0, 244.0),
  point(888.0, 282.0),
  point(868.0, 320.0),
  point(888.0, 358.0),
  point(878.0, 396.0),
  point(926.0, 414.0),
]

pub const kitchen_door = point(112.0, 586.0)
pub const supper_table = point(960.0, 320.0)
pub const supper_seat = point(918.0, 320.0)
pub const supper_label = point(956.0, 376.0)

// The sideboard reaches this far from the left wall.
pub const sideboard_edge = 84.0

// Where an item is laid out, and where the waiter stands to pick it up.
pub fn dish(item: Item) -> Point { point(46.0, station(item).y) }
pub fn station(item: Item) -> Point { point(top_left.x, 110.0 + 95.0 * F64(Int(item))) }

pub fn is_at_station(position: Point, item: Item) -> Bool {
  position.distance_to(station(item)) <= 36.0
}

pub fn is_at_table(position: Point, number: TableNumber) -> Bool {
  position.distance_to(table_center(number)) <= 94.0
}

// The tables are too far apart for anyone to be at two.
pub fn table_beside(position: Point) -> TableNumber? {
  claim (result is none) == every number in 1..=8 { not is_at_table(position, number) }

  for number in 1..=table_count {
    if is_at_table(position, number) { return number }
  }

  none
}

pub fn is_at_supper(position: Point) -> Bool { position.distance_to(supper_seat) <= 30.0 }

// What blocks the view all night. Tables are too low to.
pub const fixed_covers: List<Cover> = pillars.map(at => Cover.pillar(spot_at(at), pillar_radius))
  + leaves().map(((from, to)) => Cover.panel(spot_at(from), spot_at(to)))

fn leaves() -> List<(Point, Point)> {
  List.filled_by(screen.size - 1, i => (screen[i], screen[i + 1]))
}

// The corners of the floor that the waiter can reach.
const top_left = point(104.0, 34.0)
const bottom_right = point(968.0, 606.0)

pub fn within_walls(position: Point) -> Point {
  point(position.x.clamp(top_left.x, bottom_right.x), position.y.clamp(top_left.y, bottom_right.y))
}

// Furniture to walk round. The waiter's center has to stay `clearance` away from its segment.
pub data Solid { from: Point, to: Point, clearance: F64 }

fn round_solid(center: Point, clearance: F64) -> Solid {
  Solid { from: center, to: center, clearance }
}

pub const solids: List<Solid> = table_centers.map(at => round_solid(at, 72.0))
  + pillars.map(at => round_solid(at, 32.0))
  + leaves().map(((from, to)) => Solid { from, to, clearance: 14.0 })
  + [round_solid(supper_table, 34.0)]

pub fn Solid.contains(self, position: Point) -> Bool {
  position.distance_to(position.nearest_on(@from, @to)) < @clearance
}

fn Solid.obstructs(self, start: Point, end: Point) -> Bool {
  @contains(start)
    or @contains(end)
    or @contains(@from.nearest_on(start, end))
    or @contains(@to.nearest_on(start, end))
    or segments_meet(spot_at(start), spot_at(end), spot_at(@from), spot_at(@to))
}

pub fn is_free(position: Point) -> Bool {
  within_walls(position) == position and not solids.any(solid => solid.contains(position))
}

pub fn can_walk(start: Point, end: Point) -> Bool {
  within_walls(end) == end and not solids.any(solid => solid.obstructs(start, end))
}

// Nobody is at two dishes at once.
pub proof fn stations_are_apart(position: Point, item: Item, other: Item) {
  claim if is_at_station(position, item) and is_at_station(position, other) { item == other }

  near_station(position, item)
  near_station(position, other)
}

// Nothing can be picked up from the supper, so a hand that's free there stays free.
pub proof fn supper_is_apart(position: Point) {
  claim if is_at_supper(position) {
    every item: Item { not is_at_station(position, item) }
  }

  offset = supper_seat - position
  short_offset(offset.x, offset.y)
  prove every item: Item {
    if is_at_station(position, item) { position.x <= 150.0 }
  } by {
    near_station(position, item)
  }
}

proof fn near_station(position: Point, item: Item) {
  claim if is_at_station(position, item) {
    position.x <= 150.0 and station(item).y - 40.0 <= position.y <= station(item).y + 40.0
  }
}

proof fn short_offset(x: F64, y: F64) {
  claim if (x * x + y * y).sqrt() <= 36.0 { -37.0 <= x <= 37.0 and -37.0 <= y <= 37.0 }
}
