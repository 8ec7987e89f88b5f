// The search for the shortest way round the furniture.
import ./geometry { Point }
import ./room

// A shortest way bends only beside furniture, so these rings of points are all that it needs.
const corners = find_corners()
const neighbors = corners.map(corner => corners_in_reach(corner))

fn find_corners() -> List<Point> {
  var found = List<Point>()
  for solid in room.solids {
    for center in if solid.from == solid.to {
      [solid.from][..]
    } else {
      [solid.from, solid.to][..]
    } {
      for angle in 0..360 by 30 {
        corner = center.moved(F64(angle), solid.clearance * 1.04 + 1.0)
        if room.is_free(corner) and not found.has(corner) { found.push(corner) }
      }
    }
  }

  found
}

// This is always free floor, so it's somewhere to go when the place that was meant isn't.
pub fn nearest_corner(position: Point) -> Point? {
  corners.min_by(corner => corner.distance_to(position))
}

fn corners_in_reach(position: Point) -> List<Int> {
  var found = List<Int>()
  for i, corner in corners {
    if room.can_walk(position, corner) { found.push(i) }
  }

  found
}

data Visit { distance: F64, previous: Int? = none, is_settled: Bool = false }

// This is an A* search over the corners. The way is empty if there's none.
pub fn find_way(start: Point, goal: Point) -> List<Point> {
  if room.can_walk(start, goal) { return [goal] }
  var visits = Map<Int, Visit>()
  for i in corners_in_reach(start) {
    visits[i] = Visit { distance: start.distance_to(corners[i]) }
  }

  while most_promising(visits, goal) is some(i) {
    if room.can_walk(corners[i], goal) { return retrace(visits, i) + [goal] }
    settle(edit visits, i)
  }

  []
}

fn most_promising(visits: Map<Int, Visit>, goal: Point) -> Int? {
  var best: Int? = none, least = F64.infinity()
  for i, visit in visits {
    estimate = visit.distance + corners[i].distance_to(goal)
    if not visit.is_settled and estimate < least {
      best = i
      least = estimate
    }
  }

  best
}

fn settle(edit visits: Map<Int, Visit>, corner: Int) {
  visits[corner].is_settled = true
  for next in neighbors[corner] {
    distance = visits[corner].distance + corners[corner].distance_to(corners[next])
    if distance < (visits.get(next)?.distance else F64.infinity()) {
      visits[next] = Visit { distance, previous: corner }
    }
  }
}

fn retrace(visits: Map<Int, Visit>, last: Int) -> List<Point> {
  var way = [corners[last]].list(), at = last
  while visits[at].previous is some(previous) {
    way.push(corners[previous])
    at = previous
  }

  way.reversed()
}
