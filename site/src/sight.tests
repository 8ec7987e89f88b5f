const pillar = Cover.pillar(spot(100, 0), 20)
const menu = Cover.panel(spot(50, -10), spot(50, 10))

test "a pillar hides what's behind it, but not what's before it or beside it" {
  expect pillar.blocks(spot(0, 0), spot(200, 0))
  expect not pillar.blocks(spot(0, 0), spot(79, 0))
  expect not pillar.blocks(spot(121, 0), spot(200, 0))
  expect pillar.blocks(spot(0, 20), spot(200, 20))
  expect not pillar.blocks(spot(0, 21), spot(200, 21))
}

test "a menu hides what's behind it, up to its very edge" {
  expect menu.blocks(spot(0, 0), spot(100, 20))
  expect not menu.blocks(spot(0, 0), spot(100, 21))
  expect not menu.blocks(spot(0, 0), spot(49, 0))
}

test "a menu that's edge on blocks only a line that reaches it" {
  expect menu.blocks(spot(50, -40), spot(50, 40))
  expect not menu.blocks(spot(50, 11), spot(50, 40))
}

test "one cover among several is enough" {
  expect is_clear(spot(0, 0), spot(200, 0), [])
  expect is_clear(spot(0, 30), spot(200, 30), [menu, pillar])
  expect not is_clear(spot(0, 15), spot(200, 15), [menu, pillar])
}

type Small = Int where -12 <= it <= 12
data Place { x: Small, y: Small }

fn Place.spot(self) -> Spot { spot(@x, @y) }

test "a pillar blocks just the lines that come within its radius" (a: Place, b: Place, c: Place) {
  center = c.spot().point()
  gap = center.distance_to(center.nearest_on(a.spot().point(), b.spot().point()))
  expect Cover.pillar(c.spot(), 5).blocks(a.spot(), b.spot()) == (gap < 5.000001)
}

// This solves for where the two lines cross, and for parallel ones it tries each end.
fn plainly_meet(a: Point, b: Point, c: Point, d: Point) -> Bool {
  (u, v, w) = (b - a, d - c, c - a)
  divisor = u.x * v.y - u.y * v.x
  if divisor == 0.0 {
    ends = [(a, c, d), (b, c, d), (c, a, b), (d, a, b)]
    return ends.any(((end, from, to)) => end.distance_to(end.nearest_on(from, to)) < 0.000001)
  }

  0.0 <= (w.x * v.y - w.y * v.x) / divisor <= 1.0
    and 0.0 <= (w.x * u.y - w.y * u.x) / divisor <= 1.0
}

test "a panel blocks just the lines that meet it" (a: Place, b: Place, c: Place, d: Place) {
  expect Cover.panel(c.spot(), d.spot()).blocks(a.spot(), b.spot())
    == plainly_meet(a.spot().point(), b.spot().point(), c.spot().point(), d.spot().point())
}
