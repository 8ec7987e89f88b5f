import ./helpers { pass }
import ./shift { Shift }

fn encloses(polygon: [Point], at: Point) -> Bool {
  var is_inside = false, from = polygon[polygon.size - 1]
  for to in polygon {
    if (from.y > at.y) != (to.y > at.y) {
      if at.x < from.x + (at.y - from.y) / (to.y - from.y) * (to.x - from.x) {
        is_inside = not is_inside
      }
    }

    from = to
  }

  is_inside
}

// The rule rounds positions, so right at an edge the two may differ. Then a neighbor agrees.
test "the light on the floor is where the rule says that a diner sees" {
  var shift = Shift(:saturday), lit = 0
  for _ in 0..4 {
    pass(edit shift, 3700)
    covers = shift.covers()
    for gaze in shift.diners.filter_map(diner => diner.gaze(shift.now)) {
      polygon = outline(gaze, covers)
      for x in 100..970 by 23 {
        for y in 30..610 by 23 {
          at = point(F64(x), F64(y))
          is_lit = encloses(polygon, at)
          if is_lit { lit += 1 }
          if is_lit == gaze.sees(at, covers) { continue }
          expect [0.0, 90.0, 180.0, 270.0].any(
            angle => gaze.sees(at.moved(angle, 4.0), covers) == is_lit
          )
        }
      }
    }
  }

  expect lit > 1000
}
