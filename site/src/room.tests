// The proofs take the floor plan as given, so these hold it to what's drawn.
import ./sight { is_clear }

fn is_open(from: Point, to: Point) -> Bool { is_clear(spot_at(from), spot_at(to), fixed_covers) }

test "every pillar blocks the view out to its edge, and no further" {
  for center in pillars {
    for (aside, is_blocked) in [(-21.0, false), (-20.0, true), (20.0, true), (21.0, false)] {
      expect is_open(center + point(-30.0, aside), center + point(30.0, aside)) != is_blocked
    }
  }
}

test "the screen blocks the view from end to end, and no further" {
  for y in 200..440 {
    expect is_open(point(850.0, F64(y)), point(940.0, F64(y))) == (y < 226 or y > 414)
  }
}

test "tables don't block the view" {
  for center in table_centers {
    expect is_open(center + point(-50.0, 0.0), center + point(50.0, 0.0))
  }
}

test "the screen hides the supper from every table" {
  for number in 1..=table_count {
    for angle in 0..360 by 5 {
      eye = spot_at(table_center(number).moved(F64(angle), 52.0))
      expect not is_clear(eye, spot_at(supper_seat), fixed_covers)
    }
  }
}

test "the screen hides every place where a bite can be taken, from every chair" {
  for center in table_centers {
    for chair in 0..360 by 15 {
      for angle in 0..360 by 15 {
        expect not is_open(center.moved(F64(chair), 50.0), supper_seat.moved(F64(angle), 30.0))
      }
    }
  }
}

// The tests of routes ask `is_free`, so they wouldn't notice furniture that it had left out.
test "nobody can stand in a table, a pillar or the screen, or walk through one" {
  for (centers, radius) in [(table_centers[..], 62.0), (pillars[..], 20.0), (screen[..], 5.0)] {
    for center in centers {
      for angle in 0..360 by 30 {
        expect not is_free(center.moved(F64(angle), radius))
        expect not can_walk(center.moved(F64(angle), 80.0), center.moved(F64(angle), -80.0))
      }
    }
  }

  expect not is_free(supper_table)
  for y in 226..=414 {
    expect not can_walk(point(845.0, F64(y)), point(945.0, F64(y)))
  }
}

test "a table, a dish and the supper each have a reach, which is the same all round" {
  for degrees in 0..360 by 45 {
    angle = F64(degrees)
    for number in 1..=table_count {
      expect is_at_table(table_center(number).moved(angle, 93.9), number)
      expect not is_at_table(table_center(number).moved(angle, 94.1), number)
    }

    for item in Item.all {
      expect is_at_station(station(item).moved(angle, 35.9), item)
      expect not is_at_station(station(item).moved(angle, 36.1), item)
    }

    expect is_at_supper(supper_seat.moved(angle, 29.9))
    expect not is_at_supper(supper_seat.moved(angle, 30.1))
  }
}

test "nobody is beside two tables at once" {
  for number in 1..=table_count {
    for other in 1..number {
      midway = (table_center(number) + table_center(other)) * 0.5
      expect not is_at_table(midway, number) and not is_at_table(midway, other)
    }

    expect table_beside(table_center(number) + point(0.0, 94.0)) == number
    expect table_beside(table_center(number) + point(0.0, 95.0)) is none
  }
}
