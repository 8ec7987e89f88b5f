// Proofs that nobody sees through anything. They say what `Cover.blocks` means without any of its
// geometry, and none of this is in the built page.
import ./sight { Cover, Spot, cross, dot }

// A coordinate of the point that's step/steps of the way along a line, multiplied by steps.
spec fn part_way(from: Int, to: Int, step: Int, steps: Int) -> Int {
  from * steps + (to - from) * step
}

// If any point of the line of sight is in a pillar, the line is blocked.
pub proof fn pillars_are_opaque(
  eye: Spot,
  target: Spot,
  center: Spot,
  radius: u8,
  step: Int,
  steps: Int,
) {
  require 0 <= step <= steps and steps > 0

  spec dx = part_way(eye.x, target.x, step, steps) - center.x * steps
  spec dy = part_way(eye.y, target.y, step, steps) - center.y * steps
  spec gap = dx * dx + dy * dy
  spec limit = Int(radius) * radius
  claim if gap <= limit * steps * steps { Cover.pillar(center, radius).blocks(eye, target) }

  if gap > limit * steps * steps { return }
  length = dot(eye, target, target)
  ahead = dot(eye, target, center)
  behind = dot(target, eye, center)
  if ahead <= 0 {
    end_is_nearest(gap, limit, dot(eye, center, center), ahead, length, step, steps)
  } else if behind <= 0 {
    end_is_nearest(gap, limit, dot(target, center, center), behind, length, steps - step, steps)
  } else {
    side_is_nearest(
      dx,
      dy,
      target.x - eye.x,
      target.y - eye.y,
      cross(eye, target, center),
      limit,
      steps,
    )
  }
}

// On a line that leads away from the pillar, no point is nearer to it than the first.
proof fn end_is_nearest(
  gap: Int,
  limit: Int,
  at_end: Int,
  ahead: Int,
  length: Int,
  step: Int,
  steps: Int,
) {
  require step >= 0 and steps > 0 and ahead <= 0 and length >= 0
  require gap == at_end * steps * steps - 2 * ahead * step * steps + length * step * step
  require gap <= limit * steps * steps
  claim at_end <= limit
}

// By Pythagoras, no point of a line is nearer to the pillar than the one that's alongside it.
proof fn side_is_nearest(
  dx: Int,
  dy: Int,
  run: Int,
  rise: Int,
  aside: Int,
  limit: Int,
  steps: Int,
) {
  require steps > 0 and aside * steps == rise * dx - run * dy
  require dx * dx + dy * dy <= limit * steps * steps

  spec length = run * run + rise * rise
  claim aside * aside <= limit * length

  // The distance splits into a part across the line and a part along it.
  along = run * dx + rise * dy

  // This is Pythagoras for those two parts, with each side multiplied by the line's squared length.
  prove (dx * dx + dy * dy) * length == (aside * steps) * (aside * steps) + along * along
  prove along * along >= 0 and length >= 0
  prove (dx * dx + dy * dy) * length <= limit * steps * steps * length
}

// If any point of the line of sight is on a menu or the screen, the line is blocked.
pub proof fn panels_are_opaque(
  eye: Spot,
  target: Spot,
  from: Spot,
  to: Spot,
  step: Int,
  panel_step: Int,
  steps: Int,
) {
  require 0 <= step <= steps and 0 <= panel_step <= steps and steps > 0
  require part_way(eye.x, target.x, step, steps) == part_way(from.x, to.x, panel_step, steps)
  require part_way(eye.y, target.y, step, steps) == part_way(from.y, to.y, panel_step, steps)
  claim Cover.panel(from, to).blocks(eye, target)

  ranges_overlap(eye.x, target.x, step, from.x, to.x, panel_step, steps)
  ranges_overlap(eye.y, target.y, step, from.y, to.y, panel_step, steps)
  ends_straddle(eye, target, step, from, to, panel_step, steps)
  ends_straddle(from, to, panel_step, eye, target, step, steps)
}

proof fn ranges_overlap(a: Int, b: Int, step: Int, c: Int, d: Int, other_step: Int, steps: Int) {
  require 0 <= step <= steps and 0 <= other_step <= steps and steps > 0
  require part_way(a, b, step, steps) == part_way(c, d, other_step, steps)
  claim min(a, b) <= max(c, d) and min(c, d) <= max(a, b)
}

// If the segment from c to d meets the one from a to b, its ends aren't both to one side of it.
proof fn ends_straddle(a: Spot, b: Spot, step: Int, c: Spot, d: Spot, other_step: Int, steps: Int) {
  require 0 <= other_step <= steps and steps > 0
  require part_way(a.x, b.x, step, steps) == part_way(c.x, d.x, other_step, steps)
  require part_way(a.y, b.y, step, steps) == part_way(c.y, d.y, other_step, steps)
  claim min(cross(a, b, c), cross(a, b, d)) <= 0 <= max(cross(a, b, c), cross(a, b, d))

  ranges_overlap(cross(a, b, c), cross(a, b, d), other_step, 0, 0, 0, steps)
}
