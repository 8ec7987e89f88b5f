import ./helpers { carry_out, pass }
import ./records { Records }
import ./robot

fn on_tuesday(bites: Int, tips: Int, requests: Int) -> Bool {
  is_unnoticed(Outcome { night: :tuesday, tips, bites }, requests)
}

test on_tuesday {
  12, 900, 3 => true
  12, 900, 4 => false
  11, 900, 3 => false
  12, 899, 3 => false
}

test "the ribbon can be won on every night" {
  set_time_limit(2m)
  night = Night.all[each(0..Night.all.size)]
  var ribbons = Ribbons()
  ribbons.award(robot.sneak(night))
  expect ribbons.nights == [night]
}

test "three stars alone win no ribbon, and take none away" {
  set_time_limit(2m)
  (quiet, busy) = (robot.sneak(:tuesday), robot.play(:tuesday, 3))
  expect Outcome.of(quiet).stars() == 2 and Outcome.of(busy).stars() == 3
  expect busy.requests() == 11 and not earns_ribbon(busy)
  var ribbons = Ribbons(), records = Records {}
  for shift in [quiet, quiet, busy] {
    ribbons.award(shift)
    records.add(Outcome.of(shift))
  }

  expect ribbons.nights == [:tuesday] and records.best(:tuesday) == Outcome.of(busy)
}

test "there's no ribbon before closing, or with too many requests still waiting then" {
  var shift = Shift(:tuesday)
  for keys in robot.sneaking_plans(:tuesday) { carry_out(edit shift, keys) }
  expect shift.supper.is_finished() and shift.requests() <= 3 and not earns_ribbon(shift)
  pass(edit shift, shift.time_left() - 16_000)
  carry_out(edit shift, "5 z*6 4 z*6 1 z*6")
  pass(edit shift, shift.time_left())
  expect Outcome.of(shift).stars() >= 2 and shift.requests() > 3
  expect shift.requests() - shift.waiting().size <= 3 and not earns_ribbon(shift)
}
