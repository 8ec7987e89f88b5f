import ./robot

fn stars_for(tips: Int, bites: Int) -> Int { Outcome { night: :tuesday, tips, bites }.stars() }

test "stars come at exactly their goals, and the third needs a clean plate" {
  expect stars_for(899, 11) == 0 and stars_for(900, 11) == 1 and stars_for(899, 12) == 1
  expect stars_for(1299, 12) == 2 and stars_for(1300, 12) == 3 and stars_for(5000, 11) == 1
}

fn verdict_for(tips: Int, bites: Int, has_ribbon: Bool) -> Text {
  Outcome { night: :tuesday, tips, bites }.verdict(has_ribbon)
}

test verdict_for {
  1300, 12, true  => "Fed, paid and barely noticed"
  900, 12, true   => "Fed, paid and barely noticed"
  1300, 12, false => "Well fed, and handsomely paid"
  1299, 12, false => "A full stomach and a fair pocket"
  899, 12, false  => "You dined better than they did"
  900, 0, false   => "A martyr to the mustard"
  900, 1, false   => "Well tipped, and still peckish"
  899, 11, false  => "Hungry, and out of pocket"
}

test "all three stars can be won on every night" {
  set_time_limit(2m)
  plans = [
    (Night.tuesday, 3),
    (Night.wednesday, 3),
    (Night.thursday, 2),
    (Night.friday, 2),
    (Night.saturday, 2),
  ]
  for (night, bites_at_once) in plans {
    expect Outcome.of(robot.play(night, bites_at_once)).stars() == 3
  }
}

test "bolting the whole supper first never wins the third star" {
  set_time_limit(2m)
  for night in Night.all { expect Outcome.of(robot.play(night, bite_count)).stars() < 3 }
}
