// The player's best result for each night, and the stars that they've won.
import json { Json }
import ./nights { Night }
import ./outcome { Goal, Outcome }

// A night's best result comes before its others, which are kept for their stars.
pub data Records { outcomes: List<Outcome> = [] }
pub Records is Json

pub fn Records.best(self, night: Night) -> Outcome? {
  @outcomes.first_where(outcome => outcome.night == night)
}

pub fn Records.has_won(self, night: Night, goal: Goal) -> Bool {
  @outcomes.any(outcome => outcome.night == night and outcome.meets(goal))
}

pub fn Records.stars(self, night: Night) -> Int { Goal.all.count(goal => @has_won(night, goal)) }

// Stars count first, then tips, and then bites.
fn rank(outcome: Outcome) -> (Int, Int, Int) { (outcome.stars(), outcome.tips, outcome.bites) }

spec fn better_of(record: Outcome?, fresh: Outcome) -> Outcome {
  best = record else return fresh
  if fresh.stars() != best.stars() {
    return if fresh.stars() > best.stars() { fresh } else { best }
  }

  if fresh.tips > best.tips or (fresh.tips == best.tips and fresh.bites > best.bites) {
    fresh
  } else {
    best
  }
}

pub fn Records.add(edit self, outcome: Outcome) {
  claim @best(outcome.night) == better_of(old @best(outcome.night), outcome)
  claim every night: Night { night == outcome.night or @best(night) == old @best(night) }

  // Each star is kept from the first time that it's earned, and none is given for anything else.
  claim every night: Night {
    every goal: Goal {
      @has_won(night, goal)
        == (old @has_won(night, goal) or (night == outcome.night and outcome.meets(goal)))
    }
  }

  // So the count that's shown for a night never falls.
  claim every night: Night { @stars(night) >= old @stars(night) }

  is_beaten = @best(outcome.night) is some(best) and rank(best) >= rank(outcome)
  if not is_beaten {
    @outcomes.insert(0, outcome)
  } else if Goal.all.any(goal => outcome.meets(goal) and not @has_won(outcome.night, goal)) {
    @outcomes.push(outcome)
  }
}

// The results of both, with nothing lost from either.
pub fn Records.merged_with(self, other: Records) -> Records {
  claim every night: Night {
    every goal: Goal {
      result.has_won(night, goal) == (@has_won(night, goal) or other.has_won(night, goal))
    }
  }

  // Each night's best is one of their results, and is as good as the best that either had.
  claim every night: Night {
    is_as_good(result.best(night), @best(night))
      and is_as_good(result.best(night), other.best(night))
  }

  claim every night: Night {
    if result.best(night) is some(best) { @best(night) == best or other.outcomes.has(best) }
  }

  var both = self
  for at, outcome in other.outcomes {
    invariant every night: Night {
      every goal: Goal {
        both.has_won(night, goal)
          == (@has_won(night, goal)
            or other.outcomes[..at].any(added => added.night == night and added.meets(goal)))
      }
    }

    invariant every night: Night { is_as_good(both.best(night), @best(night)) }
    invariant every added in other.outcomes[..at] { is_as_good(both.best(added.night), added) }

    both.add(outcome)
  }

  both
}

spec fn is_as_good(record: Outcome?, other: Outcome?) -> Bool {
  rival = other else return true
  record is some(best) and better_of(best, rival) == best
}

// The night to offer someone who comes back is the first on which they haven't two stars.
pub fn Records.next_night(self) -> Night {
  Night.all.first_where(night => @stars(night) < 2) else :saturday
}

test "more stars beat more tips, and each night has its own record" {
  var records = Records {}
  records.add(Outcome { night: :tuesday, tips: 950, bites: 12 })
  records.add(Outcome { night: :tuesday, tips: 1500, bites: 3 })
  records.add(Outcome { night: :friday, tips: 2200, bites: 12 })
  expect records.best(:tuesday)?.tips == 950 and records.stars(:friday) == 3
  records.add(Outcome { night: :tuesday, tips: 960, bites: 12 })
  expect records.best(:tuesday)?.tips == 960 and records.next_night() == :wednesday
}

test "a star that's been won is never lost" (outcomes: List<Outcome>) {
  var records = Records {}
  for outcome in outcomes { records.add(outcome) }
  expect outcomes.all(outcome => records.stars(outcome.night) >= outcome.stars())
}

test "someone with two stars on every night is offered Saturday" {
  var records = Records {}
  for night in Night.all {
    expect records.next_night() == night
    records.add(Outcome { night, tips: night.fair_tips, bites: 12 })
  }

  expect records.next_night() == :saturday
}

test "a result that's no better and wins nothing new isn't saved" {
  var records = Records {}
  for _ in 0..3 {
    records.add(Outcome { night: :tuesday, tips: 950, bites: 3 })
    records.add(Outcome { night: :tuesday, tips: 0, bites: 12 })
  }

  expect records.outcomes.size == 2 and records.stars(:tuesday) == 2
}
