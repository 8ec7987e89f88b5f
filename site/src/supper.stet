// The waiter's own supper. Times are in milliseconds.
import ./ticks { tick }

pub const bite_count = 12

// A bite takes longer to get down as the plate cools.
pub const hot_bite_time = 2000
const cold_bite_time = 3200
const cooling_time = 120_000

// From 100 percent, when the night begins, down to 0.
pub fn warmth(now: Int) -> Int { 100 - (now * 100 / cooling_time).clamp(0, 100) }

pub fn bite_time(now: Int) -> Int {
  claim 2000 <= result <= 3200

  cold_bite_time - (cold_bite_time - hot_bite_time) * warmth(now) / 100
}

// `chewed` is the time that's gone into the next bite.
pub type Supper { pub readonly bites: Int = 0, pub readonly chewed: Int = 0 }
  claim 0 <= @bites <= 12 and @chewed >= 0

pub fn Supper.new() -> Supper { Supper {} }

pub fn Supper.is_finished(self) -> Bool { @bites == bite_count }

// How far along the next bite is, from 0 to 1.
pub fn Supper.progress(self, now: Int) -> F64 { F64(@chewed) / F64(bite_time(now)) }

// A single tick without eating loses all of the bite so far.
pub fn Supper.pass_tick(edit self, now: Int, can_eat: Bool) {
  if not can_eat or @is_finished() {
    @chewed = 0
  } else if @chewed + tick >= bite_time(now) {
    @bites += 1
    @chewed = 0
  } else {
    @chewed += tick
  }
}
