// The waiter's legs.
import ./geometry { Point, turn_between }
import ./room
import ./route { Route }
import ./ticks { tick }

// This is in units of the floor plan for each millisecond.
pub const speed = 0.2

pub type Waiter {
  pub readonly route: Route,
  pub readonly heading: F64,
  // How long it's been since the waiter last walked.
  pub readonly still_for: Int = 0,
}
  claim @still_for >= 0

pub fn Waiter.new() -> Waiter { Waiter { route: Route(room.kitchen_door), heading: -45.0 } }

pub fn Waiter.position(self) -> Point { @route.position }
pub fn Waiter.is_walking(self) -> Bool { @route.ahead.first() is some(:walk(_)) }

// A walk can also be called off between ticks, so this lasts through the first tick of standing.
pub fn Waiter.has_just_stopped(self) -> Bool { not @is_walking() and @still_for <= tick }

// Whether an offer ends with the coming tick.
pub fn Waiter.is_ending_offer(self) -> Bool {
  @route.ahead.first() is some(:offer(left)) and left <= tick
}

// A route that starts anywhere but here is ignored, so the waiter can't jump.
pub fn Waiter.follow(edit self, take route: Route) {
  claim identical(@position(), old @position())
  claim identical(
    @route.ahead,
    if route.position == old @position() { route.ahead } else { old @route.ahead },
  )

  @route.switch_to(route)
}

pub fn Waiter.pass_tick(edit self) {
  claim if old @is_walking() {
    @still_for == 0
  } else {
    @still_for == old @still_for + tick and identical(@position(), old @position())
  }

  // Only a wait or an offer counts down, so a waiter with nothing left to do stays that way.
  claim if old @route.ahead.is_empty() { identical(@route, old @route) }

  if @route.ahead.first() is some(:walk(next)) {
    @heading = turned(@heading, @position().angle_to(next))
    @route.advance(speed * F64(tick))
    @still_for = 0
  } else {
    if room.is_at_supper(@position()) {
      @heading = turned(@heading, @position().angle_to(room.supper_table))
    }

    @route.stand(tick)
    @still_for += tick
  }
}

// Turning only part of the way in each tick smooths out a shaky drawing.
fn turned(heading: F64, goal: F64) -> F64 { heading + turn_between(heading, goal) * 0.25 }
