// The clock that drives the night, and pausing it.
import ./arrows
import ./controls
import ./game
import ./ticks { tick }
import ./waiter

// A frame that comes later than this, in milliseconds, doesn't move the game on any further.
const longest_frame = 250.0

pub var is_paused = false

// The milliseconds that have passed since the last tick.
var leftover = 0.0

// The waiter is drawn partway to the next tick, so that walking looks smooth at any frame rate.
pub live shown_route = {
  var route = game.shift.waiter.route
  route.advance(waiter.speed * @leftover)
  route
}

pub fn reset() {
  @is_paused = false
  @leftover = 0.0
}

pub fn pause() {
  @is_paused = true
  controls.apply(:let_go_of_everything)
}

pub fn resume() { @is_paused = false }

// A key or a button that's let go in another window is never reported, so this lets go of them all.
task pause_when_away {
  loop {
    await Window.wait_for(["blur"])
    if game.phase == :playing { pause() } else { controls.apply(:let_go_of_everything) }
  }
}

task run_clock {
  run while game.phase == :playing and controls.draft is :blank and not @is_paused

  var last_frame = await Window.next_frame()
  loop {
    now = await Window.next_frame()
    @leftover += min(now - last_frame, longest_frame)
    last_frame = now
    while @leftover >= F64(tick) and game.phase == :playing {
      @leftover -= F64(tick)
      arrows.steer()
      game.pass_tick()
    }
  }
}
