// The night that's being played, and the clock that drives it.
import storage
import ./diner { tick }
import ./events { Event }
import ./forecast { forecast }
import ./geometry { Point }
import ./items { Item }
import ./nights { Night }
import ./orientation { floor_direction }
import ./outcome { Outcome }
import ./records { Records }
import ./route { Route }
import ./shift { Shift }
import ./sound
import ./waiter

pub type Phase = ready | playing | over

// A frame that comes later than this, in milliseconds, doesn't move the game on any further.
const longest_frame = 250.0

const news_lifetime = 1800

live saved = storage.slot("records", Records {})
pub live records = @saved.value

pub var shift = Shift(@records.next_night())
pub var phase = Phase.ready
pub var is_paused = false

// The arrow keys that are down, as directions on the screen, since the room may turn meanwhile.
var held: List<Point> = []

// The path that's being drawn. Time stands still for as long as there is one.
pub var sketch: Route? = none

// Only the finger, the mouse or the keys that began a path may go on with it.
pub type Pen = pointer(id: Int) | keys
pub var sketched_with = Pen.keys

pub live outlook = @sketch.map(route => forecast(@shift, route))

pub data News { key id: Int, at: Int, event: Event }

pub var recent_news: List<News> = []
var news_count = 0

// The milliseconds that have passed since the last tick.
var leftover = 0.0

// The waiter is drawn partway to the next tick, so that walking looks smooth at any frame rate.
pub live shown_route = {
  var route = @shift.waiter.route
  route.advance(waiter.speed * @leftover)
  route
}

pub fn set_up(night: Night) {
  @shift = Shift(night)
  @phase = :ready
  @is_paused = false
  @held = []
  @sketch = none
  @leftover = 0.0
  @recent_news = []
}

// A pointer may take over from the keys, but nothing interrupts a pointer.
pub fn begin_sketch(pen: Pen) {
  if @phase == :over or (@sketch is not none and @sketched_with != :keys) { return }
  @sketch = Route(@shift.waiter.position())
  @sketched_with = pen
}

pub fn extend_sketch(pen: Pen, place: Point) {
  if pen == @sketched_with and edit @sketch is some(route) {
    if route.ahead.is_empty() and route.is_gripped_at(place) { return }
    route.extend_to(place)
  }
}

pub fn extend_sketch_by_arrows() {
  angle = heading() else return
  if @sketched_with == :keys and edit @sketch is some(route) { route.extend_toward(angle) }
}

// The first path that leads anywhere starts the night.
pub fn finish_sketch(pen: Pen) {
  if pen != @sketched_with { return }
  route = @sketch.take() else return
  sound.wake()
  if @phase == :ready and not route.ahead.is_empty() { @phase = :playing }

  // An arrow that's still down would otherwise steer the waiter straight off the path.
  @held = []
  @shift.follow(route)
}

pub fn drop_sketch() { @sketch = none }

// This adds to a path that the keys are drawing, and otherwise sets off at once.
pub fn head_for(place: Point) {
  if @sketch is not none { return extend_sketch(:keys, place) }
  begin_sketch(:keys)
  extend_sketch(:keys, place)
  finish_sketch(:keys)
}

pub fn hold(direction: Point) {
  sound.wake()
  if not @held.has(direction) { @held.push(direction) }
  if @sketch is not none { return }
  if @phase == :ready { @phase = :playing }

  // The key may be up again before the next tick.
  steer()
}

pub fn let_go(direction: Point) { @held.retain(other => other != direction) }

pub fn set_down(item: Item) { @shift.set_down(item) }
pub fn set_down_spares() { @shift.set_down_spares() }

pub fn pause() {
  @is_paused = true
  @sketch = none
  @held = []
}

pub fn resume() { @is_paused = false }

// A key or a button that's let go in another window is never reported, so this lets go of them all.
task pause_when_away {
  loop {
    await Window.wait_for(["blur"])
    if @phase == :playing { pause() } else { drop_sketch() }
  }
}

task run_clock {
  run while @phase == :playing and @sketch is none and not @is_paused

  var last_frame = await Window.next_frame()
  loop {
    now = await Window.next_frame()
    @leftover += min(now - last_frame, longest_frame)
    last_frame = now
    while @leftover >= F64(tick) and @phase == :playing {
      @leftover -= F64(tick)
      pass_tick()
    }
  }
}

// The angle on the floor that the held arrows add up to.
fn heading() -> F64? {
  var direction = Point {}
  for arrow in @held { direction = direction + arrow }
  if direction == Point {} { none } else { Point {}.angle_to(floor_direction(direction)) }
}

fn steer() {
  angle = heading() else return
  @shift.follow(Route.step(@shift.waiter.position(), angle))
}

fn pass_tick() {
  steer()
  for event in events.step(edit @shift) { report(event) }
  @recent_news.retain(news => @shift.now - news.at < news_lifetime)
  if @shift.is_over() { close() }
}

fn report(event: Event) {
  sound.announce(event)

  // Two remarks at one table would be drawn on top of each other, so only the newer is kept.
  @recent_news.retain(news => news.event.table_number() != event.table_number())
  @news_count += 1
  @recent_news.push(News { id: @news_count, at: @shift.now, event })
}

fn close() {
  @phase = :over
  sound.ring_closing_bell()
  outcome = Outcome.of(@shift)
  @saved.change(it => it.add(outcome))
}
