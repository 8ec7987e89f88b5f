// The walks, waits and offers that the waiter has still to make, or that a plan holds.
import ./geometry { Point }
import ./room
import ./ways { find_way }

// The ink runs out here, which is about three times the length of the room.
const longest = 3000.0

// These are in milliseconds: what a wait or an offer adds, and the most that a route may hold.
const wait_time = 500
pub const most_waiting = 30_000

// A walk goes in a straight line to its point. A wait holds the time that it still has to run, and
// so does an offer, which is a wait that ends with "Anything else?"
pub type Step = walk(Point) | wait(Int) | offer(Int)

fn Step.time_standing(self) -> Int {
  match self {
    :walk(_) => 0
    :wait(time) | :offer(time) => time
  }
}

// The waiter's position, and then each step that's still to be taken.
pub type Route { pub readonly position: Point, pub readonly ahead: List<Step> = [] }
  claim every step in @ahead { step.time_standing() >= 0 }
  claim @ahead.sum(step => step.time_standing()) <= 30_000

pub fn Route.new(position: Point) -> Route { Route { position } }

// The position, and then each point that's walked to.
pub fn Route.points(self) -> List<Point> {
  [@position] + @ahead.filter_map(step => if step is :walk(to) { to } else { none })
}

pub fn Route.end(self) -> Point { @points().last() else @position }

pub fn Route.has_walk(self) -> Bool { @ahead.any(step => step is :walk(_)) }

pub fn Route.length(self) -> F64 {
  var total = 0.0, from = @position
  for next in @points() {
    total += from.distance_to(next)
    from = next
  }

  total
}

// Each wait and offer, and where it is.
pub fn Route.stops(self) -> List<(Point, Step)> {
  var found = List<(Point, Step)>(), at = @position
  for step in @ahead {
    if step is :walk(to) { at = to } else { found.push((at, step)) }
  }

  found
}

pub fn Route.waiting_time(self) -> Int { @ahead.sum(step => step.time_standing()) }

fn Route.has_time_to_stand(self) -> Bool { @waiting_time() <= most_waiting - wait_time }

pub fn Route.ends_at_table(self) -> Bool { room.table_beside(@end()) is not none }

pub fn Route.is_full(self) -> Bool { @length() >= longest }

// Goes on to a place on the free floor, by the shortest way round the furniture.
pub fn Route.extend_to(edit self, goal: Point) {
  if @is_full() { return }
  @ahead.append(find_way(@end(), goal).map(to => Step.walk(to)))
}

// Goes on by two short walks, which is as far as one press of an arrow draws.
pub fn Route.extend_toward(edit self, angle: F64) {
  if @is_full() { return }
  for _ in 0..2 { @ahead.append(Route.toward(@end(), angle).ahead) }
}

// Waits in a row are one step. Returns false if the route can hold no more.
pub fn Route.add_wait(edit self) -> Bool {
  spec before = (old @ahead).sum(step => step.time_standing())
  claim result == (before + 500 <= 30_000)
  claim if result {
    @ahead.sum(step => step.time_standing()) == before + 500
  } else {
    identical(self, old self)
  }

  if not @has_time_to_stand() { return false }
  if @ahead.last() is some(:wait(time)) {
    @ahead[@ahead.size - 1] = :wait(time + wait_time)
  } else {
    @ahead.push(:wait(wait_time))
  }

  true
}

// Returns false if the route ends beside no table, or can hold no more.
pub fn Route.add_offer(edit self) -> Bool {
  spec before = (old @ahead).sum(step => step.time_standing())
  spec has_table = any number in 1..=8 { room.is_at_table((old self).end(), number) }
  claim result == (has_table and before + 500 <= 30_000)
  claim if result {
    identical(@ahead, old @ahead + [Step.offer(500)])
  } else {
    identical(self, old self)
  }

  if not @ends_at_table() or not @has_time_to_stand() { return false }
  @ahead.push(:offer(wait_time))
  true
}

// Takes the other route from now on, if it starts from here.
pub fn Route.switch_to(edit self, take other: Route) {
  if other.position == @position { @ahead = other.ahead }
}

// A short walk in a direction, which veers round furniture. It goes nowhere if it's boxed in.
pub fn Route.toward(position: Point, angle: F64) -> Route {
  tries =
    [0.0, 30.0, -30.0, 55.0, -55.0, 80.0, -80.0].map(veer => position.moved(angle + veer, 8.0))
  goal = tries.first_where(goal => room.can_walk(position, goal)) else return Route(position)
  Route { position, ahead: [:walk(goal)] }
}

// Goes no further than the next wait or offer.
pub fn Route.advance(edit self, distance: F64) {
  var left = distance
  while @ahead.first() is some(:walk(next)) {
    gap = @position.distance_to(next)
    if gap > left {
      @position = @position + (next - @position) * (left / gap)
      return
    }

    left -= gap
    @position = next
    _ = @ahead.remove(0)
  }
}

// Counts down the wait or the offer that's under way, if there is one.
pub fn Route.stand(edit self, time: Size) {
  match (@ahead.first() else return) {
    :walk(_) => {}
    :wait(left) if left > time => @ahead[0] = :wait(left - time)
    :offer(left) if left > time => @ahead[0] = :offer(left - time)
    :wait(_) | :offer(_) => _ = @ahead.remove(0)
  }
}
