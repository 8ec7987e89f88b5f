// One night's work, in which the waiter, the diners and the supper meet.
import ./diner { Diner }
import ./gaze { Seat }
import ./geometry { Point }
import ./items { Item }
import ./load { Load }
import ./nights { Night }
import ./promises { carried, wanted }
import ./room
import ./route { Route }
import ./sight { Cover, is_clear, spot_at }
import ./supper { Supper }
import ./waiter { Waiter }
import ./ticks { tick }

pub type Shift {
  pub readonly night: Night,
  pub readonly diners: List<Diner>,
  pub readonly now: Int = 0,
  pub readonly waiter: Waiter = Waiter(),
  pub readonly load: Load = Load(),
  pub readonly supper: Supper = Supper(),
}
  // All of the time that's gone into a bite comes from the stop that the waiter is making now.
  claim @supper.chewed <= @waiter.still_for
  // For as long as a bite is under way, the waiter is at the supper with a hand free.
  claim if @supper.chewed > 0 {
    room.is_at_supper(@waiter.position()) and @load.hands.size < 2
  }
  // No two bites share any time.
  claim @supper.bites * 2000 + @supper.chewed <= @now
  // The clock is small, and nothing that's counted outruns it, so no sum in a tick can overflow.
  claim 0 <= @now < @night.seconds * 1000 + 20 and @waiter.still_for <= @now
  claim every diner in @diners { promises.fits_clock(diner, @now) }
  // Only a tick may touch a diner or the supper. This binds a method that's added later too.
  claim every pub method except [pass_tick] { promises.takes_no_time(old self, self) }

pub fn Shift.new(night: Night) -> Shift {
  claim result.night == night and result.now == 0
  claim result.load.hands.is_empty() and result.load.tray.is_empty()
  claim every diner in result.diners {
    diner.asked == 0 and diner.tip == 150 * promises.stake(diner.seat.guest)
  }

  Shift { night, diners: night.seats().map(seat => Diner(seat)) }
}

pub fn Shift.time_left(self) -> Int { @night.seconds * 1000 - @now }
pub fn Shift.is_over(self) -> Bool { @time_left() <= 0 }
pub fn Shift.tips(self) -> Int { @diners.sum(diner => diner.tip) }

// Every request so far, whether it was served, was withdrawn or is waiting.
pub fn Shift.requests(self) -> Int { @diners.sum(diner => diner.asked) }

pub fn Shift.tips_at(self, number: room.TableNumber) -> Int {
  @diners.filter(diner => diner.seat.table_number == number).sum(diner => diner.tip)
}

// Whether the waiter is in view of someone who might think of a request.
pub fn Shift.is_exposed(self) -> Bool {
  @diners.any(diner => diner.sees_waiter and diner.might_ask(@now))
}

// The diners who have a request, with the longest wait first.
pub fn Shift.waiting(self) -> List<Diner> {
  @diners
    .filter(diner => diner.request is not none)
    .sorted_by(diner => diner.request?.asked_at else 0)
}

// How many more of an item are wanted than carried. It's negative if there are some to spare.
pub fn Shift.shortfall(self, item: Item) -> Int {
  claim result == wanted(@diners, item) - carried(@load, item)

  @diners.count(diner => diner.wants(item)) - @load.count(item)
}

// Everything that blocks the view at this moment.
pub fn Shift.covers(self) -> List<Cover> {
  claim promises.are_the_covers(result, @diners, @now)

  readers = @diners.filter(diner => diner.seat.is_reading(@now))
  room.fixed_covers + readers.map(diner => diner.seat.menu())
}

pub fn Shift.follow(edit self, take route: Route) {
  claim identical(@load, old @load)

  @waiter.follow(route)
}

pub fn Shift.set_down(edit self, item: Item) {
  claim identical(@waiter, old @waiter)
  claim carried(@load, item) == max(carried(old @load, item) - 1, 0)
  claim every other: Item {
    other == item or carried(@load, other) == carried(old @load, other)
  }

  _ = @load.put_down(item)
}

pub fn Shift.set_down_spares(edit self) {
  claim identical(@waiter, old @waiter)

  // All that nobody wants is set down, and nothing that somebody is waiting for.
  claim every item: Item {
    carried(@load, item) == min(carried(old @load, item), wanted(@diners, item))
  }

  for at, item in Item.all {
    invariant every other: Item {
      had = carried(old @load, other)
      carried(@load, other) == if Int(other) < at { min(had, wanted(@diners, other)) } else { had }
    }

    spec before = @load
    for done in 0..max(-@shortfall(item), 0) {
      invariant every other: Item {
        carried(@load, other) == carried(before, other) - if other == item { done } else { 0 }
      }

      @set_down(item)
    }
  }
}

pub fn Shift.pass_tick(edit self) {
  claim never panics

  // The clock runs until closing time, and after that nothing changes.
  spec is_open = old @now < old @night.seconds * 1000
  claim if is_open { @now == old @now + 20 } else { identical(self, old self) }
  claim @night == old @night and @diners.size == old @diners.size

  claim every i, diner in @diners {
    if is_open {
      promises.keeps_request((old @diners)[i], diner, @waiter.position(), @now)
    }
  }

  claim every i, diner in @diners {
    if promises.has_new_request((old @diners)[i], diner) { promises.has_clear_line(diner, self) }
  }

  claim every i, diner in @diners {
    if is_open { promises.sees_by_the_rules((old @diners)[i], diner, self) }
  }

  claim every i, diner in @diners {
    if is_open {
      promises.behaves((old @diners)[i], diner, @now, promises.is_offered(diner, old self, self))
    }
  }

  // Only serving empties the load, and whoever can be served is.
  claim every item: Item {
    if is_open { promises.load_adds_up(old self, self, item) }
  }

  claim every i, diner in @diners {
    if is_open and promises.is_overlooked((old @diners)[i], @load, @waiter.position()) {
      diner.served > (old @diners)[i].served
    }
  }

  claim @supper.bites == old @supper.bites or promises.is_fair_bite(old self, self)
  claim @supper.chewed <= old @supper.chewed + tick
  claim if is_open { promises.eats_by_the_rules(old self, self) }

  if @is_over() { return }
  @now += tick
  was_walking = @waiter.is_walking()
  has_offered = @waiter.is_ending_offer()
  @waiter.pass_tick()
  position = @waiter.position()
  can_eat = not was_walking and room.is_at_supper(position) and @load.has_free_hand()
  @supper.pass_tick(@now, can_eat)
  @collect(has_stopped: @waiter.has_just_stopped())
  covers = @covers()
  attend_all(edit @diners, edit @load, position, covers, @now, has_offered)
  prove every diner in @diners {
    promises.has_clear_line(diner, self)
      == (not diner.seat.is_reading(@now)
        and is_clear(spot_at(diner.seat.eye()), spot_at(position), covers))
  } by {
    promises.covers_decide(covers, old @diners, diner, self)
  }
}

// Passing a dish picks up as many as are wanted. Stopping at it picks one up even if none are.
fn Shift.collect(edit self, has_stopped: Bool) {
  claim identical(self, Shift { ..old self, load: @load })
  claim every item: Item {
    carried(@load, item)
      == carried(old @load, item)
        + Int(promises.picks_up(old self, @waiter.position(), has_stopped, item))
  }

  item = Item.all.first_where(item => room.is_at_station(@waiter.position(), item)) else return
  prove every other: Item {
    room.is_at_station(@waiter.position(), other) == (other == item)
  } by {
    room.stations_are_apart(@waiter.position(), item, other)
  }

  proof room.supper_is_apart(@waiter.position())
  if @shortfall(item) > 0 or (has_stopped and @load.count(item) == 0) { _ = @load.pick_up(item) }
}

fn attend_all(
  edit diners: List<Diner>,
  edit load: Load,
  position: Point,
  covers: [Cover],
  now: Int,
  has_offered: Bool,
) {
  claim diners.size == old diners.size and load.hands.size <= old load.hands.size
  claim every i, diner in diners {
    promises.keeps_request((old diners)[i], diner, position, now)
  }

  claim every i, diner in diners {
    if promises.has_new_request((old diners)[i], diner) {
      not diner.seat.is_reading(now)
        and is_clear(spot_at(diner.seat.eye()), spot_at(position), covers)
    }
  }

  claim every i, diner in diners {
    promises.behaves(
      (old diners)[i],
      diner,
      now,
      has_offered and offer_reaches(diner.seat, position, covers, now),
    )
  }

  claim every i, diner in diners { looks((old diners)[i], diner, position, covers, now) }
  claim every item: Item {
    carried(load, item) == carried(old load, item) - promises.servings(old diners, diners, item)
  }

  claim every i, diner in diners {
    if promises.is_overlooked((old diners)[i], load, position) {
      diner.served > (old diners)[i].served
    }
  }

  for at in 0..diners.size {
    invariant diners.size == old diners.size and load.hands.size <= old load.hands.size
    invariant every i in at..diners.size { identical(diners[i], (old diners)[i]) }
    invariant every item: Item {
      carried(load, item)
        == carried(old load, item) - promises.servings(old diners, diners[..at], item)
    }

    spec done = diners[..at]
    attend(edit diners[at], edit load, position, covers, now, has_offered)
    prove every item: Item {
      promises.servings(old diners, diners[..at + 1], item)
        == promises.servings(old diners, done, item)
          + Int(promises.was_served((old diners)[at], diners[at], item))
    } by {
      promises.one_more_serving(old diners, done, diners[..at + 1], item)
    }
  }
}

fn attend(
  edit diner: Diner,
  edit load: Load,
  position: Point,
  covers: [Cover],
  now: Int,
  has_offered: Bool,
) {
  // What's served comes out of the load, and is the very thing that this diner asked for.
  claim every item: Item {
    carried(load, item)
      == carried(old load, item) - Int(promises.was_served(old diner, diner, item))
  }

  claim promises.is_overlooked(old diner, old load, position) == (diner.served > old diner.served)
  claim promises.behaves(
    old diner,
    diner,
    now,
    has_offered and offer_reaches(diner.seat, position, covers, now),
  )
  claim promises.keeps_request(old diner, diner, position, now)
  claim looks(old diner, diner, position, covers, now)

  if diner.request is some(request) and room.is_at_table(position, diner.seat.table_number) {
    if load.put_down(request.item) { return diner.serve(now) }
  }

  sees_waiter = diner.gaze(now) is some(gaze) and gaze.sees(position, covers)
  is_offered = has_offered and offer_reaches(diner.seat, position, covers, now)
  diner.pass_tick(now, sees_waiter, is_offered: is_offered)
}

// An offer needs no turn of the head, but nobody ever asks without a clear line of sight.
fn offer_reaches(seat: Seat, waiter: Point, covers: [Cover], now: Int) -> Bool {
  room.is_at_table(waiter, seat.table_number)
    and not seat.is_reading(now)
    and is_clear(spot_at(seat.eye()), spot_at(waiter), covers)
}

spec fn looks(before: Diner, after: Diner, waiter: Point, covers: [Cover], now: Int) -> Bool {
  opaque

  after.served > before.served
    or after.sees_waiter
      == (promises.is_in_gaze(before, waiter, now)
        and is_clear(spot_at(after.seat.eye()), spot_at(waiter), covers))
}
