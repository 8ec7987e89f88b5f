// The game's rules, in the form in which a Shift is proved to keep them.
import ./diner { Diner }
import ./geometry { Point, turn_between }
import ./guests { Guest }
import ./items { Item }
import ./load { Load }
import ./room
import ./shift { Shift }
import ./sight { Cover, is_clear, spot_at }
import ./supper
import ./ticks { tick }

// These two count for themselves, so that a slip in the game's own counting isn't in the rules too.
pub spec fn carried(load: Load, item: Item) -> Int {
  load.hands.count(held => held == item) + load.tray.count(held => held == item)
}

pub spec fn wanted(diners: [Diner], item: Item) -> Int {
  diners.count(diner => diner.request?.item == item)
}

// Between two ticks, the player can choose a path and set things down. Nothing else changes.
pub spec fn takes_no_time(before: Shift, after: Shift) -> Bool {
  identical(after.diners, before.diners)
    and identical(after.supper, before.supper)
    and after.night == before.night
    and after.now == before.now
    and identical(after.waiter.position(), before.waiter.position())
    and after.waiter.still_for == before.waiter.still_for
    and after.load.hands.size <= before.load.hands.size
    and every item: Item { carried(after.load, item) <= carried(before.load, item) }
}

// Nobody has fretted, stared or asked more than there's been time for, or asked in the future.
pub spec fn fits_clock(diner: Diner, now: Int) -> Bool {
  diner.fretted <= now
    and diner.stare <= now
    and diner.asked <= now
    and 0 <= (diner.request?.asked_at else 0) <= now
}

pub spec fn has_new_request(before: Diner, after: Diner) -> Bool {
  after.request is not none and after.request != before.request
}

// The diner isn't behind their own menu, and no pillar, leaf of the screen or other menu is between
// them and the waiter.
pub spec fn has_clear_line(diner: Diner, shift: Shift) -> Bool {
  eye = spot_at(diner.seat.eye())
  waiter = spot_at(shift.waiter.position())
  not diner.seat.is_reading(shift.now)
    and (every cover in room.fixed_covers { not cover.blocks(eye, waiter) })
    and every other in shift.diners {
      if other.seat.is_reading(shift.now) { not other.seat.menu().blocks(eye, waiter) }
    }
}

// The list has the pillars, the screen and each raised menu, and nothing else.
pub spec fn are_the_covers(covers: [Cover], diners: [Diner], now: Int) -> Bool {
  (every cover in room.fixed_covers { covers.has(cover) })
    and (every diner in diners {
      if diner.seat.is_reading(now) { covers.has(diner.seat.menu()) }
    })
    and every cover in covers {
      room.fixed_covers.has(cover)
        or any diner in diners { diner.seat.is_reading(now) and cover == diner.seat.menu() }
    }
}

// The covers are listed before the diners are attended to, which moves nobody.
pub proof fn covers_decide(covers: [Cover], before: [Diner], diner: Diner, shift: Shift) {
  require are_the_covers(covers, before, shift.now) and before.size == shift.diners.size
  require every i, other in shift.diners { identical(other.seat, before[i].seat) }
  claim has_clear_line(diner, shift)
    == (not diner.seat.is_reading(shift.now)
      and is_clear(spot_at(diner.seat.eye()), spot_at(shift.waiter.position()), covers))
}

// The waiter is near enough, and within the angle that the diner is looking at.
pub spec fn is_in_gaze(diner: Diner, waiter: Point, now: Int) -> Bool {
  gaze = diner.gaze(now) else return false
  gaze.eye.distance_to(waiter) <= gaze.reach
    and turn_between(gaze.facing, gaze.eye.angle_to(waiter)).abs() <= gaze.spread
}

// Unless they're being served, a diner sees the waiter whenever nothing prevents it, and only then.
pub spec fn sees_by_the_rules(before: Diner, after: Diner, shift: Shift) -> Bool {
  after.served > before.served
    or after.sees_waiter
      == (is_in_gaze(before, shift.waiter.position(), shift.now) and has_clear_line(after, shift))
}

// The same person is in the same seat. If they had a request, it's still theirs, unless it was just
// served at their table or has now waited 30 seconds.
pub spec fn keeps_request(before: Diner, after: Diner, waiter: Point, now: Int) -> Bool {
  if not identical(after.seat, before.seat) { return false }
  ended = (after.served - before.served, after.withdrawn - before.withdrawn)
  request = before.request else return ended == (0, 0)
  is_overdue = now - request.asked_at >= 30_000
  if after.request is not none {
    return after.request == request and ended == (0, 0) and not is_overdue
  }

  (ended == (1, 0) and room.is_at_table(waiter, after.seat.table_number))
    or (ended == (0, 1) and is_overdue)
}

// An offer has run its time in this tick, beside this diner's table and in a clear line from them.
pub spec fn is_offered(diner: Diner, before: Shift, after: Shift) -> Bool {
  before.waiter.route.ahead.first() is some(:offer(left))
    and left <= 20
    and room.is_at_table(after.waiter.position(), diner.seat.table_number)
    and has_clear_line(diner, after)
}

// A diner asks for their next wish once they've stared for long enough or had an offer, but not
// within 12 seconds of the end of their last request. A stare fades as fast as it grew.
pub spec fn asks_by_the_rules(before: Diner, after: Diner, now: Int, has_offer: Bool) -> Bool {
  has_ended = before.request is not none and after.request is none
  if after.quiet_until != (if has_ended { now + 12_000 } else { before.quiet_until }) {
    return false
  }

  if before.request is not none or now < before.quiet_until {
    return not has_new_request(before, after) and after.stare == before.stare
  }

  stare = max(before.stare + if after.sees_waiter { 20 } else { -20 }, 0)
  if has_offer or (after.sees_waiter and stare >= before.seat.guest.temper.notice) {
    after.request?.item == before.seat.guest.wish(before.asked)
      and after.request?.asked_at == now
      and after.stare == 0
  } else {
    after.request is none and after.stare == stare
  }
}

// Worry grows with the clock, and a tick in view takes 3.2 seconds off it. Being served ends it.
pub spec fn worries_by_the_rules(before: Diner, after: Diner) -> Bool {
  if after.served > before.served { return after.worry == 0 }
  if after.sees_waiter { return after.worry == max(before.worry - 3200, 0) }
  after.worry == min(before.worry + 20, before.seat.guest.temper.composure)
}

pub spec fn behaves(before: Diner, after: Diner, now: Int, has_offer: Bool) -> Bool {
  asks_by_the_rules(before, after, now, has_offer)
    and worries_by_the_rules(before, after)
    and tips_by_the_rules(before, after, now)
}

pub spec fn was_served(before: Diner, after: Diner, item: Item) -> Bool {
  after.served > before.served and before.request?.item == item
}

pub spec fn servings(before: [Diner], after: [Diner], item: Item) -> Int {
  range_list(0, min(before.size, after.size)).count(i => was_served(before[i], after[i], item))
}

pub proof fn one_more_serving(before: [Diner], done: [Diner], after: [Diner], item: Item) {
  require after.size == done.size + 1 and after.size <= before.size
  require every i, diner in done { identical(after[i], diner) }
  claim servings(before, after, item)
    == servings(before, done, item) + Int(was_served(before[done.size], after[done.size], item))
}

// Going by a dish picks one up if it's wanted, and so does stopping there with none, given room.
pub spec fn picks_up(before: Shift, waiter: Point, has_stopped: Bool, item: Item) -> Bool {
  had = carried(before.load, item)
  room.is_at_station(waiter, item)
    and (before.load.hands.size < 2
      or (item is :mustard | :bread | :cake and before.load.tray.size < 3))
    and (wanted(before.diners, item) > had or (has_stopped and had == 0))
}

// The load gains what's picked up, and loses one of what each served diner had asked for.
pub spec fn load_adds_up(before: Shift, after: Shift, item: Item) -> Bool {
  // A stop is new until the waiter has stood for a whole tick, however the walk came to an end.
  has_stopped = not after.waiter.is_walking() and after.waiter.still_for <= 20
  gained = Int(picks_up(before, after.waiter.position(), has_stopped, item))
  carried(after.load, item)
    == carried(before.load, item) + gained - servings(before.diners, after.diners, item)
}

// They're waiting for something that the waiter has brought to their table.
pub spec fn is_overlooked(diner: Diner, load: Load, waiter: Point) -> Bool {
  diner.request is some(request)
    and carried(load, request.item) > 0
    and room.is_at_table(waiter, diner.seat.table_number)
}

// One bite was taken, at the supper and with a hand free, by a waiter who had stood still for the
// whole of it. None of that time is left over to count toward the next.
pub spec fn is_fair_bite(before: Shift, after: Shift) -> Bool {
  after.supper.bites == before.supper.bites + 1
    and room.is_at_supper(after.waiter.position())
    and before.load.hands.size < 2
    and after.waiter.still_for >= before.supper.chewed + tick >= supper.bite_time(after.now) >= 2000
    and after.supper.chewed == 0
}

// A tick spent standing still at the supper, with a hand free, goes toward a bite. Any other tick
// loses the bite so far.
pub spec fn eats_by_the_rules(before: Shift, after: Shift) -> Bool {
  (was, now) = (before.supper, after.supper)
  can_eat = not before.waiter.is_walking()
    and room.is_at_supper(before.waiter.position())
    and before.load.hands.size < 2
    and was.bites < 12
  if not can_eat { return now.bites == was.bites and now.chewed == 0 }
  if not identical(after.waiter.position(), before.waiter.position()) { return false }
  if was.chewed + 20 < supper.bite_time(after.now) {
    now.bites == was.bites and now.chewed == was.chewed + 20
  } else {
    now.bites == was.bites + 1 and now.chewed == 0
  }
}

pub spec fn stake(guest: Guest) -> Int {
  if guest == :critic { 3 } else { 1 }
}

// Serving adds 10p, and up to 20p more for speed. A withdrawal takes a pound, and each tenth of a
// second of fretting takes a penny. Nothing else changes a tip.
pub spec fn tips_by_the_rules(before: Diner, after: Diner, now: Int) -> Bool {
  times = stake(before.seat.guest)
  if after.served > before.served {
    request = before.request else return false
    time_to_spare = (request.asked_at + 30_000 - now).clamp(0, 30_000)
    return after.fretted == before.fretted
      and after.tip == before.tip + times * (10 + 20 * time_to_spare / 30_000)
  }

  is_fretting = after.worry == after.seat.guest.temper.composure
  pence = after.fretted / 100 - before.fretted / 100 + 100 * (after.withdrawn - before.withdrawn)
  after.fretted == before.fretted + (if is_fretting { 20 } else { 0 })
    and after.tip == max(before.tip - times * pence, 0)
}

// The night has closed with a clean plate, fair tips and few enough requests, whatever came of
// them.
pub spec fn went_unnoticed(shift: Shift) -> Bool {
  (least_tips, most_requests) = match shift.night {
    :tuesday => (900, 3)
    :wednesday => (1100, 4)
    :thursday => (1400, 5)
    :friday => (1500, 6)
    :saturday => (1800, 8)
  }

  shift.now >= shift.night.seconds * 1000
    and shift.supper.bites == 12
    and shift.diners.sum(diner => diner.tip) >= least_tips
    and shift.diners.sum(diner => diner.served + diner.withdrawn + Int(diner.request is not none))
      <= most_requests
}
