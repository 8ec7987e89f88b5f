// The game's rules, in the form in which a Shift is proved to keep them.
import ./diner { Diner, patience, tick }
import ./geometry { Point }
import ./guests { Guest }
import ./items { Item }
import ./load { Load }
import ./room
import ./shift { Shift }
import ./sight { spot_at }
import ./supper

// These two count for themselves, so that a slip in the game's own counting isn't in the rules too.
pub spec fn carried(load: Load, item: Item) -> Int {
  load.hands.count(held => held == item) + load.tray.count(held => held == item)
}

pub spec fn wanted(diners: [Diner], item: Item) -> Int {
  diners.count(diner => diner.request?.item == item)
}

// Between two ticks, the player can choose a path and set things down. Nothing else changes.
pub spec fn takes_no_time(before: Shift, after: Shift) -> Bool {
  identical(after.diners, before.diners)
    and identical(after.supper, before.supper)
    and after.night == before.night
    and after.now == before.now
    and identical(after.waiter.position(), before.waiter.position())
    and after.waiter.still_for == before.waiter.still_for
    and after.load.hands.size <= before.load.hands.size
    and every item: Item { carried(after.load, item) <= carried(before.load, item) }
}

pub spec fn has_new_request(before: Diner, after: Diner) -> Bool {
  after.request is not none and after.request != before.request
}

// The diner isn't behind their own menu, and no pillar, leaf of the screen or other menu is between
// them and the waiter.
pub spec fn has_clear_line(diner: Diner, shift: Shift) -> Bool {
  eye = spot_at(diner.seat.eye())
  waiter = spot_at(shift.waiter.position())
  not diner.seat.is_reading(shift.now)
    and (every cover in room.fixed_covers { not cover.blocks(eye, waiter) })
    and every other in shift.diners {
      if other.seat.is_reading(shift.now) { not other.seat.menu().blocks(eye, waiter) }
    }
}

// The same person is in the same seat. If they had a request, it's still theirs, unless it was just
// served at their table or has waited too long.
pub spec fn keeps_request(before: Diner, after: Diner, waiter: Point, now: Int) -> Bool {
  if not identical(after.seat, before.seat) { return false }
  request = before.request else return after.served == before.served
  if after.request is not none { return after.request == request }
  if after.served == before.served + 1 { return room.is_at_table(waiter, after.seat.table_number) }

  after.withdrawn == before.withdrawn + 1 and now - request.asked_at >= patience
}

pub spec fn was_served(before: Diner, after: Diner, item: Item) -> Bool {
  after.served > before.served and before.request?.item == item
}

pub spec fn servings(before: [Diner], after: [Diner], item: Item) -> Int {
  range_list(0, min(before.size, after.size)).count(i => was_served(before[i], after[i], item))
}

pub proof fn one_more_serving(before: [Diner], done: [Diner], after: [Diner], item: Item) {
  require after.size == done.size + 1 and after.size <= before.size
  require every i, diner in done { identical(after[i], diner) }
  claim servings(before, after, item)
    == servings(before, done, item) + Int(was_served(before[done.size], after[done.size], item))
}

// Going by a dish picks one up if it's wanted, and so does stopping there with none, given room.
pub spec fn picks_up(before: Shift, waiter: Point, has_stopped: Bool, item: Item) -> Bool {
  had = carried(before.load, item)
  room.is_at_station(waiter, item)
    and (before.load.hands.size < 2
      or (item is :mustard | :bread | :cake and before.load.tray.size < 3))
    and (wanted(before.diners, item) > had or (has_stopped and had == 0))
}

// The load gains what's picked up, and loses one of what each served diner had asked for.
pub spec fn load_adds_up(before: Shift, after: Shift, item: Item) -> Bool {
  has_stopped = before.waiter.is_walking() and not after.waiter.is_walking()
  gained = Int(picks_up(before, after.waiter.position(), has_stopped, item))
  carried(after.load, item)
    == carried(before.load, item) + gained - servings(before.diners, after.diners, item)
}

// They're waiting for something that the waiter has brought to their table.
pub spec fn is_overlooked(diner: Diner, load: Load, waiter: Point) -> Bool {
  diner.request is some(request)
    and carried(load, request.item) > 0
    and room.is_at_table(waiter, diner.seat.table_number)
}

// One bite was taken, at the supper and with a hand free, by a waiter who had stood still for the
// whole of it. None of that time is left over to count toward the next.
pub spec fn is_fair_bite(before: Shift, after: Shift) -> Bool {
  after.supper.bites == before.supper.bites + 1
    and room.is_at_supper(after.waiter.position())
    and before.load.hands.size < 2
    and after.waiter.still_for >= before.supper.chewed + tick >= supper.bite_time(after.now) >= 2000
    and after.supper.chewed == 0
}

// A tick spent standing still at the supper, with a hand free, goes toward a bite. Any other tick
// loses the bite so far.
pub spec fn eats_by_the_rules(before: Shift, after: Shift) -> Bool {
  (was, now) = (before.supper, after.supper)
  can_eat = not before.waiter.is_walking()
    and room.is_at_supper(before.waiter.position())
    and before.load.hands.size < 2
    and was.bites < 12
  if not can_eat { return now.bites == was.bites and now.chewed == 0 }
  if not identical(after.waiter.position(), before.waiter.position()) { return false }
  if was.chewed + 20 < supper.bite_time(after.now) {
    now.bites == was.bites and now.chewed == was.chewed + 20
  } else {
    now.bites == was.bites + 1 and now.chewed == 0
  }
}

pub spec fn stake(guest: Guest) -> Int {
  if guest == :critic { 3 } else { 1 }
}

// Serving adds 10p, and up to 20p more for speed. A withdrawal takes a pound, and each tenth of a
// second of fretting takes a penny. Nothing else changes a tip.
pub spec fn tips_by_the_rules(before: Diner, after: Diner, now: Int) -> Bool {
  times = stake(before.seat.guest)
  if after.served > before.served {
    request = before.request else return false
    time_to_spare = (request.asked_at + 30_000 - now).clamp(0, 30_000)
    return after.fretted == before.fretted
      and after.tip == before.tip + times * (10 + 20 * time_to_spare / 30_000)
  }

  is_fretting = after.worry == after.seat.guest.temper.composure
  pence = after.fretted / 100 - before.fretted / 100 + 100 * (after.withdrawn - before.withdrawn)
  after.fretted == before.fretted + (if is_fretting { 20 } else { 0 })
    and after.tip == max(before.tip - times * pence, 0)
}
