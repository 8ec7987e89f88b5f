import ./geometry { point }
import ./guests { Guest }
import ./helpers { asking, diner_of, head_for, pass, walk_to }

// These guests sit at table 4, evenly spaced from its left side, and the waiter stands at
// `position`.
pub fn table_for(guests: [Guest], position: Point) -> Shift {
  diners = List.filled_by(guests.size, i => {
    Diner(Seat { guest: guests[i], table_number: 4, angle: F64(180 + 360 * i / guests.size) })
  })

  var empty_room = Shift { night: :tuesday, diners: [] }
  walk_to(edit empty_room, position)
  Shift { night: :tuesday, diners, waiter: empty_room.waiter }
}

// The same moment, with diners who have only just sat down.
pub fn with_fresh_diners(shift: Shift) -> Shift {
  Shift { ..shift, diners: shift.diners.map(diner => Diner(diner.seat)) }
}

pub const before_pillar = point(465.0, 320.0)
const behind_pillar = point(541.0, 320.0)

test "the Colonel asks a waiter in front of a pillar, and never one behind it" {
  var seen = table_for([:colonel], before_pillar), hidden = table_for([:colonel], behind_pillar)
  pass(edit seen, 20_000)
  pass(edit hidden, 90_000)
  expect seen.diners[0].wants(:mustard)
  expect hidden.diners[0].asked == 0 and hidden.diners[0].mood() == :fretting
}

test "a raised menu hides the waiter from the reader's neighbor" {
  var shift = table_for([:colonel, :professor], before_pillar), sightings = 0
  while not shift.is_over() {
    shift.pass_tick()
    if shift.diners[0].sees_waiter {
      sightings += 1
      expect not shift.diners[1].seat.is_reading(shift.now)
    }
  }

  expect sightings > 100
}

test "what's wanted is picked up in passing, and goes to the one who asked" {
  var shift = table_for([:colonel, :juliet], before_pillar)
  pass(edit shift, 10_000)
  walk_to(edit shift, point(104.0, 600.0))
  walk_to(edit shift, point(104.0, 40.0))
  expect shift.load.tray == [:mustard] and shift.load.hands.is_empty()
  walk_to(edit shift, room.table_center(1))
  expect shift.load.tray == [:mustard] and diner_of(shift, :colonel).wants(:mustard)
  walk_to(edit shift, room.table_center(4))
  expect shift.load.tray.is_empty()
  expect diner_of(shift, :colonel).served == 1 and diner_of(shift, :juliet).served == 0
}

test "one mustard serves one of two who want it, and two serve both" {
  var shift = table_for([:colonel, :aunt], point(385.0, 240.0))
  shift = Shift { ..shift, now: tick, diners: shift.diners.map(diner => asking(diner)) }
  var short = copy shift
  walk_to(edit shift, room.station(:mustard))
  expect shift.load.tray == [:mustard, :mustard]
  walk_to(edit shift, room.table_center(4))
  expect shift.load.tray.is_empty() and shift.diners.map(diner => diner.served) == [1, 1]

  walk_to(edit short, room.station(:mustard))
  walk_to(edit short, point(160.0, 200.0))
  short.set_down(:mustard)
  walk_to(edit short, room.table_center(4))
  expect short.load.tray.is_empty() and short.diners.map(diner => diner.served) == [1, 0]
  expect short.diners[1].wants(:mustard)
}

test "the wrong thing is not served" {
  var shift = table_for([:colonel], before_pillar)
  pass(edit shift, 10_000)
  walk_to(edit shift, room.station(:bread))
  walk_to(edit shift, room.table_center(4))
  expect shift.load.tray == [:bread] and shift.diners[0].wants(:mustard)
}

test "stopping at a dish takes one spare, which can be set down again" {
  var shift = table_for([], room.kitchen_door)
  walk_to(edit shift, room.station(:cake))
  pass(edit shift, 1000)
  expect shift.load.tray == [:cake] and shift.load.hands.is_empty() and shift.shortfall(:cake) == -1
  shift.set_down(:cake)
  pass(edit shift, 1000)
  expect shift.load.tray.is_empty()
}

test "setting down what somebody wants leaves their request waiting" {
  for guest in [Guest.colonel, :dowager, :vicar, :doctor, :captain] {
    var shift = table_for([guest], before_pillar)
    pass(edit shift, 15_000)
    walk_to(edit shift, room.station(guest.favorite))
    before = copy shift.diners
    expect before[0].wants(guest.favorite) and shift.load.count(guest.favorite) == 1
    shift.set_down(guest.favorite)
    expect shift.diners == before and shift.load.count(guest.favorite) == 0
  }
}

test "setting down the spares keeps what's wanted" {
  var shift = table_for([:colonel], before_pillar)
  pass(edit shift, 10_000)
  for item in [Item.soup, :cake, :mustard] { walk_to(edit shift, room.station(item)) }
  expect shift.load.tray == [:cake, :mustard] and shift.load.hands == [:soup]
  shift.set_down_spares()
  expect shift.load.tray == [:mustard] and shift.load.hands.is_empty()
}

test "a hot bite takes about two seconds, and one step starts it over" {
  var shift = table_for([], room.supper_seat)
  pass(edit shift, 1900)
  head_for(edit shift, point(918.0, 355.0))
  pass(edit shift, 20)
  expect room.is_at_supper(shift.waiter.position()) and shift.supper.chewed == 0
  shift.follow(Route(shift.waiter.position()))
  pass(edit shift, 2020)
  expect shift.supper.bites == 0
  pass(edit shift, 20)
  expect shift.supper.bites == 1
}

expect supper.bite_time(0) == 2000 and supper.bite_time(120_000) == 3200
expect supper.bite_time(60_000) == 2600 and supper.bite_time(135_000) == 3200

test "nothing is eaten away from the supper, or with both hands full" {
  var shift = table_for([], room.kitchen_door)
  for place in [room.station(:soup), room.station(:wine), room.supper_seat] {
    walk_to(edit shift, place)
    pass(edit shift, 4000)
  }

  expect shift.supper.bites == 0
  shift.set_down(:soup)
  pass(edit shift, 3000)
  expect shift.supper.bites == 1
}

test "time at the supper with full hands doesn't count toward the next bite" {
  var shift = table_for([], room.kitchen_door)
  for place in [room.station(:soup), room.station(:wine), room.supper_seat] {
    walk_to(edit shift, place)
  }

  for _ in 0..100 {
    shift.pass_tick()
    expect shift.supper.chewed == 0
  }

  shift.set_down(:wine)
  pass(edit shift, 2000)
  expect shift.supper.bites == 0 and shift.supper.chewed == 2000
}

test "hiding all night clears the plate, and loses every tip" {
  var shift = Shift(:tuesday)
  expect shift.tips() == 9 * 150
  walk_to(edit shift, room.supper_seat)
  pass(edit shift, 200_000)
  expect shift.now == 90_000 and shift.supper.bites == 12 and shift.tips() == 0
}

type Place = Int where 0 <= it < 14
type Move = go(Place) | linger | set_down(Item)

fn make(edit shift: Shift, move: Move) {
  match move {
    :go(place) if place < 8 => walk_to(edit shift, room.table_center(place + 1))
    :go(place) if place < 13 => walk_to(edit shift, room.station(Item.all[place - 8]))
    :go(_) => walk_to(edit shift, room.supper_seat)
    :linger => pass(edit shift, 3000)
    :set_down(item) => shift.set_down(item)
  }
}

test "after any play, the pad lists everyone who's waiting, and the receipt adds up" (
  night: Night,
  moves: List<Move>,
) {
  set_time_limit(2m)
  var shift = Shift(night)
  for move in moves[..min(moves.size, 8)] { make(edit shift, move) }
  times_left = shift.waiting().map(diner => diner.request?.time_left(shift.now) else 0)
  expect times_left.size == shift.diners.sum(diner => diner.asked - diner.served - diner.withdrawn)
  expect times_left == times_left.sorted() and times_left.all(time => 0 < time <= 30_000)
  expect List.filled_by(room.table_count, i => shift.tips_at(i + 1)).sum() == shift.tips()
}
