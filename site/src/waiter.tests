import ./helpers { carry_out, diner_of, finish_route, head_for, pass, place_for, route_by, walk_to }
import ./nights { Night }
import ./shift { Shift }

test "a wait at a dish takes a spare, which going by doesn't" {
  var waiting = Shift(:tuesday), hurrying = Shift(:tuesday)
  carry_out(edit waiting, "sz wz cz bz mz")
  expect waiting.now == 4920 and waiting.load.hands == [:soup, :wine]
  expect waiting.load.tray == [:cake, :bread, :mustard]
  carry_out(edit hurrying, "s w c b m")
  expect hurrying.now == 2400 and hurrying.load.hands + hurrying.load.tray == [:mustard]
}

test "a wait at the plate eats, and walking on loses an unfinished bite" {
  for (keys, bites) in [("e zzzz 8", 0), ("e zzzzz 8", 1)] {
    var shift = Shift(:tuesday)
    carry_out(edit shift, keys)
    expect shift.supper.bites == bites and shift.supper.chewed == 0
  }
}

test "a wait where the waiter stands carries on the bite that's under way" {
  var shift = Shift(:tuesday)
  head_for(edit shift, room.supper_seat)
  pass(edit shift, 6000)
  shift.follow(route_by(shift, "zzz 8"))
  pass(edit shift, 1000)
  expect shift.supper.bites == 0
  shift.pass_tick()
  expect shift.now == 7020 and shift.supper.bites == 1
  pass(edit shift, 480)
  expect shift.now == 7500 and shift.waiter.position() == room.supper_seat
  shift.pass_tick()
  expect shift.waiter.position() != room.supper_seat
}

test "a wait at a dish where the waiter stands is no new stop, but pressing the dish is" {
  var shift = Shift(:tuesday)
  carry_out(edit shift, "wz")
  shift.set_down(:wine)
  carry_out(edit shift, "zz")
  expect shift.load.hands.is_empty()
  carry_out(edit shift, "zw")
  expect shift.load.hands == [:wine]
}

test "a diner asks during a wait" {
  var shift = Shift(:tuesday)
  carry_out(edit shift, "4")
  expect shift.waiting().is_empty()
  carry_out(edit shift, "zzzzzz")
  expect diner_of(shift, :colonel).request?.asked_at == 2720
}

type Waits = Int where 1 <= it <= 20

// The other waiter has no waits, and is sent on by hand when the time comes.
test "a wait is a stop like any other" (night: Night, stops: [(u8, Waits); 3]) {
  set_time_limit(2m)
  keys = "12345678mbcwse".chars.list()
  var planned = Shift(night), by_hand = Shift(night), route = Route(room.kitchen_door)
  for (choice, waits) in stops {
    place = place_for(keys[choice % keys.size])
    var leg = Route(route.end())
    leg.extend_to(place)

    // By hand, asking for the dish that's beside the waiter would be a new stop.
    if leg.length() > 0.0 {
      route.extend_to(place)
      walk_to(edit by_hand, place)
    }

    for _ in 0..waits { expect route.add_wait() }
    pass(edit by_hand, waits * 500)
  }

  planned.follow(route)
  finish_route(edit planned)
  expect planned == by_hand
}
