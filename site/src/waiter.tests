import ./helpers {
  carry_out, diner_of, finish_route, head_for, pass, pick_key, place_for, route_by, route_through,
  walk_to,
}
import ./nights { Night }
import ./shift { Shift }

test "a wait at a dish takes a spare, which going by doesn't" {
  var waiting = Shift(:tuesday), hurrying = Shift(:tuesday)
  carry_out(edit waiting, "sz wz cz bz mz")
  expect waiting.now == 4920 and waiting.load.hands == [:soup, :wine]
  expect waiting.load.tray == [:cake, :bread, :mustard]
  carry_out(edit hurrying, "s w c b m")
  expect hurrying.now == 2400 and hurrying.load.hands + hurrying.load.tray == [:mustard]
}

test "a wait at the plate eats, and walking on loses an unfinished bite" {
  for (keys, bites) in [("e zzzz 8", 0), ("e zzzzz 8", 1)] {
    var shift = Shift(:tuesday)
    carry_out(edit shift, keys)
    expect shift.supper.bites == bites and shift.supper.chewed == 0
  }
}

test "a wait where the waiter stands carries on the bite that's under way" {
  var shift = Shift(:tuesday)
  head_for(edit shift, room.supper_seat)
  pass(edit shift, 6000)
  shift.follow(route_by(shift, "zzz 8"))
  pass(edit shift, 1000)
  expect shift.supper.bites == 0
  shift.pass_tick()
  expect shift.now == 7020 and shift.supper.bites == 1
  pass(edit shift, 480)
  expect shift.now == 7500 and shift.waiter.position() == room.supper_seat
  shift.pass_tick()
  expect shift.waiter.position() != room.supper_seat
}

test "a wait at a dish where the waiter stands is no new stop, but pressing the dish is" {
  var shift = Shift(:tuesday)
  carry_out(edit shift, "wz")
  shift.set_down(:wine)
  carry_out(edit shift, "zz")
  expect shift.load.hands.is_empty()
  carry_out(edit shift, "zw")
  expect shift.load.hands == [:wine]
}

test "a diner asks during a wait" {
  var shift = Shift(:tuesday)
  carry_out(edit shift, "4")
  expect shift.waiting().is_empty()
  carry_out(edit shift, "zzzzzz")
  expect diner_of(shift, :colonel).request?.asked_at == 2720
}

type Waits = Int where 1 <= it <= 20

// The other waiter has no waits, and is sent on by hand when the time comes.
test "a wait is a stop like any other" (night: Night, stops: [(u8, Waits); 3]) {
  set_time_limit(2m)
  var planned = Shift(night), by_hand = Shift(night), route = Route(room.kitchen_door)
  for (choice, waits) in stops {
    place = place_for(pick_key(choice))

    // By hand, asking for the dish that's beside the waiter would be a new stop.
    if route_through(route.end(), [place]).length() > 0.0 {
      route.extend_to(place)
      walk_to(edit by_hand, place)
    }

    for _ in 0..waits { expect route.add_wait() }
    pass(edit by_hand, waits * 500)
  }

  planned.follow(route)
  finish_route(edit planned)
  expect planned == by_hand
}

fn after(night: Night, keys: Str) -> Shift {
  var shift = Shift(night)
  carry_out(edit shift, keys)
  shift
}

fn waiting_requests(shift: Shift) -> List<Text> {
  shift.waiting().filter_map(diner => {
    request = try diner.request
    "{diner.seat.guest.name} {request.item.name} {request.asked_at}"
  })
}

test "an offer has the Vicar ask for cake while he's looking elsewhere, and a wait doesn't" {
  (offered, waited) = (after(:tuesday, "1 a"), after(:tuesday, "1 z"))
  expect offered.now == 2520 and waiting_requests(offered) == ["vicar cake 2520"]
  expect not diner_of(offered, :vicar).sees_waiter
  expect waited.now == 2520 and waited.requests() == 0
}

test "what an offer brings is served from the tray, and then there are twelve quiet seconds" {
  var shift = after(:tuesday, "cz 1 a")
  expect waiting_requests(shift) == ["vicar cake 3220"]
  shift.pass_tick()
  expect shift.waiting().is_empty() and diner_of(shift, :vicar).tip == 150 + 29
  (too_soon, in_time) = (after(:tuesday, "cz 1 a z*23 a"), after(:tuesday, "cz 1 a z*24 a"))
  expect too_soon.now == 15_220 and too_soon.requests() == 1
  expect in_time.requests() == 2 and waiting_requests(in_time) == ["vicar wine 15720"]
}

test "what an offer brings outlasts another offer, and is withdrawn after thirty seconds" {
  var shift = after(:tuesday, "1 a a")
  pass(edit shift, 32_500 - shift.now)
  expect waiting_requests(shift).has("vicar cake 2520") and diner_of(shift, :vicar).asked == 1
  shift.pass_tick()
  expect diner_of(shift, :vicar).withdrawn == 1 and diner_of(shift, :vicar).tip == 50
}

test "an offer is made to the whole table, where stares go on as they would in a wait" {
  expect waiting_requests(after(:friday, "6 a")) == ["juliet cake 1000", "ravi wine 1000"]
  by_staring: List<Text> = ["tilly bread 1460", "toby cake 1600", "captain bread 2040"]
  expect waiting_requests(after(:friday, "4 z")) == by_staring
  expect waiting_requests(after(:friday, "4 a")) == by_staring + ["nanny mustard 2060"]
}

test "an offer that's dropped in its last tick brings nothing" {
  var shift = after(:tuesday, "1")
  shift.follow(route_by(shift, "a"))
  pass(edit shift, 480)
  carry_out(edit shift, "m")
  expect shift.requests() == 0
}

// The Vicar's menu is up from 9.14 seconds to 11.88.
test "someone who's behind their menu doesn't answer an offer" {
  var shift = after(:tuesday, "m z*12 1 a*6")
  expect shift.now == 11_840 and diner_of(shift, :vicar).asked == 0
  carry_out(edit shift, "a")
  expect diner_of(shift, :vicar).request?.asked_at == 12_340
}

type Delay = Int where 0 <= it <= 40_000

test "an offer differs from a wait only in what its own table asks for at the end" (
  night: Night,
  number: room.TableNumber,
  delay: Delay,
  earlier: [u8; 2],
) {
  set_time_limit(2m)
  var offered = after(night, earlier.map(key => "{pick_key(key)}z").join(""))
  pass(edit offered, delay)
  walk_to(edit offered, room.table_center(number))
  var waited = copy offered
  offered.follow(route_by(offered, "a"))
  waited.follow(route_by(waited, "z"))
  for _ in 0..25 {
    expect offered.diners == waited.diners
    offered.pass_tick()
    waited.pass_tick()
  }

  expect (offered.waiter, offered.load, offered.supper)
    == (waited.waiter, waited.load, waited.supper)
  for i, diner in offered.diners {
    other = waited.diners[i]
    if diner.seat.table_number != number { expect diner == other }
    expect (diner.worry, diner.tip, diner.sees_waiter)
      == (other.worry, other.tip, other.sees_waiter)
  }
}
