// The waits in a plan: how they're added, and what happens during one.
import test_tabs { BrowserTab, css, wait }
import ./geometry { point }
import ./helpers {
  carry_out, diner_of, finish_route, head_for, pass, pick_key, place_for, route_by, route_through,
  walk_to,
}
import ./items { Item }
import ./nights { Night }
import ./page_helpers {
  advice, every_tick, is_waiter_at, open_game, point_to, press_keys, summary, tap_at, time_ahead,
}
import ./plan { Plan }
import ./presses { lead_to }
import ./room
import ./route { Route }
import ./shift { Shift }

test "waits in a row are one step, and a route holds 30 seconds of them in all" {
  var route = Route(room.kitchen_door)
  for _ in 0..59 { expect route.add_wait() }
  lead_to(edit route, point(112.0, 386.0))
  expect route.add_wait() and not route.add_wait()
  expect route.ahead == [:wait(29_500), :walk(point(112.0, 386.0)), :wait(500)]
}

test "waits use no ink, and can still be added when it has run out" {
  var route = Route(room.kitchen_door)
  for i in 0..10 {
    lead_to(edit route, point(112.0, if i % 2 == 0 { 86.0 } else { 586.0 }))
    for _ in 0..6 { expect route.add_wait() }
  }

  expect route.length() == 3000.0 and route.waiting_time() == 30_000
}

test "a wait that's refused adds nothing to undo" {
  var plan = Plan(room.kitchen_door)
  for _ in 0..60 { plan.add_wait() }
  expect plan.refusal is none
  plan.add_wait()
  expect plan.refusal == :no_time_to_wait and plan.route.waiting_time() == 30_000
  plan.undo()
  expect plan.refusal is none and plan.route.waiting_time() == 29_500
}

test "pressing the place where the plan already ends keeps its waits in a row" {
  key = Char("4we"[each(0..3)])
  var plan = Plan(room.kitchen_door)
  for _ in 0..2 {
    plan.add_place(place_for(key))
    plan.add_wait()
  }

  expect plan.route.ahead.last() == :wait(1000)
}

test "a wait at a dish takes a spare, which going by doesn't" {
  var waiting = Shift(:tuesday), hurrying = Shift(:tuesday)
  carry_out(edit waiting, "sz wz cz bz mz")
  expect waiting.now == 4920 and waiting.load.hands == [:soup, :wine]
  expect waiting.load.tray == [:cake, :bread, :mustard]
  carry_out(edit hurrying, "s w c b m")
  expect hurrying.now == 2400 and hurrying.load.hands + hurrying.load.tray == [:mustard]
}

test "a wait at the plate eats, and walking on loses an unfinished bite" {
  for (keys, bites) in [("e zzzz 8", 0), ("e zzzzz 8", 1)] {
    var shift = Shift(:tuesday)
    carry_out(edit shift, keys)
    expect shift.supper.bites == bites and shift.supper.chewed == 0
  }
}

test "a wait where the waiter stands carries on the bite that's under way" {
  var shift = Shift(:tuesday)
  head_for(edit shift, room.supper_seat)
  pass(edit shift, 6000)
  shift.follow(route_by(shift, "zzz 8"))
  pass(edit shift, 1000)
  expect shift.supper.bites == 0
  shift.pass_tick()
  expect shift.now == 7020 and shift.supper.bites == 1
  pass(edit shift, 480)
  expect shift.now == 7500 and shift.waiter.position() == room.supper_seat
  shift.pass_tick()
  expect shift.waiter.position() != room.supper_seat
}

test "a wait at a dish where the waiter stands is no new stop, but pressing the dish is" {
  var shift = Shift(:tuesday)
  carry_out(edit shift, "wz")
  shift.set_down(:wine)
  carry_out(edit shift, "zz")
  expect shift.load.hands.is_empty()
  carry_out(edit shift, "zw")
  expect shift.load.hands == [:wine]
}

test "a diner asks during a wait" {
  var shift = Shift(:tuesday)
  carry_out(edit shift, "4")
  expect shift.waiting().is_empty()
  carry_out(edit shift, "zzzzzz")
  expect diner_of(shift, :colonel).request?.asked_at == 2720
}

type Waits = Int where 1 <= it <= 20

// The other waiter has no waits, and is sent on by hand when the time comes.
test "a wait is a stop like any other" (night: Night, stops: [(u8, Waits); 3]) {
  set_time_limit(2m)
  var planned = Shift(night), by_hand = Shift(night), route = Route(room.kitchen_door)
  for (choice, waits) in stops {
    place = place_for(pick_key(choice))

    // By hand, asking for the dish that's beside the waiter would be a new stop.
    if route_through(route.end(), [place]).length() > 0.0 {
      lead_to(edit route, place)
      walk_to(edit by_hand, place)
    }

    for _ in 0..waits { expect route.add_wait() }
    pass(edit by_hand, waits * 500)
  }

  planned.follow(route)
  finish_route(edit planned)
  expect planned == by_hand
}

test "a wait at each dish takes all five, by the keys or by a finger" with test_tabs {
  set_time_limit(2m)
  (by_finger, has_waits) = (each(false, true), each(false, true))
  tab = open_game()
  if by_finger { tab.tap("Plan") } else { tab.press("d") }
  for item in Item.all.reversed() {
    if by_finger { tap_at(tab, room.dish(item)) } else { tab.press(item.name.first_bytes(1)) }
    if not has_waits { continue }
    if by_finger { tab.tap("Wait") } else { tab.press("z") }
  }

  expect summary(tab).starts_with(if has_waits { "4.92 seconds" } else { "2.4 seconds" })
  if by_finger { tab.tap("Go") } else { tab.press("d") }
  wait(5400ms)
  expect tab.count(css(".hands .dish")) == if has_waits { 2 } else { 0 }
  expect tab.count(css(".tray .dish")) == if has_waits { 3 } else { 1 }
  expect tab.count(css(".tray [data-item=mustard]")) == 1
}

test "a new order drops a wait and the rest of its plan" with test_tabs {
  tab = open_game()
  press_keys(tab, "d zzzzzzzz e d")
  wait(1s)
  tab.press("s")
  wait(1s)
  expect is_waiter_at(tab, room.station(:soup))
  wait(4s)
  expect is_waiter_at(tab, room.station(:soup))
}

test "a plan that's made partway through a bite carries it on" with test_tabs {
  set_time_limit(2m)
  tab = open_game(frame_rate: every_tick)
  tab.press("e")
  wait(6s)
  press_keys(tab, "d zzz 8")
  expect tab.name_of(css(".eats")) == "You’ve eaten 1 bite, 1.02 seconds ahead"
  tab.press("d")
  wait(1s)
  expect tab.is_visible("0 of 12 bites") and tab.texts(css(".waits text")) == ["0.5s"]
  wait(20ms)
  expect tab.is_visible("1 of 12 bites")
}

test "the sixty-first wait adds nothing, and says why" with test_tabs {
  set_time_limit(2m)
  tab = open_game()
  press_keys(tab, "d e z*61")
  expect summary(tab) == "34.96 seconds ahead: 1 new request, 12 bites, tips down £2.43."
  expect advice(tab) == "A plan holds at most 30 seconds of waits."
  tab.press("backspace")
  expect summary(tab).starts_with("34.46 seconds") and not tab.has_text(css(".advice"), "at most")
}

test "a held Z fills the plan with waits, which leave no time for an offer and go in one Undo"
    with test_tabs {
  set_time_limit(2m)
  tab = open_game()
  press_keys(tab, "d 1")
  tab.key_down("z")
  for _ in 0..62 { tab.key_repeat("z") }
  tab.key_up("z")
  expect tab.texts(css(".waits text")) == ["30s"]
  tab.press("a")
  expect summary(tab).starts_with("32.02 seconds") and tab.count(css(".offers")) == 0
  expect advice(tab) == "A plan holds at most 30 seconds of waits, and offers count too."
  tab.press("backspace")
  expect summary(tab).starts_with("2.02 seconds") and tab.count(css(".waits")) == 0
}

test "each hold of Z is its own piece to undo, and adds nothing after an Undo" with test_tabs {
  tab = open_game()
  press_keys(tab, "d z")
  tab.key_down("z")
  for _ in 0..3 { tab.key_repeat("z") }
  expect time_ahead(tab) == 2500ms
  tab.press("backspace")
  tab.key_repeat("z")
  expect time_ahead(tab) == 500ms
}

test "a held Wait adds ten waits a second until it's let go, by the mouse or by a finger"
    with test_tabs {
  set_time_limit(2m)
  by_finger = each(false, true)
  tab = open_game()
  tab.click("Plan")
  tab.click("Wait")
  if by_finger { tab.finger_down("Wait", 20.0, 20.0) } else { press_down_on_wait(tab) }
  wait(1350ms)
  if by_finger { tab.finger_up() } else { tab.pointer_up() }
  wait(1s)
  expect time_ahead(tab) == 5500ms
  tab.click("Undo")
  expect time_ahead(tab) == 500ms
  tab.tap("Wait")
  expect time_ahead(tab) == 1s
}

fn press_down_on_wait(tab: BrowserTab) {
  tab.hover("Wait")
  tab.pointer_down()
}

type Interruption = slide_off | pause | look_away | new_plan

test "a held Wait stops when it's interrupted, and the keyboard can still press it" with test_tabs {
  set_time_limit(2m)
  interruption = Interruption.all[each(0..Interruption.all.size)]
  tab = open_game()
  tab.click("Plan")
  press_down_on_wait(tab)
  wait(550ms)
  match interruption {
    :slide_off => point_to(tab, room.kitchen_door)
    :pause => press_keys(tab, "p p")
    :look_away => {
      tab.hide()
      tab.show()
    }
    :new_plan => {
      tab.press("escape")
      press_keys(tab, "d zz")
    }
  }

  wait(1s)
  expect time_ahead(tab) == 1s
  tab.press_in("Wait", "enter")
  expect time_ahead(tab) == 1500ms
}
