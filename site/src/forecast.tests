// Looking ahead: what a forecast finds, and how the page shows it.
import test_tabs { BrowserTab, css, wait }
import ./geometry { point }
import ./helpers { Delay, carry_out, diner_of, pass, pick_key, route_by, route_through, walk_to }
import ./nights { Night }
import ./page_helpers {
  advice, every_tick, is_waiter_at, open_game, picture, point_to, position_of, press_keys, summary,
  time_ahead,
}
import ./room

test "those who are forecast to ask are just those who do" {
  var shift = Shift(:saturday)
  route = route_through(shift.waiter.position(), [
    point(465.0, 240.0),
    point(700.0, 400.0),
    room.supper_seat,
  ])
  omens = forecast(shift, route).omens
  shift.follow(route)
  while shift.waiter.is_walking() { shift.pass_tick() }
  expect 0 < shift.waiting().size < shift.diners.size
  for diner in shift.diners {
    is_forecast = omens.any(omen => omen.event is :asked(seat, _) and seat == diner.seat)
    expect is_forecast == (diner.request is not none)
  }
}

test "a forecast tells of picking up and serving, in order" {
  var shift = Shift(:tuesday)
  walk_to(edit shift, point(465.0, 320.0))
  while not diner_of(shift, :colonel).wants(:mustard) { shift.pass_tick() }
  route = route_through(shift.waiter.position(), [room.station(:mustard), room.table_center(4)])
  omens = forecast(shift, route).omens
  fetched = omens.find_where(omen => omen.event == :picked_up(:mustard)) else panic("not fetched")
  served = omens.find_where(omen => omen.event is :served(seat, _) and seat.guest == :colonel)
    else panic("not served")
  expect fetched < served and room.is_at_table(omens[served].at, 4)
}

test "a path behind the screen is never exposed" {
  var shift = Shift(:saturday)
  expect not forecast(shift, route_through(shift.waiter.position(), [room.supper_seat])).exposed
    .is_empty()
  walk_to(edit shift, room.supper_seat)
  pass(edit shift, 1000)
  found = forecast(shift, route_through(shift.waiter.position(), [point(925.0, 270.0)]))
  expect found.exposed.is_empty() and found.omens.map(omen => omen.event) == [:lost_bite]
}

test "the view of someone who has already asked isn't marked as exposed" {
  var shift = Shift(:tuesday), harmless_looks = 0
  walk_to(edit shift, point(465.0, 320.0))
  while not shift.is_over() {
    shift.pass_tick()
    watchers = shift.diners.filter(diner => diner.sees_waiter)
    if not watchers.is_empty() and watchers.all(diner => diner.request is not none) {
      harmless_looks += 1
      expect not shift.is_exposed()
    }
  }

  expect harmless_looks > 0
}

test "someone who's anxious is forecast to be calmed, and is" {
  var shift = Shift(:tuesday)
  walk_to(edit shift, room.supper_seat)
  while diner_of(shift, :colonel).mood() != :anxious { shift.pass_tick() }
  route = route_through(shift.waiter.position(), [
    point(465.0, 400.0), point(465.0, 240.0), point(300.0, 240.0),
  ])
  omens = forecast(shift, route).omens
  shift.follow(route)
  while shift.waiter.is_walking() {
    expect diner_of(shift, :colonel).mood() != :fretting
    shift.pass_tick()
  }

  expect omens.count(omen => omen.event is :reassured(seat) and seat.guest == :colonel) == 1
  expect diner_of(shift, :colonel).mood() == :calm
}

fn tuesday_after(keys: Str) -> Forecast {
  shift = Shift(:tuesday)
  forecast(shift, route_by(shift, keys))
}

fn summary_of(keys: Str) -> Text { tuesday_after(keys).summary(Shift(:tuesday)) }

test summary_of {
  ""        => "0 seconds ahead: 0 new requests, 0 bites, tips unchanged."
  "e"       => "4.96 seconds ahead: 1 new request, 0 bites, tips unchanged."
  "z e"     => "5.46 seconds ahead: 0 new requests, 0 bites, tips unchanged."
  "e zzzzz" => "7.46 seconds ahead: 1 new request, 1 bite, tips unchanged."
}

fn mouthfuls(found: Forecast) -> List<(Event, Int)> {
  found.omens
    .filter(omen => omen.event is :took_bite | :lost_bite)
    .map(omen => (omen.event, omen.after))
}

test "a forecast tells a bite from one that's lost by leaving too soon" {
  expect mouthfuls(tuesday_after("e zzzz 8")) == [(:lost_bite, 6980)]
  expect mouthfuls(tuesday_after("e zzzzz 8")) == [(:took_bite, 7020), (:lost_bite, 7480)]
}

test "thirty seconds at the plate clear it, and cost a withdrawal and some fretting" {
  found = tuesday_after("e z*60")
  expect found.summary(Shift(:tuesday))
    == "34.96 seconds ahead: 1 new request, 12 bites, tips down £2.43."
  expect found.omens.count(omen => omen.event is :withdrew(seat) and seat.guest == :captain) == 1
}

test "a wait in someone's view is marked, and so is the request that it brings" {
  expect tuesday_after("4").omens.is_empty() and tuesday_after("4").exposed_waits.is_empty()
  found = tuesday_after("4 zzzzzz")
  [omen] = found.omens[..] else panic("there isn't just one omen")
  expect omen.after == 2720 and omen.event is :asked(seat, :mustard) and seat.guest == :colonel
  expect found.exposed_waits == [omen.at] and tuesday_after("e zzzz").exposed_waits.is_empty()
}

test "the summary counts only what's new, and a tip that goes up" {
  var shift = Shift(:tuesday)
  carry_out(edit shift, "e zzzzz")
  expect shift.requests() == 1 and shift.supper.bites == 1
  expect forecast(shift, route_by(shift, "zzzz")).summary(shift)
    == "2 seconds ahead: 0 new requests, 1 bite, tips unchanged."
  carry_out(edit shift, "b")
  expect forecast(shift, route_by(shift, "8")).summary(shift).contains("tips up £0.")
}

test "a forecast stops at closing time" {
  var shift = Shift(:tuesday)
  carry_out(edit shift, "e")
  pass(edit shift, 89_000 - shift.now)
  found = forecast(shift, route_by(shift, "zzz m"))
  expect found.ending.now == 90_000 and found.ending.waiter.position() == room.supper_seat
  expect found.summary(shift).starts_with("Closing time, 1 second ahead: ")
}

fn keys_from(choices: [u8]) -> Text {
  choices.map(choice => "{pick_key(choice, others: "zzzzzzzzaaaa")}").join("")
}

test "a forecast's ending is what the clock brings, whatever the waiter was doing" (
  night: Night,
  earlier: [u8; 4],
  delay: Delay,
  plan: [u8; 8],
) {
  set_time_limit(2m)
  var shift = Shift(night)
  shift.follow(route_by(shift, keys_from(earlier)))
  pass(edit shift, delay)
  route = route_by(shift, keys_from(plan))
  found = forecast(shift, route)
  shift.follow(route)
  pass(edit shift, found.ending.now - shift.now)
  expect shift == found.ending and shift.waiter.position() == route.end()
}

test "the marks on a drawing foretell how many requests it brings" with test_tabs {
  tab = open_game(has_sound: true)
  point_to(tab, point(465.0, 240.0))
  tab.pointer_down()
  point_to(tab, room.supper_table)
  foretold = tab.count(css(".asks"))
  expect foretold > 0 and tab.count(css(".exposed")) > 0
  tab.pointer_up()
  expect tab.count(css(".mark")) == 0 and tab.count(css(".exposed")) == 0
  wait(8s)
  expect tab.count(css(".request")) == foretold
}

test "a long drawing through a full house is forecast, and then walked" with test_tabs {
  set_time_limit(2m)
  tab = open_game(has_sound: true)
  tab.click("Saturday, 0 stars")
  point_to(tab, room.kitchen_door)
  tab.pointer_down()
  for x in 150..800 by 25 { point_to(tab, point(F64(x), 410.0)) }
  for x in 200..850 by 25 { point_to(tab, point(F64(1000 - x), 230.0)) }
  point_to(tab, room.supper_table)
  foretold = tab.count(css(".asks"))
  tab.pointer_up()
  wait(15s)
  expect is_waiter_at(tab, room.supper_seat) and foretold > 0
  expect tab.count(css(".request")) == foretold
}

fn is_reading(tab: BrowserTab, guest: Str) -> Bool {
  tab.count(css(".diner[data-guest={guest}] .menu")) == 1
}

test "a plan's room has the requests and menus of its last moment, and the panels don't"
    with test_tabs {
  tab = open_game()
  press_keys(tab, "d e")
  expect tab.count(css(".request")) == 1
  expect tab.count(css("[data-guest=captain] .request [data-item=bread]")) == 1
  tab.press("backspace")
  press_keys(tab, "z e")
  expect tab.count(css(".request")) == 0 and tab.count(css(".menu")) == 3
  expect ["professor", "aunt", "poet"].all(guest => is_reading(tab, guest))
  expect position_of(tab, ".ghost-waiter") == room.supper_seat
  expect is_waiter_at(tab, room.kitchen_door)
    and tab.texts(css(".time-stamp .amount")) == ["+5.46s"]
  expect tab.count(css(".blueprint")) == 1
    and tab.name_of(css(".room")).ends_with("when the plan ends")
  tab.press("escape")
  expect tab.count(css(".menu, .ghost-waiter, .blueprint, .time-stamp")) == 0
}

test "during the night, the clock, the tips and the panels stay in the present" with test_tabs {
  set_time_limit(2m)
  tab = open_game()
  tab.press("e")
  wait(5600ms)
  present = tab.texts(css("header, aside"))
  press_keys(tab, "d z*60")
  expect summary(tab).contains("12 bites, tips down") and tab.texts(css("header, aside")) == present
  expect tab.count(css(".room .morsel")) == 0 and tab.count(css(".supper .morsel")) == 12
  expect tab.count(css(".request")) == 0 and tab.count(css(".pad li")) == 1
  expect tab.count(css(".worry.fretting")) > 0
}

test "what a plan shows is what the room looks like when Go has run its course" with test_tabs {
  set_time_limit(4m)
  (earlier, plan) = [
    ("", "e zzzz 8"),
    ("", "e zzzzz 8"),
    ("4", "zzzzzz m z 4 z"),
    ("e", "w z 6 zz"),
  ][each(0..4)]
  tab = open_game(frame_rate: every_tick)
  press_keys(tab, earlier)
  wait(1s)
  press_keys(tab, "d" + plan)
  shown = picture(tab, ".ghost-waiter")
  time = time_ahead(tab)
  tab.press("d")
  wait(time)
  expect picture(tab, ".waiter") == shown
}

test "a plan that runs past closing says so, in its line and on the sign" with test_tabs {
  set_time_limit(4m)
  tab = open_game()
  tab.press("e")
  wait(87s)
  expect advice(tab) == "The plate is clean. Now look after those tips."
  press_keys(tab, "d z*8")
  expect summary(tab) == "Closing time, 3 seconds ahead: 0 new requests, 0 bites, tips unchanged."
  expect tab.texts(css(".time-stamp text")) == ["At closing", "+3s"]
}
