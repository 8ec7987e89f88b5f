// "Anything else?", in a plan and out of one.
import test_tabs { css, role, wait }
import ./events { Event }
import ./forecast { forecast }
import ./helpers { Delay, carry_out, diner_of, pass, pick_key, place_for, route_by, walk_to }
import ./nights { Night }
import ./page_helpers {
  advice, every_tick, is_waiter_at, open_game, point_to, press_keys, remarks, summary, tap_at,
}
import ./plan { Plan }
import ./shift { before_pillar, table_for, with_fresh_diners }

fn after(night: Night, keys: Str) -> Shift {
  var shift = Shift(night)
  carry_out(edit shift, keys)
  shift
}

fn waiting_requests(shift: Shift) -> List<Text> {
  shift.waiting().filter_map(diner => {
    request = try diner.request
    "{diner.seat.guest.name} {request.item.name} {request.asked_at}"
  })
}

test "an offer has the Vicar ask for cake while he's looking elsewhere, and a wait doesn't" {
  (offered, waited) = (after(:tuesday, "1 a"), after(:tuesday, "1 z"))
  expect offered.now == 2520 and waiting_requests(offered) == ["vicar cake 2520"]
  expect not diner_of(offered, :vicar).sees_waiter
  expect waited.now == 2520 and waited.requests() == 0
}

test "what an offer brings is served from the tray, and then there are twelve quiet seconds" {
  var shift = after(:tuesday, "cz 1 a")
  expect waiting_requests(shift) == ["vicar cake 3220"]
  shift.pass_tick()
  expect shift.waiting().is_empty() and diner_of(shift, :vicar).tip == 150 + 29
  (too_soon, in_time) = (after(:tuesday, "cz 1 a z*23 a"), after(:tuesday, "cz 1 a z*24 a"))
  expect too_soon.now == 15_220 and too_soon.requests() == 1
  expect in_time.requests() == 2 and waiting_requests(in_time) == ["vicar wine 15720"]
}

test "what an offer brings outlasts another offer, and is withdrawn after thirty seconds" {
  var shift = after(:tuesday, "1 a a")
  pass(edit shift, 32_500 - shift.now)
  expect waiting_requests(shift).has("vicar cake 2520") and diner_of(shift, :vicar).asked == 1
  shift.pass_tick()
  expect diner_of(shift, :vicar).withdrawn == 1 and diner_of(shift, :vicar).tip == 50
}

test "an offer is made to the whole table, where stares go on as they would in a wait" {
  expect waiting_requests(after(:friday, "6 a")) == ["juliet cake 1000", "ravi wine 1000"]
  by_staring: List<Text> = ["tilly bread 1460", "toby cake 1600", "captain bread 2040"]
  expect waiting_requests(after(:friday, "4 z")) == by_staring
  expect waiting_requests(after(:friday, "4 a")) == by_staring + ["nanny mustard 2060"]
}

test "an offer that's dropped in its last tick brings nothing" {
  var shift = after(:tuesday, "1")
  shift.follow(route_by(shift, "a"))
  pass(edit shift, 480)
  carry_out(edit shift, "m")
  expect shift.requests() == 0
}

// The Vicar's menu is up from 9.14 seconds to 11.88.
test "someone who's behind their menu doesn't answer an offer" {
  var shift = after(:tuesday, "m z*12 1 a*6")
  expect shift.now == 11_840 and diner_of(shift, :vicar).asked == 0
  carry_out(edit shift, "a")
  expect diner_of(shift, :vicar).request?.asked_at == 12_340
}

test "a raised menu keeps an offer from the reader's neighbor" {
  var shift = table_for([:colonel, :professor], before_pillar), answers = List<Bool>()
  while shift.now < 30_000 {
    var offered = with_fresh_diners(shift)
    offered.follow(route_by(offered, "a"))
    pass(edit offered, 480)
    is_unanswered = offered.diners[0].request is none
    offered.pass_tick()
    if is_unanswered {
      answers.push(offered.diners[0].request is not none)
      expect answers.last() == not offered.diners[1].seat.is_reading(offered.now)
    }

    pass(edit shift, 1000)
  }

  expect answers.has(true) and answers.has(false)
}

test "an offer differs from a wait only in what its own table asks for at the end" (
  night: Night,
  number: room.TableNumber,
  delay: Delay,
  earlier: [u8; 2],
) {
  set_time_limit(2m)
  var offered = after(night, earlier.map(key => "{pick_key(key)}z").join(""))
  pass(edit offered, delay)
  walk_to(edit offered, room.table_center(number))
  var waited = copy offered
  offered.follow(route_by(offered, "a"))
  waited.follow(route_by(waited, "z"))
  for _ in 0..25 {
    expect offered.diners == waited.diners
    offered.pass_tick()
    waited.pass_tick()
  }

  expect (offered.waiter, offered.load, offered.supper)
    == (waited.waiter, waited.load, waited.supper)
  for i, diner in offered.diners {
    other = waited.diners[i]
    if diner.seat.table_number != number { expect diner == other }
    expect (diner.worry, diner.tip, diner.sees_waiter)
      == (other.worry, other.tip, other.sees_waiter)
  }
}

fn refusals(keys: Str) -> List<(Event, Int)> {
  shift = Shift(:tuesday)
  omens = forecast(shift, route_by(shift, keys)).omens
  omens.filter(omen => omen.event is :declined(_)).map(omen => (omen.event, omen.after))
}

test "an offer is declined just when nobody at its table asks at its end" {
  expect refusals("1 a").is_empty() and refusals("1 z").is_empty()
  expect refusals("1 a a") == [(:declined(1), 3020)]
  expect refusals("cz 1 a z a") == [(:declined(1), 4220)]
  expect refusals("m z*12 1 a") == [(:declined(1), 9340)]
}

test "an offer needs a table, and takes its half second from the thirty" {
  var plan = Plan(room.kitchen_door)
  plan.add_offer()
  expect plan.refusal == :no_table and plan.route == Route(room.kitchen_door)
  plan.add_place(place_for('1'))
  for _ in 0..58 { plan.add_wait() }
  for _ in 0..2 { plan.add_offer() }
  full = copy plan.route
  expect plan.refusal is none
  expect full.ahead[full.ahead.size - 3..] == [:wait(29_000), :offer(500), :offer(500)]
  plan.add_offer()
  expect plan.refusal == :no_time_to_offer and plan.route == full
  plan.add_wait()
  expect plan.refusal == :no_time_to_wait and plan.route == full
  plan.undo()
  expect plan.refusal is none and plan.route.ahead.last() == :offer(500)
  expect plan.route.waiting_time() == 29_500
}

const no_table = "You must be beside a table to ask “Anything else?”"

test "a plan shows what an offer brings, and Undo takes it back" with test_tabs {
  tab = open_game()
  press_keys(tab, "d 1 a")
  expect summary(tab) == "2.52 seconds ahead: 1 new request, 0 bites, tips unchanged."
  expect tab.name_of(css(".asks")) == "The Vicar asks for cake, 2.52 seconds ahead"
  expect tab.name_of(css(".offers")) == "You ask “Anything else?”" and tab.count(css(".waits")) == 0
  tab.press("backspace")
  tab.press("z")
  expect summary(tab) == "2.52 seconds ahead: 0 new requests, 0 bites, tips unchanged."
  expect tab.count(css(".offers")) == 0
}

test "the Vicar asks for the cake that's been brought, and then declines" with test_tabs {
  set_time_limit(2m)
  tab = open_game(frame_rate: every_tick)
  press_keys(tab, "d c z 1 a z a")
  expect tab.name_of(css(".declines")) == "Table 1 says “No, thank you”, 4.22 seconds ahead"
  tab.press("d")
  wait(3200ms)
  expect remarks(tab).is_empty()
  for (time, remark) in [
    (20ms, "Ooh, any cake?"),
    (20ms, "+29p"),
    (960ms, "+29p"),
    (20ms, "No, thank you"),
  ] {
    wait(time)
    expect remarks(tab) == [remark]
  }

  expect tab.texts(css(".tips")) == ["£13.79"] and tab.texts(css(".tally dd")) == ["1 of 3"]
}

test "a second offer brings a request only once the quiet seconds are over" with test_tabs {
  set_time_limit(2m)
  tab = open_game()
  press_keys(tab, "d c z 1 a z*23 a")
  expect summary(tab).starts_with("15.22 seconds ahead: 1 new request,")
  tab.press("backspace")
  press_keys(tab, "z a")
  expect summary(tab).starts_with("15.72 seconds ahead: 2 new requests,")
  expect tab.count(css("[data-guest=vicar] .request [data-item=wine]")) == 1
}

test "Juliet and Ravi ask together, by the keys or by a finger" with test_tabs {
  set_time_limit(2m)
  tab = open_game(frame_rate: every_tick)
  tab.click("Friday, 0 stars")
  if each(false, true) {
    tab.tap("Plan")
    tap_at(tab, room.table_center(6))
    tab.tap("Anything else?")
    tab.tap("Go")
  } else {
    press_keys(tab, "d 6 a d")
  }

  wait(980ms)
  expect tab.count(css(".request")) == 0
  wait(20ms)
  expect tab.count(css(".request")) == 2
  expect tab.count(css("[data-guest=juliet] .request [data-item=cake]")) == 1
  expect tab.count(css("[data-guest=ravi] .request [data-item=wine]")) == 1
}

test "an offer at the nursery table adds only Nanny Bell's request" with test_tabs {
  tab = open_game()
  tab.click("Friday, 0 stars")
  press_keys(tab, "d 4 a")
  expect summary(tab).starts_with("2.06 seconds ahead: 4 new requests,")
  expect tab.count(css("[data-guest=nanny] .request [data-item=mustard]")) == 1
  tab.press("backspace")
  tab.press("z")
  expect summary(tab).starts_with("2.06 seconds ahead: 3 new requests,")
  expect tab.count(css("[data-guest=nanny] .request")) == 0
}

test "outside a plan an offer is made at once, and a held A makes just one" with test_tabs {
  set_time_limit(2m)
  tab = open_game(frame_rate: every_tick)
  tab.press("1")
  wait(3s)
  tab.key_down("a")
  wait(480ms)
  tab.key_repeat("a")
  expect tab.count(css(".request")) == 0 and tab.count(css(".offers")) == 1
  wait(20ms)
  expect remarks(tab) == ["Ooh, any cake?"] and tab.count(css(".offers")) == 0
}

test "a new order drops an offer" with test_tabs {
  set_time_limit(2m)
  tab = open_game()
  tab.press("1")
  wait(3s)
  tab.press("a")
  wait(200ms)
  tab.press("m")
  wait(1200ms)
  expect is_waiter_at(tab, room.station(:mustard)) and tab.texts(css(".tally dd")) == ["0 of 3"]
  expect remarks(tab).is_empty()
}

test "an offer to a table that's being passed replaces the rest of the walk" with test_tabs {
  set_time_limit(2m)
  tab = open_game(frame_rate: every_tick)
  press_keys(tab, "d 1 e d")
  wait(2020ms)
  tab.click("Anything else?")
  expect tab.count(css(".path")) == 0
  wait(500ms)
  expect remarks(tab) == ["Ooh, any cake?"]
}

test "away from the tables an offer says why, and neither starts the night nor spoils a bite"
    with test_tabs {
  set_time_limit(2m)
  tab = open_game(frame_rate: every_tick)
  tab.press("a")
  wait(4s)
  expect advice(tab) == no_table and tab.texts(role(:timer)) == ["1:30"]
  tab.press("e")
  expect advice(tab) != no_table
  wait(6s)
  tab.press("a")
  expect advice(tab) == no_table
  wait(1s)
  expect tab.is_visible("0 of 12 bites")
  wait(20ms)
  expect tab.is_visible("1 of 12 bites")
  wait(2s)
  expect advice(tab).starts_with("Keep still.")
}

test "an offer that's refused leaves a walk and a plan as they were" with test_tabs {
  tab = open_game()
  tab.press("e")
  tab.press("a")
  wait(5200ms)
  expect is_waiter_at(tab, room.supper_seat)
  press_keys(tab, "d 8 e")
  planned = summary(tab)
  tab.press("a")
  expect summary(tab) == planned
  expect advice(tab) == "The plan must end beside a table to ask “Anything else?”"
}

test "A doesn't interrupt a drawing" with test_tabs {
  tab = open_game(has_sound: true)
  tab.press("1")
  wait(3s)
  point_to(tab, room.dish(:soup))
  tab.pointer_down()
  for key in ["a", "escape"] { tab.press(key) }
  wait(1s)
  expect tab.count(css(".request")) == 0
}
