import test_tabs { BrowserTab, css, wait }
import ./nights { Night }
import ./page_helpers {
  click_at, every_tick, is_waiter_at, open_game, point_to, position_of, press_keys, summary,
  time_ahead,
}

with test_tabs

test "a click on the supper sends the waiter there" {
  tab = open_game(has_sound: true)
  click_at(tab, room.supper_table)
  expect tab.count(css(".path")) == 1
  wait(6s)
  expect is_waiter_at(tab, room.supper_seat) and tab.count(css(".path")) == 0
}

test "a drawn path is walked as it was drawn, once it's let go" {
  tab = open_game(has_sound: true)
  point_to(tab, room.kitchen_door)
  tab.pointer_down()
  point_to(tab, point(150.0, 60.0))
  point_to(tab, point(150.0, 560.0))
  wait(2s)
  expect is_waiter_at(tab, room.kitchen_door)
  tab.pointer_up()
  wait(3s)
  expect position_of(tab, ".waiter").y < 150.0
  wait(3s)
  expect is_waiter_at(tab, point(150.0, 560.0))
}

test "the room holds still during a drawing, and a click on the waiter stops them" {
  tab = open_game(has_sound: true)
  click_at(tab, point(112.0, 60.0))
  wait(1s)
  midway = position_of(tab, ".waiter")
  view = tab.attribute(css(".view[data-guest=colonel]"), "points")
  point_to(tab, midway)
  tab.pointer_down()
  wait(2s)
  expect tab.attribute(css(".view[data-guest=colonel]"), "points") == view
  tab.pointer_up()
  wait(1s)
  expect tab.attribute(css(".view[data-guest=colonel]"), "points") != view
  expect position_of(tab, ".waiter").distance_to(midway) < 5.0
}

test "a canceled touch leaves the old path alone" {
  tab = open_game(has_sound: true)
  click_at(tab, room.station(:mustard))
  tab.finger_down(css(".room"), 300.0, 200.0)
  tab.cancel_touch()
  wait(4s)
  expect is_waiter_at(tab, room.station(:mustard))
}

test "a second finger neither bends a path nor ends it" {
  tab = open_game(has_sound: true)
  tab.finger_down(css(".room"), 130.0, 200.0)
  path = tab.attribute(css(".path"), "points")
  tab.finger_down(css(".room"), 400.0, 200.0, finger: 2)
  tab.finger_move(css(".room"), 420.0, 220.0, finger: 2)
  tab.finger_up(finger: 2)
  wait(1s)
  expect tab.attribute(css(".path"), "points") == path and is_waiter_at(tab, room.kitchen_door)
}

test "the marks on a drawing foretell how many requests it brings" {
  tab = open_game(has_sound: true)
  point_to(tab, point(465.0, 240.0))
  tab.pointer_down()
  point_to(tab, room.supper_table)
  foretold = tab.count(css(".asks"))
  expect foretold > 0 and tab.count(css(".exposed")) > 0
  tab.pointer_up()
  expect tab.count(css(".mark")) == 0 and tab.count(css(".exposed")) == 0
  wait(8s)
  expect tab.count(css(".request")) == foretold
}

test "a long drawing through a full house is forecast, and then walked" {
  set_time_limit(2m)
  tab = open_game(has_sound: true)
  tab.click("Saturday, 0 stars")
  point_to(tab, room.kitchen_door)
  tab.pointer_down()
  for x in 150..800 by 25 { point_to(tab, point(F64(x), 410.0)) }
  for x in 200..850 by 25 { point_to(tab, point(F64(1000 - x), 230.0)) }
  point_to(tab, room.supper_table)
  foretold = tab.count(css(".asks"))
  tab.pointer_up()
  wait(15s)
  expect is_waiter_at(tab, room.supper_seat) and foretold > 0
  expect tab.count(css(".request")) == foretold
}

test "a drawing that runs out of ink says so" {
  tab = open_game(has_sound: true)
  point_to(tab, room.kitchen_door)
  tab.pointer_down()
  for i in 0..6 {
    expect tab.has_text(css(".advice"), "Time stands still")
    point_to(tab, point(112.0, if i % 2 == 0 { 56.0 } else { 586.0 }))
  }

  expect tab.has_text(css(".advice"), "as long as a path can be")
}

fn is_reading(tab: BrowserTab, guest: Str) -> Bool {
  tab.count(css(".diner[data-guest={guest}] .menu")) == 1
}

test "a plan's room has the requests and menus of its last moment, and the panels don't" {
  tab = open_game()
  press_keys(tab, "d e")
  expect tab.count(css(".request")) == 1
  expect tab.count(css("[data-guest=captain] .request [data-item=bread]")) == 1
  tab.press("backspace")
  press_keys(tab, "z e")
  expect tab.count(css(".request")) == 0 and tab.count(css(".menu")) == 3
  expect ["professor", "aunt", "poet"].all(guest => is_reading(tab, guest))
  expect position_of(tab, ".ghost-waiter") == room.supper_seat
  expect is_waiter_at(tab, room.kitchen_door)
    and tab.texts(css(".time-stamp .amount")) == ["+5.46s"]
  expect tab.count(css(".blueprint")) == 1
    and tab.name_of(css(".room")).ends_with("when the plan ends")
  tab.press("escape")
  expect tab.count(css(".menu, .ghost-waiter, .blueprint, .time-stamp")) == 0
}

test "during the night, the clock, the tips and the panels stay in the present" {
  set_time_limit(2m)
  tab = open_game()
  tab.press("e")
  wait(5600ms)
  present = tab.texts(css("header, aside"))
  press_keys(tab, "d z*60")
  expect summary(tab).contains("12 bites, tips down") and tab.texts(css("header, aside")) == present
  expect tab.count(css(".room .morsel")) == 0 and tab.count(css(".supper .morsel")) == 12
  expect tab.count(css(".request")) == 0 and tab.count(css(".pad li")) == 1
  expect tab.count(css(".worry.fretting")) > 0
}

// Every head, gaze, mood and request, what's carried and eaten, and where the waiter is.
fn picture(tab: BrowserTab, waiter: Str) -> List<Text> {
  var parts = tab.texts(css(".room .worry"))
  for seat in Night.tuesday.seats() {
    guest = "[data-guest={seat.guest.name}]"
    for (part, name) in [
      (".view{guest}", "points"),
      (".diner{guest} g > g", "transform"),
      ("{guest} .request .dish", "data-item"),
    ] {
      if tab.count(css(part)) == 1 {
        parts.push("{part} {tab.attribute(css(part), name) else ""}")
      }
    }
  }

  counts = [".menu", ".room .morsel", "{waiter} .dish"].map(part => "{tab.count(css(part))}")
  parts + counts + [tab.attribute(css(waiter), "transform") else ""]
}

test "what a plan shows is what the room looks like when Go has run its course" {
  set_time_limit(4m)
  (earlier, plan) = [
    ("", "e zzzz 8"),
    ("", "e zzzzz 8"),
    ("4", "zzzzzz m z 4 z"),
    ("e", "w z 6 zz"),
  ][each(0..4)]
  tab = open_game(frame_rate: every_tick)
  press_keys(tab, earlier)
  wait(1s)
  press_keys(tab, "d" + plan)
  shown = picture(tab, ".ghost-waiter")
  time = time_ahead(tab)
  tab.press("d")
  wait(time)
  expect picture(tab, ".waiter") == shown
}

test "a night goes on just the same after a plan is made, undone and canceled" {
  set_time_limit(2m)
  pictures = ["p p", "d m zz 5"].map(keys => {
    tab = open_game(frame_rate: every_tick)
    press_keys(tab, "d z 4 zzzz e d")
    wait(2s)
    press_keys(tab, keys)
    if keys.starts_with("d") {
      tab.press("backspace")
      wait(1s)
      tab.press("escape")
    }

    wait(4s)
    seen = picture(tab, ".waiter") + tab.texts(css("header, aside"))
    tab.close()
    seen
  })

  expect pictures[0] == pictures[1]
}
