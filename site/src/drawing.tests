// A path that's drawn outside a plan, and is walked when it's let go.
import test_tabs { css, role, wait }
import ./geometry { point }
import ./page_helpers { click_at, is_waiter_at, open_game, point_to, position_of }
import ./room

with test_tabs

test "a drawn path is walked as it was drawn, once it's let go" {
  tab = open_game(has_sound: true)
  point_to(tab, room.kitchen_door)
  tab.pointer_down()
  point_to(tab, point(150.0, 60.0))
  point_to(tab, point(150.0, 560.0))
  wait(2s)
  expect is_waiter_at(tab, room.kitchen_door)
  tab.pointer_up()
  wait(3s)
  expect position_of(tab, ".waiter").y < 150.0
  wait(3s)
  expect is_waiter_at(tab, point(150.0, 560.0))
}

test "the room holds still during a drawing, and a click on the waiter stops them" {
  tab = open_game(has_sound: true)
  click_at(tab, point(112.0, 60.0))
  wait(1s)
  midway = position_of(tab, ".waiter")
  view = tab.attribute(css(".view[data-guest=colonel]"), "points")
  point_to(tab, midway)
  tab.pointer_down()
  wait(2s)
  expect tab.attribute(css(".view[data-guest=colonel]"), "points") == view
  tab.pointer_up()
  wait(1s)
  expect tab.attribute(css(".view[data-guest=colonel]"), "points") != view
  expect position_of(tab, ".waiter").distance_to(midway) < 5.0
}

test "a canceled touch leaves the old path alone" {
  tab = open_game(has_sound: true)
  click_at(tab, room.station(:mustard))
  tab.finger_down(css(".room"), 300.0, 200.0)
  tab.cancel_touch()
  wait(4s)
  expect is_waiter_at(tab, room.station(:mustard))
}

test "a second finger neither bends a path nor ends it" {
  tab = open_game(has_sound: true)
  tab.finger_down(css(".room"), 130.0, 200.0)
  path = tab.attribute(css(".path"), "points")
  tab.finger_down(css(".room"), 400.0, 200.0, finger: 2)
  tab.finger_move(css(".room"), 420.0, 220.0, finger: 2)
  tab.finger_up(finger: 2)
  wait(1s)
  expect tab.attribute(css(".path"), "points") == path and is_waiter_at(tab, room.kitchen_door)
}

test "a drawing that runs out of ink says so" {
  tab = open_game(has_sound: true)
  point_to(tab, room.kitchen_door)
  tab.pointer_down()
  for i in 0..6 {
    expect tab.has_text(css(".advice"), "Time stands still")
    point_to(tab, point(112.0, if i % 2 == 0 { 56.0 } else { 586.0 }))
  }

  expect tab.has_text(css(".advice"), "as long as a path can be")
}

test "Escape drops a drawing, and letting go then starts nothing" {
  tab = open_game(has_sound: true)
  point_to(tab, room.supper_table)
  tab.pointer_down()
  expect tab.count(css(".path")) == 1
  tab.press("escape")
  tab.pointer_up()
  wait(2s)
  expect tab.count(css(".path")) == 0 and tab.count(css("dialog")) == 0
  expect tab.texts(role(:timer)) == ["1:30"]
}

test "a key that's pressed during a drawing sends the waiter nowhere" {
  tab = open_game(has_sound: true)
  point_to(tab, room.station(:cake))
  tab.pointer_down()
  tab.press("e")
  wait(2s)
  expect is_waiter_at(tab, room.kitchen_door)
  tab.pointer_up()
  wait(3s)
  expect is_waiter_at(tab, room.station(:cake))
}

test "neither D nor an arrow interrupts a drawing outside a plan" {
  tab = open_game(has_sound: true)
  point_to(tab, room.dish(:soup))
  tab.pointer_down()
  for key in ["d", "up", "z", "backspace"] { tab.press(key) }
  wait(1s)
  expect is_waiter_at(tab, room.kitchen_door) and tab.is_visible("Plan")
  tab.pointer_up()
  wait(2s)
  expect is_waiter_at(tab, room.station(:soup))
}
