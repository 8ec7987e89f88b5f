import test_tabs { css, wait }
import ./page_helpers { click_at, is_waiter_at, open_game, point_to, position_of }

with test_tabs

test "a click on the supper sends the waiter there" {
  tab = open_game()
  click_at(tab, room.supper_table)
  expect tab.count(css(".path")) == 1
  wait(6s)
  expect is_waiter_at(tab, room.supper_seat) and tab.count(css(".path")) == 0
}

test "a drawn path is walked as it was drawn, once it's let go" {
  tab = open_game()
  point_to(tab, room.kitchen_door)
  tab.pointer_down()
  point_to(tab, point(150.0, 60.0))
  point_to(tab, point(150.0, 560.0))
  wait(2s)
  expect is_waiter_at(tab, room.kitchen_door)
  tab.pointer_up()
  wait(3s)
  expect position_of(tab, ".waiter").y < 150.0
  wait(3s)
  expect is_waiter_at(tab, point(150.0, 560.0))
}

test "the room holds still during a drawing, and a click on the waiter stops them" {
  tab = open_game()
  click_at(tab, point(112.0, 60.0))
  wait(1s)
  midway = position_of(tab, ".waiter")
  view = tab.attribute(css(".view[data-guest=colonel]"), "points")
  point_to(tab, midway)
  tab.pointer_down()
  wait(2s)
  expect tab.attribute(css(".view[data-guest=colonel]"), "points") == view
  tab.pointer_up()
  wait(1s)
  expect tab.attribute(css(".view[data-guest=colonel]"), "points") != view
  expect position_of(tab, ".waiter").distance_to(midway) < 5.0
}

test "a canceled touch leaves the old path alone" {
  tab = open_game()
  click_at(tab, room.station(:mustard))
  tab.finger_down(css(".room"), 300.0, 200.0)
  tab.cancel_touch()
  wait(4s)
  expect is_waiter_at(tab, room.station(:mustard))
}

test "a second finger neither bends a path nor ends it" {
  tab = open_game()
  tab.finger_down(css(".room"), 130.0, 200.0)
  path = tab.attribute(css(".path"), "points")
  tab.finger_down(css(".room"), 400.0, 200.0, finger: 2)
  tab.finger_move(css(".room"), 420.0, 220.0, finger: 2)
  tab.finger_up(finger: 2)
  wait(1s)
  expect tab.attribute(css(".path"), "points") == path and is_waiter_at(tab, room.kitchen_door)
}

test "the marks on a drawing foretell how many requests it brings" {
  tab = open_game()
  point_to(tab, point(465.0, 240.0))
  tab.pointer_down()
  point_to(tab, room.supper_table)
  foretold = tab.count(css(".asks"))
  expect foretold > 0 and tab.count(css(".exposed")) > 0
  tab.pointer_up()
  expect tab.count(css(".omen")) == 0 and tab.count(css(".exposed")) == 0
  wait(8s)
  expect tab.count(css(".request")) == foretold
}

test "a long drawing through a full house is forecast, and then walked" {
  set_time_limit(2m)
  tab = open_game()
  tab.click("Saturday, 0 stars")
  point_to(tab, room.kitchen_door)
  tab.pointer_down()
  for x in 150..800 by 25 { point_to(tab, point(F64(x), 410.0)) }
  for x in 200..850 by 25 { point_to(tab, point(F64(1000 - x), 230.0)) }
  point_to(tab, room.supper_table)
  foretold = tab.count(css(".asks"))
  tab.pointer_up()
  wait(15s)
  expect is_waiter_at(tab, room.supper_seat) and foretold > 0
  expect tab.count(css(".request")) == foretold
}

test "a drawing that runs out of ink says so" {
  tab = open_game()
  point_to(tab, room.kitchen_door)
  tab.pointer_down()
  for i in 0..6 {
    expect tab.has_text(css(".advice"), "Time stands still")
    point_to(tab, point(112.0, if i % 2 == 0 { 56.0 } else { 586.0 }))
  }

  expect tab.has_text(css(".advice"), "as long as a path can be")
}
