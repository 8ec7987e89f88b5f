import test_tabs { css, role, wait }
import ./geometry { point }
import ./page_helpers {
  click_at, corners_of, is_waiter_at, open_game, point_to, position_of, press_keys, summary,
}
import ./room

with test_tabs

test "half a second's wait gets the waiter to the plate with nothing asked for" {
  tab = open_game()
  press_keys(tab, "d e")
  expect summary(tab) == "4.96 seconds ahead: 1 new request, 0 bites, tips unchanged."
  tab.press("backspace")
  press_keys(tab, "z e")
  expect summary(tab) == "5.46 seconds ahead: 0 new requests, 0 bites, tips unchanged."
  expect tab.attribute(css(".summary"), "role") == "status"
  wait(2s)
  expect tab.texts(role(:timer)) == ["1:30"]
  tab.press("d")
  wait(6s)
  expect is_waiter_at(tab, room.supper_seat) and tab.count(css(".request")) == 0
  expect summary(tab) == "" and tab.is_visible("Plan")
}

test "a plan that's only a wait starts the night, and an empty one doesn't" {
  tab = open_game()
  press_keys(tab, "d d")
  wait(2s)
  expect tab.texts(role(:timer)) == ["1:30"]
  press_keys(tab, "d z d")
  wait(2600ms)
  expect tab.texts(role(:timer)) == ["1:28"] and is_waiter_at(tab, room.kitchen_door)
}

test "a plan outlasts a pause and a look at another window, and Escape leaves no trace of it" {
  tab = open_game()
  press_keys(tab, "d 4 zzzzzz")
  planned = summary(tab)
  expect planned.contains("1 new request")
  press_keys(tab, "p p")
  tab.hide()
  tab.show()
  expect summary(tab) == planned
  tab.press("escape")
  wait(5s)
  expect tab.texts(role(:timer)) == ["1:30"] and tab.count(css(".request")) == 0
  expect tab.is_visible("Tuesday, 0 stars") and tab.count(css(".path")) == 0
}

test "leaving the window during the night keeps the plan, and the clock stays stopped" {
  tab = open_game()
  tab.press("e")
  wait(1600ms)
  press_keys(tab, "d z m")
  planned = summary(tab)
  tab.hide()
  tab.show()
  tab.click("Carry on")
  wait(3s)
  expect summary(tab) == planned and tab.texts(role(:timer)) == ["1:29"]
}

test "choosing another night drops the plan" {
  tab = open_game()
  press_keys(tab, "d e")
  tab.click("Friday, 0 stars")
  expect summary(tab) == "" and tab.count(css(".path")) == 0
}

test "Cancel leaves the waiter walking, though an arrow that drew is still down" {
  tab = open_game()
  tab.press("e")
  wait(1s)
  press_keys(tab, "d m")
  tab.key_down("up")
  tab.click("Cancel")
  wait(5s)
  expect is_waiter_at(tab, room.supper_seat)
}

test "Cancel leaves the waiter steered by an arrow that's been down all along" {
  tab = open_game()
  tab.key_down("up")
  wait(600ms)
  tab.press("d")
  tab.press("escape")
  wait(3s)
  expect position_of(tab, ".waiter").y < 45.0
}

test "Undo takes back a held arrow, a drag and a press, and skips a touch that was canceled" {
  tab = open_game(has_sound: true)
  tab.click("Plan")
  click_at(tab, point(112.0, 500.0))
  pressed = corners_of(tab, ".path")
  tab.finger_down(css(".room"), 112.0, 400.0)
  for y in [380.0, 360.0] { tab.finger_move(css(".room"), 120.0, y) }
  tab.finger_up()
  dragged = corners_of(tab, ".path")
  tab.key_down("up")
  for _ in 0..3 { tab.key_repeat("up") }
  tab.key_up("up")
  tab.finger_down(css(".room"), 450.0, 240.0)
  tab.cancel_touch()
  expect pressed.size == 2 and dragged.size >= 5
  expect corners_of(tab, ".path")[8..] == dragged
  for earlier in [dragged, pressed] {
    tab.click("Undo")
    expect corners_of(tab, ".path") == earlier
  }

  for _ in 0..2 { tab.press("backspace") }
  expect summary(tab).starts_with("0 seconds ahead") and tab.is_visible("Go")
}

test "a drag that's still down after Go sends the waiter nowhere else" {
  tab = open_game(has_sound: true)
  tab.press("d")
  point_to(tab, room.dish(:soup))
  tab.pointer_down()
  tab.press("d")
  point_to(tab, room.dish(:mustard))
  tab.pointer_up()
  wait(3s)
  expect is_waiter_at(tab, room.station(:soup))
}

test "Escape cancels a plan just after it has closed the help" {
  tab = open_game(has_sound: true)
  click_at(tab, room.kitchen_door)
  press_keys(tab, "d 4")
  tab.click("How to play")
  tab.press("escape")
  wait(1s)
  expect tab.is_visible("Go")
  tab.press("escape")
  expect tab.is_visible("Plan")
}
