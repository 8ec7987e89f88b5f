import test_tabs { css, role, wait }
import ./page_helpers { every_tick, is_waiter_at, open_game, position_of }

with test_tabs

test "letters fetch and eat, and digits visit tables" {
  tab = open_game(has_sound: true)
  tab.press("w")
  wait(2s)
  expect is_waiter_at(tab, room.station(:wine)) and tab.is_visible("Set down the wine")
  tab.press("x")
  expect not tab.is_visible("Set down the wine")
  tab.press("3")
  wait(5s)
  expect room.is_at_table(position_of(tab, ".waiter"), 3)
  tab.press("e")
  wait(5s)
  expect is_waiter_at(tab, room.supper_seat) and tab.is_visible("1 of 12 bites")
}

test "setting things down leaves the requests and the clock alone" {
  set_time_limit(2m)
  tab = open_game(has_sound: true)
  for (key, time) in [("4", 12s), ("m", 3s), ("s", 3s)] {
    tab.press(key)
    wait(time)
  }

  pad: List<Text> = ["Colonel Pym, table 4", "The Vicar, table 1", "Miss Quill, table 6"]
  expect tab.texts(css(".pad small")) == pad and tab.count(css(".slot .dish")) == 4
  tab.press("x")
  expect tab.count(css(".slot .dish")) == 3 and not tab.is_visible("Set down the soup")
  tab.click("Set down the mustard")
  expect tab.count(css(".slot .dish")) == 2 and tab.texts(role(:timer)) == ["1:12"]
  expect tab.texts(css(".pad small")) == pad and tab.count(css(".pad .late")) == 0

  // The Colonel had 15 seconds left, and the Vicar 19. The last ten are marked as late.
  wait(6s)
  expect tab.texts(css(".pad .late small")) == ["Colonel Pym, table 4"]
}

test "a dish's letter fetches it even if it's pressed again on the way" {
  tab = open_game(frame_rate: every_tick, has_sound: true)
  tab.press("w")
  wait(880ms)
  tab.press("w")
  wait(1s)
  expect tab.is_visible("Set down the wine")
}

test "a dish's letter fetches another after the first is set down beside it" {
  tab = open_game(has_sound: true)
  tab.press("w")
  wait(2s)
  tab.press("x")
  tab.press("w")
  wait(1s)
  expect tab.is_visible("Set down the wine")
}
