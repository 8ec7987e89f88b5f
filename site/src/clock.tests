// When the clock runs, and pausing it.
import test_tabs { css, role, wait }
import ./page_helpers { click_at, is_waiter_at, open_game, position_of }
import ./room

with test_tabs

test "the clock waits for the first path" {
  tab = open_game(has_sound: true)
  click_at(tab, room.kitchen_door)
  wait(3s)
  expect tab.texts(role(:timer)) == ["1:30"] and tab.texts(css(".tips")) == ["£13.50"]
  click_at(tab, room.supper_table)
  wait(10500ms)
  expect tab.texts(role(:timer)) == ["1:20"]
}

test "a stalled frame costs no more than a quarter of a second" {
  tab = open_game(frame_rate: 1, has_sound: true)
  click_at(tab, room.supper_table)
  wait(10s)
  expect tab.texts(role(:timer)) == ["1:28"]
}

test "a pause stops the clock, and lets go of a held key" {
  tab = open_game(has_sound: true)
  tab.key_down("up")
  wait(1500ms)
  tab.press("p")
  tab.key_up("up")
  paused_at = position_of(tab, ".waiter")
  wait(10s)
  expect tab.is_visible("Carry on") and tab.texts(role(:timer)) == ["1:29"]
  tab.press("p")
  wait(1200ms)
  expect tab.texts(role(:timer)) == ["1:28"]
    and position_of(tab, ".waiter").distance_to(paused_at) < 9.0
}

test "leaving the tab pauses the night, which can then be started over" {
  tab = open_game(has_sound: true)
  tab.press("e")
  wait(8s)
  tab.hide()
  tab.show()
  tab.click("Start over")
  wait(2s)
  expect tab.texts(role(:timer)) == ["1:30"] and is_waiter_at(tab, room.kitchen_door)
  expect tab.count(css("dialog")) == 0 and tab.count(css(".room .morsel")) == 12
}

test "keys do nothing behind the rules" {
  tab = open_game(has_sound: true)
  tab.click("How to play")
  tab.press("e")
  tab.click("Got it")
  wait(2s)
  expect tab.texts(role(:timer)) == ["1:30"]
}

test "Escape that's held a little too long leaves the night paused" {
  tab = open_game(has_sound: true)
  tab.press("e")
  tab.key_down("escape")
  tab.key_repeat("escape")
  tab.key_up("escape")
  wait(2s)
  expect tab.is_visible("Carry on") and tab.texts(role(:timer)) == ["1:30"]
}

test "the browser's own Ctrl+P doesn't end a pause" {
  tab = open_game(has_sound: true)
  tab.press("e")
  tab.press("p")
  tab.press("ctrl+p")
  wait(2s)
  expect tab.is_visible("Carry on") and tab.texts(role(:timer)) == ["1:30"]
}

test "a key pauses or carries on just once, however long it's held" {
  set_time_limit(3m)
  (key, starts_paused, repeats) = (each("p", "escape", "enter"), each(false, true), each(0..3))
  tab = open_game()
  tab.press("e")

  // Enter needs the focus on the button. That shows its tooltip, which an Escape would only close.
  if key == "enter" { tab.focus("Pause") }
  if starts_paused { tab.press("p") }
  tab.key_down(key)
  for _ in 0..repeats { tab.key_repeat(key) }
  tab.key_up(key)
  expect tab.is_visible("Carry on") != starts_paused
}

test "P with a modifier neither pauses nor carries on" {
  (key, starts_paused) = (each("ctrl+p", "alt+p", "meta+p"), each(false, true))
  tab = open_game()
  tab.press("e")
  if starts_paused { tab.press("p") }
  tab.press(key)
  expect tab.is_visible("Carry on") == starts_paused
}
