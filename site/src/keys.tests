import test_tabs { css, role, wait }
import ./page_helpers { every_tick, is_waiter_at, open_game, position_of }

with test_tabs

test "letters fetch and eat, and digits visit tables" {
  tab = open_game(has_sound: true)
  tab.press("w")
  wait(2s)
  expect is_waiter_at(tab, room.station(:wine)) and tab.is_visible("Set down the wine")
  tab.press("x")
  expect not tab.is_visible("Set down the wine")
  tab.press("3")
  wait(5s)
  expect room.is_at_table(position_of(tab, ".waiter"), 3)
  tab.press("e")
  wait(5s)
  expect is_waiter_at(tab, room.supper_seat) and tab.is_visible("1 of 12 bites")
}

test "an arrow walks while it's held, and takes no spares on the way" {
  tab = open_game(has_sound: true)
  tab.key_down("up")
  wait(4s)
  tab.key_up("up")
  expect position_of(tab, ".waiter").y < 45.0 and tab.count(css(".slot .dish")) == 0
  tab.key_down("right")
  wait(1s)
  tab.key_up("right")
  wait(400ms)
  stopped_at = position_of(tab, ".waiter")
  wait(1s)
  expect stopped_at.x > 280.0 and is_waiter_at(tab, stopped_at)
}

test "a pause stops the clock, and lets go of a held key" {
  tab = open_game(has_sound: true)
  tab.key_down("up")
  wait(1500ms)
  tab.press("p")
  tab.key_up("up")
  paused_at = position_of(tab, ".waiter")
  wait(10s)
  expect tab.is_visible("Carry on") and tab.texts(role(:timer)) == ["1:29"]
  tab.press("p")
  wait(1200ms)
  expect tab.texts(role(:timer)) == ["1:28"]
    and position_of(tab, ".waiter").distance_to(paused_at) < 9.0
}

test "leaving the tab pauses the night, which can then be started over" {
  tab = open_game(has_sound: true)
  tab.press("e")
  wait(8s)
  tab.hide()
  tab.show()
  tab.click("Start over")
  wait(2s)
  expect tab.texts(role(:timer)) == ["1:30"] and is_waiter_at(tab, room.kitchen_door)
  expect tab.count(css("dialog")) == 0 and tab.count(css(".room .morsel")) == 12
}

test "keys do nothing behind the rules" {
  tab = open_game(has_sound: true)
  tab.click("How to play")
  tab.press("e")
  tab.click("Got it")
  wait(2s)
  expect tab.texts(role(:timer)) == ["1:30"]
}

test "setting things down leaves the requests and the clock alone" {
  set_time_limit(2m)
  tab = open_game(has_sound: true)
  for (key, time) in [("4", 12s), ("m", 3s), ("s", 3s)] {
    tab.press(key)
    wait(time)
  }

  pad: List<Text> = ["Colonel Pym, table 4", "The Vicar, table 1", "Miss Quill, table 6"]
  expect tab.texts(css(".pad small")) == pad and tab.count(css(".slot .dish")) == 4
  tab.press("x")
  expect tab.count(css(".slot .dish")) == 3 and not tab.is_visible("Set down the soup")
  tab.click("Set down the mustard")
  expect tab.count(css(".slot .dish")) == 2 and tab.texts(role(:timer)) == ["1:12"]
  expect tab.texts(css(".pad small")) == pad and tab.count(css(".pad .late")) == 0

  // The Colonel had 15 seconds left, and the Vicar 19. The last ten are marked as late.
  wait(6s)
  expect tab.texts(css(".pad .late small")) == ["Colonel Pym, table 4"]
}

test "walking into the sideboard by the arrows takes a spare of the dish that's there" {
  tab = open_game(frame_rate: every_tick, has_sound: true)
  for (key, time) in [("right", 200ms), ("up", 900ms), ("left", 1s)] {
    tab.key_down(key)
    wait(time)
    tab.key_up(key)
  }

  expect room.is_at_station(position_of(tab, ".waiter"), :wine)
  expect tab.is_visible("Set down the wine")
}

test "a dish's letter fetches it even if it's pressed again on the way" {
  tab = open_game(frame_rate: every_tick, has_sound: true)
  tab.press("w")
  wait(880ms)
  tab.press("w")
  wait(1s)
  expect tab.is_visible("Set down the wine")
}

test "a dish's letter fetches another after the first is set down beside it" {
  tab = open_game(has_sound: true)
  tab.press("w")
  wait(2s)
  tab.press("x")
  tab.press("w")
  wait(1s)
  expect tab.is_visible("Set down the wine")
}

test "a letter that's pressed just before an arrow is let go is still obeyed" {
  tab = open_game(has_sound: true)
  tab.key_down("up")
  wait(600ms)
  tab.press("e")
  wait(200ms)
  tab.key_up("up")
  wait(7s)
  expect is_waiter_at(tab, room.supper_seat)
}

test "a tap on an arrow that falls between two frames still stops a walk" {
  tab = open_game(has_sound: true)
  tab.press("m")
  wait(600ms)
  tapped_at = position_of(tab, ".waiter")
  tab.press("right")
  wait(2s)
  expect position_of(tab, ".waiter").distance_to(tapped_at + point(8.0, 0.0)) < 5.0
}

type Arrow = up | down | left | right
type Fumble = flip(Arrow) | turn_window | linger
type Ending = let_go | letter | tap

test "whatever the arrows did before, the waiter does what was asked last" (
  fumbles: [Fumble; 4],
  ending: Ending,
) {
  set_time_limit(3m)
  tab = open_game()
  var down = List<Arrow>(), is_tall = false
  for fumble in fumbles {
    match fumble {
      :flip(arrow) if down.has(arrow) => {
        tab.key_up(arrow.name)
        down.retain(other => other != arrow)
      }
      :flip(arrow) => {
        tab.key_down(arrow.name)
        down.push(arrow)
      }
      :turn_window => {
        is_tall = not is_tall
        tab.resize(if is_tall { 600 } else { 1200 }, 800)
      }
      :linger => wait(200ms)
    }
  }

  if ending == :letter {
    tab.press("s")
    wait(200ms)
  }

  for arrow in down { tab.key_up(arrow.name) }
  wait(400ms)
  let_go_at = position_of(tab, ".waiter")

  // This one leads away from the sideboard, where there's always room to walk.
  if ending == :tap {
    tab.press(if is_tall { "down" } else { "right" })
  }

  wait(1s)
  expect is_waiter_at(tab, match ending {
    :let_go => let_go_at
    :letter => room.station(:soup)
    :tap => let_go_at + point(8.0, 0.0)
  })
}

test "Escape that's held a little too long leaves the night paused" {
  tab = open_game(has_sound: true)
  tab.press("e")
  tab.key_down("escape")
  tab.key_repeat("escape")
  tab.key_up("escape")
  wait(2s)
  expect tab.is_visible("Carry on") and tab.texts(role(:timer)) == ["1:30"]
}

test "the browser's own Ctrl+P doesn't end a pause" {
  tab = open_game(has_sound: true)
  tab.press("e")
  tab.press("p")
  tab.press("ctrl+p")
  wait(2s)
  expect tab.is_visible("Carry on") and tab.texts(role(:timer)) == ["1:30"]
}

test "a key pauses or carries on just once, however long it's held" {
  set_time_limit(3m)
  (key, is_paused, repeats) = (each("p", "escape", "enter"), each(false, true), each(0..3))
  tab = open_game()
  tab.press("e")

  // Enter needs the focus on the button. That shows its tooltip, which an Escape would only close.
  if key == "enter" { tab.focus("Pause") }
  if is_paused { tab.press("p") }
  tab.key_down(key)
  for _ in 0..repeats { tab.key_repeat(key) }
  tab.key_up(key)
  expect tab.is_visible("Carry on") != is_paused
}

test "P with a modifier neither pauses nor carries on" {
  (key, is_paused) = (each("ctrl+p", "alt+p", "meta+p"), each(false, true))
  tab = open_game()
  tab.press("e")
  if is_paused { tab.press("p") }
  tab.press(key)
  expect tab.is_visible("Carry on") == is_paused
}
