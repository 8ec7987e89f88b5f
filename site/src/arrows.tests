// Steering the waiter by the arrow keys.
import test_tabs { css, wait }
import ./geometry { point }
import ./page_helpers { every_tick, is_waiter_at, open_game, position_of }
import ./room

with test_tabs

test "an arrow walks while it's held, and takes no spares on the way" {
  tab = open_game(has_sound: true)
  tab.key_down("up")
  wait(4s)
  tab.key_up("up")
  expect position_of(tab, ".waiter").y < 45.0 and tab.count(css(".slot .dish")) == 0
  tab.key_down("right")
  wait(1s)
  tab.key_up("right")
  wait(400ms)
  stopped_at = position_of(tab, ".waiter")
  wait(1s)
  expect stopped_at.x > 280.0 and is_waiter_at(tab, stopped_at)
}

test "walking into the sideboard by the arrows takes a spare of the dish that's there" {
  tab = open_game(frame_rate: every_tick, has_sound: true)
  for (key, time) in [("right", 200ms), ("up", 900ms), ("left", 1s)] {
    tab.key_down(key)
    wait(time)
    tab.key_up(key)
  }

  expect room.is_at_station(position_of(tab, ".waiter"), :wine)
  expect tab.is_visible("Set down the wine")
}

test "a letter that's pressed just before an arrow is let go is still obeyed" {
  tab = open_game(has_sound: true)
  tab.key_down("up")
  wait(600ms)
  tab.press("e")
  wait(200ms)
  tab.key_up("up")
  wait(7s)
  expect is_waiter_at(tab, room.supper_seat)
}

test "a tap on an arrow that falls between two frames still stops a walk" {
  tab = open_game(has_sound: true)
  tab.press("m")
  wait(600ms)
  tapped_at = position_of(tab, ".waiter")
  tab.press("right")
  wait(2s)
  expect position_of(tab, ".waiter").distance_to(tapped_at + point(8.0, 0.0)) < 5.0
}

test "the arrows follow the turned room" {
  tab = open_game(window: (390, 780), has_sound: true)
  before = tab.bounding_box(css(".waiter"))
  tab.key_down("right")
  wait(1s)
  tab.key_up("right")
  after = tab.bounding_box(css(".waiter"))
  expect after.x - before.x > 60.0 and (after.y - before.y).abs() < 10.0
}

test "an arrow that's let go after the room has turned stops the waiter" {
  tab = open_game(has_sound: true)
  tab.key_down("up")
  wait(500ms)
  tab.resize(700, 900)
  wait(200ms)
  tab.key_up("up")
  wait(400ms)
  stopped_at = position_of(tab, ".waiter")
  wait(1s)
  expect is_waiter_at(tab, stopped_at)
}

type Arrow = up | down | left | right
type Fumble = flip(Arrow) | turn_window | linger
type Ending = let_go | letter | tap

test "whatever the arrows did before, the waiter does what was asked last" (
  fumbles: [Fumble; 4],
  ending: Ending,
) {
  set_time_limit(3m)
  tab = open_game()
  var down = List<Arrow>(), is_tall = false
  for fumble in fumbles {
    match fumble {
      :flip(arrow) if down.has(arrow) => {
        tab.key_up(arrow.name)
        down.retain(other => other != arrow)
      }
      :flip(arrow) => {
        tab.key_down(arrow.name)
        down.push(arrow)
      }
      :turn_window => {
        is_tall = not is_tall
        tab.resize(if is_tall { 600 } else { 1200 }, 800)
      }
      :linger => wait(200ms)
    }
  }

  if ending == :letter {
    tab.press("s")
    wait(200ms)
  }

  for arrow in down { tab.key_up(arrow.name) }
  wait(400ms)
  let_go_at = position_of(tab, ".waiter")

  // This one leads away from the sideboard, where there's always room to walk.
  if ending == :tap {
    tab.press(if is_tall { "down" } else { "right" })
  }

  wait(1s)
  expect is_waiter_at(tab, match ending {
    :let_go => let_go_at
    :letter => room.station(:soup)
    :tap => let_go_at + point(8.0, 0.0)
  })
}
