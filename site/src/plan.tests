// Making, undoing, walking and canceling a plan. Its waits and offers have files of their own.
import test_tabs { BrowserTab, css, role, wait }
import ./geometry { point }
import ./helpers { Across, Down, pick_key, place_for }
import ./nights { Night }
import ./page_helpers {
  advice, click_at, corners_of, every_tick, is_waiter_at, open_game, picture, point_to, position_of,
  press_keys, summary, time_ahead,
}
import ./room

type Gesture = drag([(Across, Down); 3]) | key(u8) | arrow(u8) | wait | held_wait | offer | undo

fn make(edit plan: Plan, gesture: Gesture) {
  match gesture {
    :drag(places) => {
      plan.end_stroke()
      for (x, y) in places { plan.drag_to(point(F64(x), F64(y))) }
    }
    :key(choice) => plan.add_place(place_for(pick_key(choice)))
    :arrow(turn) => {
      plan.end_stroke()
      for _ in 0..3 { plan.add_stretch(F64(turn) * 45.0) }
    }
    :wait => plan.add_wait()
    :held_wait => {
      plan.add_wait()
      for _ in 0..24 { plan.prolong_wait() }
    }
    :offer => plan.add_offer()
    :undo => plan.undo()
  }
}

test "Undo takes back the last gesture that added something, as far as an empty plan" (
  gestures: [Gesture; 10],
) {
  set_time_limit(2m)
  empty = Route(room.kitchen_door)
  var plan = Plan(room.kitchen_door), earlier = List<Route>()
  for gesture in gestures + List.filled(10, Gesture.undo) {
    before = copy plan.route
    make(edit plan, gesture)
    if gesture == :undo {
      expect plan.route == (earlier.pop() else empty)
    } else if plan.route != before {
      earlier.push(before)
    }
  }

  expect plan.route == empty
}

test "a drag can take hold of the plan's end without moving it, and then draw finely" {
  var plan = Plan(room.kitchen_door)
  plan.add_place(point(112.0, 386.0))
  plan.add_wait()
  plan.end_stroke()
  plan.drag_to(point(122.0, 380.0))
  expect plan.route.ahead.size == 2
  for y in [356.0, 346.0] { plan.drag_to(point(112.0, y)) }
  expect plan.route.ahead[2..] == [:walk(point(112.0, 356.0)), :walk(point(112.0, 346.0))]
}

test "half a second's wait gets the waiter to the plate with nothing asked for" with test_tabs {
  tab = open_game()
  press_keys(tab, "d e")
  expect summary(tab) == "4.96 seconds ahead: 1 new request, 0 bites, tips unchanged."
  tab.press("backspace")
  press_keys(tab, "z e")
  expect summary(tab) == "5.46 seconds ahead: 0 new requests, 0 bites, tips unchanged."
  expect tab.attribute(css(".summary"), "role") == "status"
  wait(2s)
  expect tab.texts(role(:timer)) == ["1:30"]
  tab.press("d")
  wait(6s)
  expect is_waiter_at(tab, room.supper_seat) and tab.count(css(".request")) == 0
  expect summary(tab) == "" and tab.is_visible("Plan")
}

test "a plan that's only a wait starts the night, and an empty one doesn't" with test_tabs {
  tab = open_game()
  press_keys(tab, "d d")
  wait(2s)
  expect tab.texts(role(:timer)) == ["1:30"]
  press_keys(tab, "d z d")
  wait(2600ms)
  expect tab.texts(role(:timer)) == ["1:28"] and is_waiter_at(tab, room.kitchen_door)
}

test "a plan outlasts a pause and a look at another window, and Escape leaves no trace of it"
    with test_tabs {
  tab = open_game()
  press_keys(tab, "d 4 zzzzzz")
  planned = summary(tab)
  expect planned.contains("1 new request")
  press_keys(tab, "p p")
  tab.hide()
  tab.show()
  expect summary(tab) == planned
  tab.press("escape")
  wait(5s)
  expect tab.texts(role(:timer)) == ["1:30"] and tab.count(css(".request")) == 0
  expect tab.is_visible("Tuesday, 0 stars") and tab.count(css(".path")) == 0
}

test "leaving the window during the night keeps the plan, and the clock stays stopped"
    with test_tabs {
  tab = open_game()
  tab.press("e")
  wait(1600ms)
  press_keys(tab, "d z m")
  planned = summary(tab)
  tab.hide()
  tab.show()
  tab.click("Carry on")
  wait(3s)
  expect summary(tab) == planned and tab.texts(role(:timer)) == ["1:29"]
}

test "choosing another night drops the plan" with test_tabs {
  tab = open_game()
  press_keys(tab, "d e")
  tab.click("Friday, 0 stars")
  expect summary(tab) == "" and tab.count(css(".path")) == 0
}

test "Cancel leaves the waiter walking, though an arrow that drew is still down" with test_tabs {
  tab = open_game()
  tab.press("e")
  wait(1s)
  press_keys(tab, "d m")
  tab.key_down("up")
  tab.click("Cancel")
  wait(5s)
  expect is_waiter_at(tab, room.supper_seat)
}

test "Cancel leaves the waiter steered by an arrow that's been down all along" with test_tabs {
  tab = open_game()
  tab.key_down("up")
  wait(600ms)
  tab.press("d")
  tab.press("escape")
  wait(3s)
  expect position_of(tab, ".waiter").y < 45.0
}

test "Undo takes back a held arrow, a drag and a press, and skips a touch that was canceled"
    with test_tabs {
  tab = open_game(has_sound: true)
  tab.click("Plan")
  click_at(tab, point(112.0, 500.0))
  pressed = corners_of(tab, ".path")
  tab.finger_down(css(".room"), 112.0, 400.0)
  for y in [380.0, 360.0] { tab.finger_move(css(".room"), 120.0, y) }
  tab.finger_up()
  dragged = corners_of(tab, ".path")
  tab.key_down("up")
  for _ in 0..3 { tab.key_repeat("up") }
  tab.key_up("up")
  tab.finger_down(css(".room"), 450.0, 240.0)
  tab.cancel_touch()
  expect pressed.size == 2 and dragged.size >= 5
  expect corners_of(tab, ".path")[8..] == dragged
  for earlier in [dragged, pressed] {
    tab.click("Undo")
    expect corners_of(tab, ".path") == earlier
  }

  for _ in 0..2 { tab.press("backspace") }
  expect summary(tab).starts_with("0 seconds ahead") and tab.is_visible("Go")
}

test "a drag that's still down after Go sends the waiter nowhere else" with test_tabs {
  tab = open_game(has_sound: true)
  tab.press("d")
  point_to(tab, room.dish(:soup))
  tab.pointer_down()
  tab.press("d")
  point_to(tab, room.dish(:mustard))
  tab.pointer_up()
  wait(3s)
  expect is_waiter_at(tab, room.station(:soup))
}

test "Escape cancels a plan just after it has closed the help" with test_tabs {
  tab = open_game(has_sound: true)
  click_at(tab, room.kitchen_door)
  press_keys(tab, "d 4")
  tab.click("How to play")
  tab.press("escape")
  wait(1s)
  expect tab.is_visible("Go")
  tab.press("escape")
  expect tab.is_visible("Plan")
}

test "a night goes on just the same after a plan is made, undone and canceled" with test_tabs {
  set_time_limit(2m)
  pictures = ["p p", "d m zz 5"].map(keys => {
    tab = open_game(frame_rate: every_tick)
    press_keys(tab, "d z 4 zzzz e d")
    wait(2s)
    press_keys(tab, keys)
    if keys.starts_with("d") {
      tab.press("backspace")
      wait(1s)
      tab.press("escape")
    }

    wait(4s)
    seen = picture(tab, ".waiter") + tab.texts(css("header, aside"))
    tab.close()
    seen
  })

  expect pictures[0] == pictures[1]
}

test "a path can be drawn by the keys, and its marks read before it's walked" with test_tabs {
  tab = open_game(has_sound: true)
  for key in ["d", "4", "5", "e"] { tab.press(key) }
  wait(2s)
  foretold = tab.count(css(".asks"))
  expect foretold > 0 and tab.count(css(".exposed")) > 0
  expect is_waiter_at(tab, room.kitchen_door) and tab.texts(role(:timer)) == ["1:30"]
  tab.press("d")
  wait(9s)
  expect is_waiter_at(tab, room.supper_seat) and tab.count(css(".request")) == foretold
}

fn drawing_of(tab: BrowserTab) -> (Text?, List<Text>, Int) {
  (tab.attribute(css(".path"), "points"), tab.texts(css(".mark")), tab.count(css(".exposed")))
}

test "the keys draw the same path as the pointer, with the same marks" with test_tabs {
  set_time_limit(3m)
  (night, first) = (each(Night.tuesday, Night.saturday), each(0..3))
  stops = [
    ("b", room.dish(:bread)),
    ("7", room.table_center(7)),
    ("e", room.supper_table),
    ("w", room.dish(:wine)),
    ("2", room.table_center(2)),
  ][first..first + 3]
  tab = open_game(has_sound: true)
  tab.click("{night.title}, 0 stars")
  point_to(tab, room.kitchen_door)
  tab.pointer_down()
  for (_, place) in stops { point_to(tab, place) }
  by_pointer = drawing_of(tab)
  tab.press("escape")
  tab.pointer_up()
  tab.press("d")
  for (key, _) in stops { tab.press(key) }
  expect drawing_of(tab) == by_pointer
}

test "the arrows draw a stretch for each press or repeat, and two draw a diagonal" with test_tabs {
  tab = open_game(has_sound: true)
  tab.press("d")
  tab.key_down("up")
  for _ in 0..4 { tab.key_repeat("up") }
  tab.key_down("right")
  tab.key_up("up")
  wait(1s)
  expect is_waiter_at(tab, room.kitchen_door)
  tab.press("d")
  tab.key_repeat("right")
  wait(2s)
  expect is_waiter_at(tab, room.kitchen_door + point(11.3, -5.0 * 16.0 - 11.3))
}

test "a passing mouse leaves the keys' plan alone, and a press adds to it" with test_tabs {
  tab = open_game(has_sound: true)
  click_at(tab, room.kitchen_door)
  for key in ["d", "c"] { tab.press(key) }
  path = tab.attribute(css(".path"), "points")
  point_to(tab, point(450.0, 240.0))
  expect tab.attribute(css(".path"), "points") == path
  expect tab.has_text(css(".advice"), "press Go to walk")
  click_at(tab, room.dish(:soup))
  wait(1s)
  expect is_waiter_at(tab, room.kitchen_door)
  expect corners_of(tab, ".path") == [room.station(:soup), room.station(:cake), room.kitchen_door]
}

test "the keys run out of ink too, and the advice says how to set off" with test_tabs {
  tab = open_game(has_sound: true)
  for key in ["d", "e", "m", "e", "m"] { tab.press(key) }
  path = tab.attribute(css(".path"), "points")
  for key in ["e", "right"] { tab.press(key) }
  expect tab.attribute(css(".path"), "points") == path
  expect advice(tab) == "That’s as long as a path can be. Press Go to walk it."
}

test "a full path takes no more for a press on the word Supper, which leaves nothing to undo"
    with test_tabs {
  tab = open_game()
  press_keys(tab, "d e m e m")
  full: Text = "19.56 seconds ahead: 4 new requests, 0 bites, tips unchanged."
  expect summary(tab) == full
  click_at(tab, room.supper_label)
  expect summary(tab) == full
  expect advice(tab) == "That’s as long as a path can be. Press Go to walk it."
  tab.click("Undo")
  expect summary(tab).starts_with("14.7 seconds ahead: 2 new requests,")
}

test "Undo takes back a drag that's still down, and the rest of it adds nothing" with test_tabs {
  tab = open_game()
  press_keys(tab, "d c")
  expect time_ahead(tab) == 1440ms
  point_to(tab, point(46.0, 490.0))
  tab.pointer_down()
  expect time_ahead(tab) == 2400ms
  tab.press("backspace")
  point_to(tab, room.dish(:mustard))
  tab.pointer_up()
  expect time_ahead(tab) == 1440ms
}

test "setting something down happens at once, changes what a plan shows, and outlasts Cancel"
    with test_tabs {
  tab = open_game(frame_rate: every_tick)
  tab.press("c")
  wait(2s)
  press_keys(tab, "d 1 a z")
  expect summary(tab) == "1.78 seconds ahead: 1 new request, 0 bites, tips up £0.29."
  expect tab.count(css(".tray .dish")) == 1
  tab.press("x")
  expect tab.count(css(".tray .dish")) == 0
  expect summary(tab) == "1.78 seconds ahead: 1 new request, 0 bites, tips unchanged."
  tab.press("escape")
  expect tab.count(css(".tray .dish")) == 0 and tab.is_visible("Plan")
}
