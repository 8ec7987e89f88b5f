import test_tabs { wait }
import ./geometry { point }
import ./helpers { pass, walk_to }
import ./page_helpers { open_game, press_keys }

test "the advice follows a request from the asking to the table" {
  var shift = Shift(:tuesday)
  expect advice(shift).starts_with("Nobody needs you.")
  walk_to(edit shift, point(465.0, 320.0))
  while shift.waiting().is_empty() { shift.pass_tick() }
  expect advice(shift).starts_with("Professor Lin (table 2) wants bread.")
  walk_to(edit shift, room.station(:bread))
  expect advice(shift).starts_with("Take the bread to table 2.")
}

test "at the supper it's about full hands, then keeping still, and then who's fretting" {
  var shift = Shift(:tuesday)
  for place in [room.station(:soup), room.station(:wine), room.supper_seat] {
    walk_to(edit shift, place)
  }

  expect advice(shift).starts_with("You need a free hand")
  shift.set_down(:wine)
  expect advice(shift).starts_with("Keep still.")
  pass(edit shift, 30_000)
  expect advice(shift).contains("is fretting")
}

test "after closing there are no errands, wherever the waiter was left" {
  var shift = Shift(:tuesday)
  walk_to(edit shift, each(point(465.0, 320.0), room.supper_seat, room.kitchen_door))
  pass(edit shift, shift.time_left() - 20)
  expect not advice(shift).contains("closing")
  shift.pass_tick()
  expect advice(shift) == "That’s closing time. There’s nothing more to do tonight."
}

test "a waiter who stays at the door is told to eat, and then who's anxious" with test_tabs {
  tab = open_game()
  press_keys(tab, "d z d")
  wait(10s)
  expect page_helpers.advice(tab) == "Nobody needs you. Slip behind the screen and eat."
  wait(1s)
  expect page_helpers.advice(tab)
    == "Captain Roe (table 8) is getting anxious. A glimpse of you will do."
}
