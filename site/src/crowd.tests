import test_tabs { becomes_true, css, open_tab, wait }
import ./geometry { point }
import ./helpers { head_for }
import ./page_helpers { click_at, corners_of, open_game, position_of }
import ./room

with test_tabs

test "each of Tuesday's nine diners either looks about or holds up a menu" {
  tab = open_tab("/")
  expect tab.count(css(".diner")) == 9
  expect tab.count(css(".view")) + tab.count(css(".menu")) == 9
  expect tab.count(css(".diner[data-guest=poet] .menu")) == 0
  expect tab.count(css(".view[data-guest=poet]")) == 1
}

test "the Colonel's view begins at his chair, and reaches as far as he sees" {
  tab = open_tab("/")
  view = ".view:not(.harmless)[data-guest=colonel]"
  expect position_of(tab, view) == point(335.0, 320.0)
  expect position_of(tab, ".diner[data-guest=colonel]") == point(335.0, 320.0)
  corners = corners_of(tab, view)
  expect corners[0] == point(0.0, 0.0) and corners.all(corner => corner.length() < 320.2)
  expect corners.any(corner => corner.length() > 319.8)
}

// Nobody has a menu up when a night begins, so this plays a shift alongside the page for a while.
test "menus are drawn for just those who read, and cut their neighbors' views short" {
  set_time_limit(2m)
  tab = open_game(has_sound: true)
  tab.click("Wednesday, 0 stars")
  tab.press("e")
  wait(4s)

  // The waiter is still walking, so where they've got to tells the page's time to the tick.
  waiter = position_of(tab, ".waiter")
  var alongside = Shift(:wednesday), shaded_by_menus = 0
  head_for(edit alongside, room.supper_seat)
  while alongside.waiter.position().distance_to(waiter) > 0.1 {
    expect alongside.waiter.is_walking()
    alongside.pass_tick()
  }

  for diner in alongside.diners {
    guest = "[data-guest={diner.seat.guest.name}]"
    expect tab.count(css(".diner{guest} .menu")) == Int(diner.seat.is_reading(alongside.now))
    gaze = diner.gaze(alongside.now) else continue
    (lit, drawn) = (outline(gaze, alongside.covers()), corners_of(tab, ".view{guest}"))
    expect drawn.size == lit.size
    for i, corner in drawn { expect (gaze.eye + corner).distance_to(lit[i]) < 0.1 }
    if lit != outline(gaze, room.fixed_covers) { shaded_by_menus += 1 }
  }

  expect shaded_by_menus > 0
}

test "diners who are left alone turn anxious, and then fret" {
  set_time_limit(2m)
  tab = open_game(has_sound: true)
  click_at(tab, room.supper_table)
  wait(6s)
  expect tab.texts(css(".supper small")) == ["piping hot"]
  expect tab.count(css("[data-guest=colonel] .worry")) == 0
  expect becomes_true(20s, () => tab.texts(css("[data-guest=colonel] .worry")) == ["?"])
  wait(9s)
  expect tab.texts(css("[data-guest=colonel] .worry")) == ["?"]
  wait(1200ms)
  expect tab.texts(css("[data-guest=colonel] .worry")) == ["?!"]
}
