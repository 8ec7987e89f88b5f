import test_tabs { css, open_tab, wait }
import ./geometry { point }
import ./helpers { head_for }
import ./outline { outline }
import ./page_helpers { corners_of, open_game, position_of }
import ./room
import ./shift { Shift }

with test_tabs

test "the room has eight numbered tables, and five dishes on the sideboard" {
  tab = open_tab("/")
  expect tab.texts(css(".table-number")) == ["1", "2", "3", "4", "5", "6", "7", "8"]
  expect tab.texts(css(".caption")) == ["Mustard", "Bread", "Cake", "Wine", "Soup"]
}

test "each of Tuesday's nine diners either looks about or holds up a menu" {
  tab = open_tab("/")
  expect tab.count(css(".diner")) == 9
  expect tab.count(css(".view")) + tab.count(css(".menu")) == 9
  expect tab.count(css(".diner[data-guest=poet] .menu")) == 0
  expect tab.count(css(".view[data-guest=poet]")) == 1
}

test "turning the sound off is remembered" {
  tab = open_tab("/")
  tab.click("Turn sound off")
  tab.reload()
  tab.click("Turn sound on")
  expect tab.is_visible("Turn sound off")
}

test "clicking and typing at random never breaks the page" {
  set_time_limit(3m)
  tab = open_game(has_sound: true)
  tab.run_random_steps(40)
  expect tab.count(css(".room")) == 1
}

test "the Colonel's view begins at his chair, and reaches as far as he sees" {
  tab = open_tab("/")
  view = ".view:not(.harmless)[data-guest=colonel]"
  expect position_of(tab, view) == point(335.0, 320.0)
  expect position_of(tab, ".diner[data-guest=colonel]") == point(335.0, 320.0)
  corners = corners_of(tab, view)
  expect corners[0] == point(0.0, 0.0) and corners.all(corner => corner.length() < 320.2)
  expect corners.any(corner => corner.length() > 319.8)
}

// Nobody has a menu up when a night begins, so this plays a shift alongside the page for a while.
test "menus are drawn for just those who read, and cut their neighbors' views short" {
  set_time_limit(2m)
  tab = open_game(has_sound: true)
  tab.click("Wednesday, 0 stars")
  tab.press("e")
  wait(4s)

  // The waiter is still walking, so where they've got to tells the page's time to the tick.
  waiter = position_of(tab, ".waiter")
  var alongside = Shift(:wednesday), shaded_by_menus = 0
  head_for(edit alongside, room.supper_seat)
  while alongside.waiter.position().distance_to(waiter) > 0.1 {
    expect alongside.waiter.is_walking()
    alongside.pass_tick()
  }

  for diner in alongside.diners {
    guest = "[data-guest={diner.seat.guest.name}]"
    expect tab.count(css(".diner{guest} .menu")) == Int(diner.seat.is_reading(alongside.now))
    gaze = diner.gaze(alongside.now) else continue
    (lit, drawn) = (outline(gaze, alongside.covers()), corners_of(tab, ".view{guest}"))
    expect drawn.size == lit.size
    for i, corner in drawn { expect (gaze.eye + corner).distance_to(lit[i]) < 0.1 }
    if lit != outline(gaze, room.fixed_covers) { shaded_by_menus += 1 }
  }

  expect shaded_by_menus > 0
}

test "a pillar stands upright and a menu is no thin strip, whichever way the room is turned" {
  tab = open_tab("/")
  tab.resize(each(1280, 390), 800)
  for key in ["d", "z", "e"] { tab.press(key) }
  wait(200ms)
  (pillars, menus) = (tab.bounding_boxes(css(".pillar")), tab.bounding_boxes(css(".menu")))
  expect pillars.size == 7 and pillars.all(box => box.height > 1.8 * box.width)
  expect menus.size == 3 and menus.all(box => min(box.width, box.height) > 0.6 * pillars[0].width)
}
