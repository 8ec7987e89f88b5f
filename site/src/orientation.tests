import test_tabs { css, open_tab, wait }
import ./page_helpers { is_waiter_at, open_game, tap_at }

with test_tabs

test "on a phone the mustard is at the top right, and a touch there fetches it" {
  tab = open_game(has_sound: true)
  tab.resize(390, 780)
  wait(200ms)
  expect tab.attribute(css(".room"), "viewBox") == "0 0 640 1000"
  tap_at(tab, point(530.0, 46.0))
  wait(3s)
  expect is_waiter_at(tab, room.station(:mustard))
}

test "a pillar stands upright and a menu is no thin strip, whichever way the room is turned" {
  tab = open_tab("/")
  tab.resize(each(1280, 390), 800)
  for key in ["d", "z", "e"] { tab.press(key) }
  wait(200ms)
  (pillars, menus) = (tab.bounding_boxes(css(".pillar")), tab.bounding_boxes(css(".menu")))
  expect pillars.size == 7 and pillars.all(box => box.height > 1.8 * box.width)
  expect menus.size == 3 and menus.all(box => min(box.width, box.height) > 0.6 * pillars[0].width)
}
