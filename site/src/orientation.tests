import test_tabs { BrowserTab, css, wait }
import ./page_helpers { is_waiter_at, open_game, position_of }

with test_tabs

fn open_on_phone() -> BrowserTab {
  tab = open_game()
  tab.resize(390, 780)
  wait(200ms)
  tab
}

test "on a phone the mustard is at the top right, and a touch there fetches it" {
  tab = open_on_phone()
  expect tab.attribute(css(".room"), "viewBox") == "0 0 640 1000"
  tab.finger_down(css(".room"), 530.0, 46.0)
  tab.finger_up()
  wait(3s)
  expect is_waiter_at(tab, room.station(:mustard))
  expect not tab.overflows_horizontally(css("html"))
  tray = tab.bounding_box(css(".tray"))
  expect tray.y + tray.height <= 780.0
}

test "the arrows follow the turned room" {
  tab = open_on_phone()
  before = tab.bounding_box(css(".waiter"))
  tab.key_down("right")
  wait(1s)
  tab.key_up("right")
  after = tab.bounding_box(css(".waiter"))
  expect after.x - before.x > 60.0 and (after.y - before.y).abs() < 10.0
}

test "beginning a night brings the whole room back into sight" {
  tab = open_on_phone()
  tab.click("Friday, 0 stars")
  expect tab.bounding_box(css(".room")).y < 0.0
  tab.press("e")
  wait(1s)
  expect tab.bounding_box(css(".room")).y > 0.0
}

test "an arrow that's let go after the room has turned stops the waiter" {
  tab = open_game()
  tab.key_down("up")
  wait(500ms)
  tab.resize(700, 900)
  wait(200ms)
  tab.key_up("up")
  wait(400ms)
  stopped_at = position_of(tab, ".waiter")
  wait(1s)
  expect is_waiter_at(tab, stopped_at)
}
