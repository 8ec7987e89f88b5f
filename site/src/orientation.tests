import test_tabs { BrowserTab, css, open_tab, wait }
import ./page_helpers { is_waiter_at, open_game, press_keys, tap_at }

with test_tabs

test "on a phone the mustard is at the top right, and a touch there fetches it" {
  tab = open_game(has_sound: true)
  tab.resize(390, 780)
  wait(200ms)
  expect tab.attribute(css(".room"), "viewBox") == "0 0 640 1000"
  tap_at(tab, point(530.0, 46.0))
  wait(3s)
  expect is_waiter_at(tab, room.station(:mustard))
  expect not tab.overflows_horizontally(css("html"))
  tray = tab.bounding_box(css(".tray"))
  expect tray.y + tray.height <= 780.0
}

test "beginning a night brings the whole room back into sight" {
  tab = open_game(window: (390, 780), has_sound: true)
  tab.click("Friday, 0 stars")
  expect tab.bounding_box(css(".room")).y < 0.0
  tab.press("e")
  wait(1s)
  expect tab.bounding_box(css(".room")).y > 0.0
}

fn expect_in_sight(tab: BrowserTab, width: Int, height: Int, parts: [Text]) {
  boxes = parts.map(part => tab.bounding_box(css(part)))
  for i, box in boxes {
    expect box.width > 0.0 and box.x >= 0.0 and box.x + box.width <= F64(width)
    expect box.height > 0.0 and box.y >= 0.0 and box.y + box.height <= F64(height)
    expect not boxes[..i].any(other => other.overlaps(box))
  }

  expect not tab.overflows_horizontally(css("html"))
}

test "the room, the plan's buttons and line, the goals and the requests fit without scrolling" {
  set_time_limit(3m)
  (width, height) = each((390, 800), (360, 640), (800, 390), (1024, 700))
  always_there: List<Text> = [".room", ".planner", ".advice", ".aims", ".tally", "nav"]
  tab = open_game(window: (width, height))
  expect_in_sight(tab, width, height, always_there)
  room_box = tab.bounding_box(css(".room"))

  // Choosing the night may have scrolled the page, and this plan has the longest things to say.
  tab.click("Wednesday, 0 stars")
  press_keys(tab, "d 4 5 e z*61")
  wait(1s)
  expect_in_sight(tab, width, height, always_there + [".summary", ".figures"])
  expect tab.bounding_boxes(css(".planner button")).all(box => min(box.width, box.height) >= 44.0)

  // A room that moved when a plan opened would move under the player's finger.
  expect tab.bounding_box(css(".room")) == room_box
  tab.press("d")
  wait(4s)
  expect_in_sight(tab, width, height, always_there + [".figures"])
  expect tab.bounding_box(css(".room")) == room_box
}

test "the offer's button fits both phones, in a plan and out of one, and so does why it's refused" {
  set_time_limit(3m)
  (width, height) = each((390, 800), (360, 640))
  tab = open_game(window: (width, height))
  for (keys, also) in [
    ("a", ".aims"), ("e a", ".tray"), ("d a", ".summary"), ("4 z*60 a", ".summary"),
  ] {
    press_keys(tab, keys)
    wait(200ms)
    expect_in_sight(tab, width, height, [".room", ".offer", ".advice", also])
    expect tab.bounding_boxes(css(".planner button")).all(box => min(box.width, box.height) >= 44.0)
    expect not tab.overflows_horizontally(css(".planner, .planner button"))
  }
}

test "on a small phone, the result's buttons are in sight" {
  set_time_limit(2m)
  tab = open_game(window: (360, 640))
  tab.press("e")
  wait(91s)
  (dialog, buttons) = (tab.bounding_box(css("dialog")), tab.bounding_boxes(css("footer button")))
  expect buttons.size == 2 and buttons.all(box => box.y + box.height <= dialog.y + dialog.height)
  expect not buttons.any(box => box.overlaps(tab.bounding_box(css("dialog summary"))))
}

test "a pillar stands upright and a menu is no thin strip, whichever way the room is turned" {
  tab = open_tab("/")
  tab.resize(each(1280, 390), 800)
  for key in ["d", "z", "e"] { tab.press(key) }
  wait(200ms)
  (pillars, menus) = (tab.bounding_boxes(css(".pillar")), tab.bounding_boxes(css(".menu")))
  expect pillars.size == 7 and pillars.all(box => box.height > 1.8 * box.width)
  expect menus.size == 3 and menus.all(box => min(box.width, box.height) > 0.6 * pillars[0].width)
}
