// Fitting the game to a window, of any size from 320×320 up.
import test_tabs { BoundingBox, BrowserTab, css, open_tab, wait }
import ./items { Item }
import ./page_helpers { open_game, press_keys, tap_at }
import ./room

with test_tabs

fn window_of(width: Int, height: Int) -> BoundingBox {
  BoundingBox { x: 0.0, y: 0.0, width: F64(width), height: F64(height) }
}

fn holds(outer: BoundingBox, inner: BoundingBox, slack: F64 = 0.0) -> Bool {
  outer.x - slack <= inner.x
    and inner.x + inner.width <= outer.x + outer.width + slack
    and outer.y - slack <= inner.y
    and inner.y + inner.height <= outer.y + outer.height + slack
}

// Boxes are measured in fractions of a pixel, and scrolled by whole ones.
const scrolling_slack = 0.5

// Whether the window, and each of the panels that scroll, has all of this box in view.
fn is_in_view(tab: BrowserTab, box: BoundingBox, window: BoundingBox, panels: Str) -> Bool {
  ([window] + tab.bounding_boxes(css(panels))).all(
    outer => holds(outer, box, slack: scrolling_slack)
  )
}

// An SVG cuts off what's drawn outside it, so only its own box counts.
fn fits_across(tab: BrowserTab, width: Int) -> Bool {
  boxes = tab.bounding_boxes(css("main, main :not(svg *)"))
  boxes.all(box => box.x >= 0.0 and box.x + box.width <= F64(width))
    and not tab.overflows_horizontally(
      css("html, header, h1, .objectives, aside, dialog, .planner")
    )
}

// Each of the parts shows whole and clear of the others, and each button is big enough to touch.
fn expect_in_sight(tab: BrowserTab, width: Int, height: Int, parts: [Text]) {
  boxes = parts.map(part => tab.bounding_box(css(part)))
  for i, box in boxes {
    expect box.width > 0.0 and box.height > 0.0 and holds(window_of(width, height), box)
    expect not boxes[..i].any(other => other.overlaps(box))
  }

  for box in tab.bounding_boxes(css(".planner button")) {
    expect holds(window_of(width, height), box) and min(box.width, box.height) >= 44.0
  }

  expect fits_across(tab, width)
}

test "the room, the plan's buttons and line, the goals and the requests fit without scrolling" {
  set_time_limit(3m)
  (width, height) = each((390, 800), (360, 640), (800, 390), (1024, 700))
  always_there: List<Text> = [".room", ".planner", ".advice", ".aims", ".tally", "nav"]
  tab = open_game(window: (width, height))
  expect_in_sight(tab, width, height, always_there)
  room_box = tab.bounding_box(css(".room"))

  // Choosing the night may have scrolled the page, and this plan has the longest things to say.
  tab.click("Wednesday, 0 stars")
  press_keys(tab, "d 4 5 e z*61")
  wait(1s)
  expect_in_sight(tab, width, height, always_there + [".summary", ".figures"])

  // A room that moved when a plan opened would move under the player's finger.
  expect tab.bounding_box(css(".room")) == room_box
  tab.press("d")
  wait(4s)
  expect_in_sight(tab, width, height, always_there + [".figures"])
  expect tab.bounding_box(css(".room")) == room_box
}

test "the offer's button fits both phones, in a plan and out of one, and so does why it's refused" {
  set_time_limit(3m)
  (width, height) = each((390, 800), (360, 640))
  tab = open_game(window: (width, height))
  for (keys, also) in [
    ("a", ".aims"), ("e a", ".tray"), ("d a", ".summary"), ("4 z*60 a", ".summary"),
  ] {
    press_keys(tab, keys)
    wait(200ms)
    expect_in_sight(tab, width, height, [".room", ".offer", ".advice", also])
    expect not tab.overflows_horizontally(css(".planner, .planner button"))
  }
}

test "on a phone, the tray shows below the room without scrolling" {
  tab = open_game(window: (390, 780))
  tab.press("m")
  wait(3s)
  expect_in_sight(tab, 390, 780, [".room", ".tray"])
}

test "on a small phone, the result's buttons are in sight" {
  set_time_limit(2m)
  tab = open_game(window: (360, 640))
  tab.press("e")
  wait(91s)
  (dialog, buttons) = (tab.bounding_box(css("dialog")), tab.bounding_boxes(css("footer button")))
  expect buttons.size == 2 and buttons.all(box => box.y + box.height <= dialog.y + dialog.height)
  expect not buttons.any(box => box.overlaps(tab.bounding_box(css("dialog summary"))))
}

test "beginning a night brings the whole room back into sight" {
  tab = open_game(window: (390, 780), has_sound: true)
  tab.click("Friday, 0 stars")
  expect tab.bounding_box(css(".room")).y < 0.0
  tab.press("e")
  wait(1s)
  expect tab.bounding_box(css(".room")).y > 0.0
}

test "the list of diners fits a phone" {
  tab = open_tab("/")
  tab.resize(360, 780)
  tab.click("Saturday, 0 stars")
  tab.press("p")
  tab.click("Who’s in tonight")
  expect tab.bounding_box(css("table")).width <= tab.bounding_box(css(".rules")).width
  expect not tab.overflows_horizontally(css("td"))
}

test "on a small phone on its side, a touch fetches a cake, and the plan's buttons all show" {
  tab = open_game(window: (568, 320), has_sound: true, has_touch_screen: true)
  expect_in_sight(tab, 568, 320, [".room"])
  tap_at(tab, room.dish(Item.cake))
  wait(3s)
  expect tab.is_visible("Set down the cake")
  tab.tap("Plan")
  expect tab.bounding_boxes(css(".planner button")).size == 5
  expect_in_sight(tab, 568, 320, [".room"])
}

test "in a narrow window, nothing is off either side from before the night to its result" {
  set_time_limit(3m)
  (width, height) = each((512, 320), (600, 500), (320, 568))
  tab = open_game(window: (width, height))
  for (keys, time, shown) in [
    ("", 200ms, ".week"),
    ("1", 3s, ".pad"),
    ("d e", 200ms, ".blueprint"),
    ("d", 88s, ".receipt"),
  ] {
    press_keys(tab, keys)
    wait(time)
    expect tab.is_visible(css(shown)) and fits_across(tab, width)
  }
}

// The sides grow by a share each time, so small windows are tried most closely. A layout is
// tightest just before another takes over, so the limits that app.css lists are tried too.
fn window_sizes() -> List<(Int, Int)> {
  var widths: List<Int> = [353, 544, 545, 641, 897], heights: List<Int> = [481, 545]
  for step in 0..13 { widths.push((320.0 * 1.16.pow(F64(step))).to_int_clamped()) }
  for step in 0..5 { heights.push((320.0 * 1.35.pow(F64(step))).to_int_clamped()) }
  widths.flat_map(width => heights.map(height => (width, height)))
}

fn resize(tab: BrowserTab, width: Int, height: Int) {
  tab.resize(width, height)
  wait(20ms)
}

type Screen = briefing | night | plan | help | result

// Wednesday has the longest name, and this plan has the longest things to say.
fn open_at(screen: Screen) -> BrowserTab {
  tab = open_game()
  tab.click("Wednesday, 0 stars")
  press_keys(tab, match screen {
    :briefing => ""
    :night | :result => "4"
    :plan => "d 4 5 e z*61"
    :help => "4 p"
  })

  wait(if screen == :result { 106s } else { 10s })
  tab
}

test "in a window of any size, nothing is off either side, and scrolling reaches the rest" {
  set_time_limit(5m)
  screen = each(Screen.all)
  tab = open_at(screen)
  var misfits = List<(Int, Int)>()
  for (width, height) in window_sizes() {
    resize(tab, width, height)
    if not fits_across(tab, width) or not can_reach_both_ends(tab, screen, height) {
      misfits.push((width, height))
    }
  }

  expect misfits == []
}

fn can_reach_both_ends(tab: BrowserTab, screen: Screen, height: Int) -> Bool {
  // A dialog scrolls by itself.
  if screen is :help | :result {
    box = tab.bounding_box(css("dialog"))
    return box.y >= 0.0 and box.y + box.height <= F64(height)
  }

  parts = css("main > header, .room, .planner, .words p, aside")
  tab.scroll_by(css(".words"), 0.0, 5000.0)
  reaches_bottom =
    tab.bounding_boxes(parts).all(box => box.y + box.height <= F64(height) + scrolling_slack)
  tab.scroll_by(css("main > header"), 0.0, -5000.0)
  reaches_top = tab.bounding_boxes(parts).all(box => box.y >= 0.0)

  // A finger on the room draws, so it mustn't fill the window and leave nothing to scroll by.
  reaches_bottom and reaches_top and tab.bounding_box(css(".room")).height <= F64(height - 44)
}

fn shows_load_and_first_request(tab: BrowserTab, window: BoundingBox) -> Bool {
  tab.bounding_boxes(css(".hands, .tray")).all(box => is_in_view(tab, box, window, "aside"))
    and is_in_view(tab, tab.bounding_boxes(css(".pad li"))[0], window, "aside, .pad")
}

// Hovering scrolls the row into view, but may stop a pixel short, which the wheel makes up.
fn can_read(tab: BrowserTab, row: Str, window: BoundingBox) -> Bool {
  tab.hover(css(row))
  if is_in_view(tab, tab.bounding_box(css(row)), window, "aside, .pad") { return true }
  tab.scroll_by(css(row), 0.0, 2.0)
  is_in_view(tab, tab.bounding_box(css(row)), window, "aside, .pad")
}

test "the Vicar's request shows with the hands and the tray, or can be scrolled to" {
  set_time_limit(2m)
  tab = open_game()
  press_keys(tab, "d 1 a d")
  wait(3s)
  expect tab.texts(css(".pad li")) == ["Cake The Vicar, table 1 30s"]
  for (width, height) in [(900, 700), (800, 600), (853, 533), (700, 520)] {
    resize(tab, width, height)
    expect shows_load_and_first_request(tab, window_of(width, height))
  }

  for (width, height) in [(568, 320), (600, 500)] {
    resize(tab, width, height)
    expect can_read(tab, ".pad li", window_of(width, height))
  }
}

fn open_with_twelve_requests() -> BrowserTab {
  tab = open_game()
  tab.click("Saturday, 0 stars")
  press_keys(tab, "d 1a 4a 7a 8a 5a 2a d")
  wait(13s)
  expect tab.count(css(".pad li")) == 12
  tab
}

test "any landscape window from 700×520 up shows the hands, the tray and the first request" {
  set_time_limit(3m)
  tab = open_with_twelve_requests()
  var misfits = List<(Int, Int)>()
  for width in [700, 760, 840, 897, 1000, 1150, 1400, 2560] {
    for height in [520, 545, 600, 699, 800, 999, 1399].filter(height => height < width) {
      resize(tab, width, height)
      if not shows_load_and_first_request(tab, window_of(width, height)) {
        misfits.push((width, height))
      }
    }
  }

  expect misfits == []
}

test "in a window of any size, the list of requests can be read from end to end" {
  set_time_limit(5m)
  tab = open_with_twelve_requests()
  var misfits = List<(Int, Int)>()
  for (width, height) in window_sizes() {
    resize(tab, width, height)
    window = window_of(width, height)
    if not [".pad li:last-child", ".pad li:first-child"].all(row => can_read(tab, row, window)) {
      misfits.push((width, height))
    }
  }

  expect misfits == []
}
