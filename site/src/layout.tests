// Small windows, and those of any other size from 320×320 up.
import test_tabs { BoundingBox, BrowserTab, css, open_blank_tab, wait }
import ./items { Item }
import ./page_helpers { open_muted_game, press_keys }
import ./room

with test_tabs

fn holds(outer: BoundingBox, inner: BoundingBox) -> Bool {
  // Boxes are measured in fractions of a pixel, and scrolled by whole ones.
  slack = 0.5
  outer.x - slack <= inner.x
    and inner.x + inner.width <= outer.x + outer.width + slack
    and outer.y - slack <= inner.y
    and inner.y + inner.height <= outer.y + outer.height + slack
}

fn window_of(width: Int, height: Int) -> BoundingBox {
  BoundingBox { x: 0.0, y: 0.0, width: F64(width), height: F64(height) }
}

// An SVG cuts off what's drawn outside it, so only its own box counts.
fn fits_across(tab: BrowserTab, width: Int) -> Bool {
  boxes = tab.bounding_boxes(css("main, main :not(svg *)"))
  boxes.all(box => box.x >= 0.0 and box.x + box.width <= F64(width))
    and not tab.overflows_horizontally(css("html, main, header, aside, dialog, .planner"))
}

test "on a small phone on its side, a touch fetches a cake, and the plan's buttons all show" {
  tab = open_blank_tab()
  tab.add_touch_screen()
  tab.resize(568, 320)
  tab.visit("/")
  tab.set_frame_rate(5)
  window = window_of(568, 320)
  expect holds(window, tab.bounding_box(css(".room")))
  tab.finger_down(css(".room"), room.dish(Item.cake).x, room.dish(Item.cake).y)
  tab.finger_up()
  wait(3s)
  expect tab.is_visible("Set down the cake")
  tab.tap("Plan")
  buttons = tab.bounding_boxes(css(".planner button"))
  expect buttons.size == 5 and buttons.all(box => holds(window, box))
  expect buttons.all(box => min(box.width, box.height) >= 44.0)
  expect holds(window, tab.bounding_box(css(".room")))
}

test "in a narrow window, nothing is off either side from before the night to its result" {
  set_time_limit(3m)
  (width, height) = each((512, 320), (600, 500), (320, 568))
  tab = open_muted_game()
  tab.resize(width, height)
  for (keys, time, shown) in [
    ("", 200ms, ".week"),
    ("1", 3s, ".pad"),
    ("d e", 200ms, ".blueprint"),
    ("d", 88s, ".receipt"),
  ] {
    press_keys(tab, keys)
    wait(time)
    expect tab.is_visible(css(shown)) and fits_across(tab, width)
  }
}
