// Ways to play the game through the page.
import test_tabs { BrowserTab, css, open_blank_tab }
import ./geometry { Point, point }
import ./helpers { spelled_out }
import ./nights { Night }

// At this frame rate each frame is one tick, so a test can tell just when something happens.
pub const every_tick = 50

// Sound needs Chromium, so a test that opens many games is much quicker without it. In a still game
// nothing is animated, so what's drawn can be measured. `records` is what an earlier visit saved.
pub fn open_game(
  window: (Int, Int)? = none,
  frame_rate: Int = 5,
  has_sound: Bool = false,
  has_touch_screen: Bool = false,
  is_still: Bool = false,
  records: Str? = none,
) -> BrowserTab {
  tab = open_blank_tab()
  if window is some((width, height)) { tab.resize(width, height) }
  if not has_sound { tab.store(:local, "muted", "true") }
  if has_touch_screen { tab.add_touch_screen() }
  if is_still { tab.set_reduced_motion(true) }
  if records is not none { tab.store(:local, "records", records) }
  tab.visit("/")
  tab.set_frame_rate(frame_rate)
  tab
}

pub fn point_to(tab: BrowserTab, at: Point) { tab.point_at(css(".room"), at.x, at.y) }

pub fn click_at(tab: BrowserTab, at: Point) {
  point_to(tab, at)
  tab.pointer_down()
  tab.pointer_up()
}

pub fn tap_at(tab: BrowserTab, at: Point) {
  tab.finger_down(css(".room"), at.x, at.y)
  tab.finger_up()
}

// This reads a transform that begins "translate(X Y)".
pub fn position_of(tab: BrowserTab, selector: Str) -> Point {
  transform = tab.attribute(css(selector), "transform") else panic("it has no transform")
  (x, rest) = transform.replace("translate(", "").cut(')').0.cut(' ')
  point(x.to_float() else panic("no x"), rest?.to_float() else panic("no y"))
}

pub fn corners_of(tab: BrowserTab, selector: Str) -> List<Point> {
  (tab.attribute(css(selector), "points") else "").split(' ').list().map(pair => {
    (x, y) = pair.cut(',')
    point(x.to_float() else panic("no x"), y?.to_float() else panic("no y"))
  })
}

pub fn is_waiter_at(tab: BrowserTab, at: Point) -> Bool {
  position_of(tab, ".waiter").distance_to(at) < 2.0
}

pub fn press_keys(tab: BrowserTab, keys: Str) {
  for key in spelled_out(keys).chars { tab.press("{key}") }
}

pub fn advice(tab: BrowserTab) -> Text { tab.texts(css(".advice")).join("") }
pub fn remarks(tab: BrowserTab) -> List<Text> { tab.texts(css(".remark")) }
pub fn summary(tab: BrowserTab) -> Text { tab.texts(css(".summary")).join("") }

pub fn time_ahead(tab: BrowserTab) -> Duration {
  seconds = summary(tab).cut(' ').0.to_float() else panic("it doesn't begin with the seconds")
  Duration.from_ms((seconds * 1000.0).round().to_int_clamped())
}

// Every head, gaze, mood and request, what's carried and eaten, and where the waiter is.
pub fn picture(tab: BrowserTab, waiter: Str) -> List<Text> {
  var parts = tab.texts(css(".room .worry"))
  for seat in Night.tuesday.seats() {
    guest = "[data-guest={seat.guest.name}]"
    for (part, name) in [
      (".view{guest}", "points"),
      (".diner{guest} g > g", "transform"),
      ("{guest} .request .dish", "data-item"),
    ] {
      if tab.count(css(part)) == 1 {
        parts.push("{part} {tab.attribute(css(part), name) else ""}")
      }
    }
  }

  counts = [".menu", ".room .morsel", "{waiter} .dish"].map(part => "{tab.count(css(part))}")
  parts + counts + [tab.attribute(css(waiter), "transform") else ""]
}
