// Ways to play the game through the page.
import test_tabs { BrowserTab, css, open_blank_tab, open_tab }
import ./geometry { Point, point }
import ./helpers { spelled_out }

pub fn open_game() -> BrowserTab {
  tab = open_tab("/")
  tab.set_frame_rate(5)
  tab
}

// Sound needs Chromium, so a test that opens many games is much quicker without it.
pub fn open_muted_game() -> BrowserTab {
  tab = open_blank_tab()
  tab.store(:local, "muted", "true")
  tab.visit("/")
  tab.set_frame_rate(5)
  tab
}

// Each frame is one tick, so a test can tell just when something happens.
pub fn open_exact_game() -> BrowserTab {
  tab = open_muted_game()
  tab.set_frame_rate(50)
  tab
}

pub fn point_to(tab: BrowserTab, at: Point) { tab.point_at(css(".room"), at.x, at.y) }

pub fn click_at(tab: BrowserTab, at: Point) {
  point_to(tab, at)
  tab.pointer_down()
  tab.pointer_up()
}

// This reads a transform that begins "translate(X Y)".
pub fn position_of(tab: BrowserTab, selector: Str) -> Point {
  transform = tab.attribute(css(selector), "transform") else panic("it has no transform")
  (x, rest) = transform.replace("translate(", "").cut(')').0.cut(' ')
  point(x.to_float() else panic("no x"), rest?.to_float() else panic("no y"))
}

pub fn corners_of(tab: BrowserTab, selector: Str) -> List<Point> {
  (tab.attribute(css(selector), "points") else "").split(' ').list().map(pair => {
    (x, y) = pair.cut(',')
    point(x.to_float() else panic("no x"), y?.to_float() else panic("no y"))
  })
}

pub fn is_waiter_at(tab: BrowserTab, at: Point) -> Bool {
  position_of(tab, ".waiter").distance_to(at) < 2.0
}

pub fn press_keys(tab: BrowserTab, keys: Str) {
  for key in spelled_out(keys).chars { tab.press("{key}") }
}

pub fn summary(tab: BrowserTab) -> Text { tab.texts(css(".summary")).join("") }

pub fn time_ahead(tab: BrowserTab) -> Duration {
  seconds = summary(tab).cut(' ').0.to_float() else panic("it doesn't begin with the seconds")
  Duration.from_ms((seconds * 1000.0).round().to_int_clamped())
}
