import test_tabs { css, open_tab }
import ./geometry { point }
import ./page_helpers { position_of }

with test_tabs

test "the room has eight numbered tables, and five dishes on the pass" {
  tab = open_tab("/")
  expect tab.texts(css(".table-number")) == ["1", "2", "3", "4", "5", "6", "7", "8"]
  expect tab.texts(css(".caption")) == ["Mustard", "Bread", "Cake", "Wine", "Soup"]
}

test "each of Tuesday's nine diners either looks about or holds up a menu" {
  tab = open_tab("/")
  expect tab.count(css(".diner")) == 9
  expect tab.count(css(".view")) + tab.count(css(".menu")) == 9
  expect tab.count(css(".diner[data-guest=poet] .menu")) == 0
  expect tab.count(css(".view[data-guest=poet]")) == 1
}

test "turning the sound off is remembered" {
  tab = open_tab("/")
  tab.click("Turn sound off")
  tab.reload()
  tab.click("Turn sound on")
  expect tab.is_visible("Turn sound off")
}

test "clicking and typing at random never breaks the page" {
  set_time_limit(3m)
  tab = open_tab("/")
  tab.set_frame_rate(5)
  tab.run_random_steps(40)
  expect tab.count(css(".room")) == 1
}

test "the Colonel's view begins at his chair, and reaches as far as he sees" {
  tab = open_tab("/")
  view = ".view:not(.harmless)[data-guest=colonel]"
  expect position_of(tab, view) == point(335.0, 320.0)
  expect position_of(tab, ".diner[data-guest=colonel]") == point(335.0, 320.0)
  corners = (tab.attribute(css(view), "points") else "").split(' ').list().map(pair => {
    (x, y) = pair.cut(',')
    point(x.to_float() else panic("no x"), y?.to_float() else panic("no y"))
  })

  expect corners[0] == point(0.0, 0.0) and corners.all(corner => corner.length() < 320.2)
  expect corners.any(corner => corner.length() > 319.8)
}
