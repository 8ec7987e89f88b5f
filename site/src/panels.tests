import test_tabs { BrowserTab, becomes_true, css, wait }
import ./geometry { point }
import ./page_helpers { click_at, open_game }
import ./room

with test_tabs

fn fetch(tab: BrowserTab, item: Item) {
  click_at(tab, room.station(item))
  wait(3s)
}

test "with both hands full the plate stays full, until something is set down" {
  set_time_limit(2m)
  tab = open_game(has_sound: true)
  for item in [Item.soup, Item.wine, Item.cake] { fetch(tab, item) }
  expect tab.count(css(".hands .dish")) == 2 and tab.count(css(".tray .vacant")) == 2
  expect tab.attribute(css(".tray .dish"), "data-item") == "cake"
  click_at(tab, room.supper_table)
  wait(9s)
  expect tab.is_visible("0 of 12 bites") and tab.count(css(".supper .morsel")) == 12
  tab.click("Set down the soup")
  expect tab.attribute(css(".hands .dish"), "data-item") == "wine"
  wait(5s)
  expect tab.is_visible("2 of 12 bites") and tab.count(css(".supper .morsel")) == 10
  expect tab.count(css(".room .morsel")) == 10
}

test "the Colonel's request shows by his chair and on the pad, until it's served" {
  set_time_limit(2m)
  tab = open_game(has_sound: true)
  row = css(".pad li", showing: "Colonel Pym, table 4")
  bubble = css("[data-guest=colonel] .request [data-item=mustard]")
  click_at(tab, point(465.0, 320.0))
  expect becomes_true(15s, () => tab.count(bubble) == 1)
  expect tab.texts(row) == ["Mustard Colonel Pym, table 4 30s"]
  expect tab.is_visible("Waiter! Mustard!")
  fetch(tab, :mustard)
  expect not tab.is_visible("Waiter! Mustard!")
  expect tab.texts(row) == ["Mustard Colonel Pym, table 4 27s"]
  expect tab.count(css(".view.harmless[data-guest=colonel]")) == 1
  click_at(tab, room.table_center(4))
  wait(2s)

  // He's served with about 25.6 of his 30 seconds to spare, which is worth 10p and then 17p of 20p.
  expect tab.is_visible("+27p")
  expect tab.count(row) == 0 and tab.count(bubble) == 0

  // A request that's been served still counts toward the ribbon's limit.
  expect tab.texts(css(".tally dd")) == ["{tab.count(css(".pad li")) + 1} of 3"]

  // He never sees the waiter again, and the ledger credits him with that one dish.
  click_at(tab, room.supper_table)
  wait(85s)
  tab.click("Diner by diner")
  expect tab.texts(css("tbody tr", showing: "Colonel"))[0].starts_with("Colonel Pym 4 1 1 0 ")
}
