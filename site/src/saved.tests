import test_tabs { BrowserTab, css, role, wait }
import ./page_helpers { open_game }

with test_tabs

fn expect_earlier_results(tab: BrowserTab) {
  expect tab.texts(css(".week small")) == ["★★☆", "☆☆☆", "☆☆☆", "★★★", "☆☆☆"]
  expect tab.is_visible("Friday, 3 stars and the ribbon")
  tab.click("Tuesday, 2 stars and the ribbon")
  expect tab.texts(css(".best")) == ["Your best: £9.50, and 3 of 12 bites"]
}

test "what an earlier version saved shows as before, even after a worse try and a reload" {
  set_time_limit(2m)
  tab = open_game()
  outcomes = [
    `{"night":"friday","tips":2200,"bites":12}`,
    `{"night":"tuesday","tips":950,"bites":3}`,
    `{"night":"tuesday","tips":0,"bites":12}`,
  ]
  tab.store(:local, "records", "\{\"outcomes\":[{outcomes.join(",")}]}")
  tab.store(:local, "ribbons", `{"nights":["tuesday","friday"]}`)
  tab.reload()
  expect tab.texts(role(:timer)) == ["1:45"]
  expect_earlier_results(tab)
  tab.press("m")
  wait(91s)
  expect tab.is_visible("You ate 0 of 12 bites")
  tab.reload()
  expect_earlier_results(tab)
}

test "when storage is full, the result still shows, and the page says that it wasn't saved" {
  set_time_limit(2m)
  tab = open_game()
  tab.set_storage_full(true)
  tab.press("e")
  wait(91s)
  expect tab.is_visible("You ate 12 of 12 bites")
  expect tab.texts(role(:alert)) == ["Your changes couldn't be saved on this device. Dismiss"]
}
