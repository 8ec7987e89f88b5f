// What's kept between visits. The script test/killed_browser.py tests that it outlasts a kill.
import test_tabs { BrowserTab, css, open_tab, role, wait }
import ./page_helpers { open_game, press_keys, time_ahead }
import ./robot

with test_tabs

fn expect_earlier_results(tab: BrowserTab) {
  expect tab.texts(css(".week small")) == ["★★☆", "☆☆☆", "☆☆☆", "★★★", "☆☆☆"]
  expect tab.is_visible("Friday, 3 stars and the ribbon")
  tab.click("Tuesday, 2 stars and the ribbon")
  expect tab.texts(css(".best")) == ["Your best: £9.50, and 3 of 12 bites"]
}

test "what an earlier version saved shows as before, even after a worse try and a reload" {
  set_time_limit(2m)
  tab = open_game()
  outcomes = [
    `{"night":"friday","tips":2200,"bites":12}`,
    `{"night":"tuesday","tips":950,"bites":3}`,
    `{"night":"tuesday","tips":0,"bites":12}`,
  ]
  tab.store(:local, "records", "\{\"outcomes\":[{outcomes.join(",")}]}")
  tab.store(:local, "ribbons", `{"nights":["tuesday","friday"]}`)
  tab.reload()
  expect tab.texts(role(:timer)) == ["1:45"]
  expect_earlier_results(tab)
  tab.press("m")
  wait(91s)
  expect tab.is_visible("You ate 0 of 12 bites")
  tab.reload()
  expect_earlier_results(tab)
}

test "when storage is full, the result still shows, and the page says that it wasn't saved" {
  set_time_limit(2m)
  tab = open_game()
  tab.set_storage_full(true)
  tab.press("e")
  wait(91s)
  expect tab.is_visible("You ate 12 of 12 bites")
  expect tab.texts(role(:alert)) == ["Your changes couldn't be saved on this device. Dismiss"]
}

test "someone who comes back starts where they left off, with their stars" {
  tab = open_game(records: `{"outcomes":[{"night":"tuesday","tips":950,"bites":12}]}`)
  expect tab.texts(css(".week small")) == ["★★☆", "☆☆☆", "☆☆☆", "☆☆☆", "☆☆☆"]
  expect tab.texts(css("[aria-pressed=true]")) == ["Wed ☆☆☆"] and tab.count(css(".best")) == 0
  tab.click("Tuesday, 2 stars")
  expect tab.texts(css(".best")) == ["Your best: £9.50, and 12 of 12 bites"]
  expect tab.count(css(".met")) == 2
}

test "three stars from before there were ribbons are kept, with the ribbon still to win" {
  tab = open_game(records: `{"outcomes":[{"night":"tuesday","tips":1420,"bites":12}]}`)
  tab.click("Tuesday, 3 stars")
  expect tab.texts(css(".best")) == ["Your best: £14.20, and 12 of 12 bites"]
  expect tab.count(css(".met")) == 3 and tab.count(css(".rosette.filled")) == 0
  expect tab.is_visible(role(:img, "Ribbon to win:"))
}

test "a ribbon shows on its own night, and doesn't change the night that's offered" {
  tab = open_tab("/")
  tab.store(:local, "ribbons", `{"nights":["tuesday"]}`)
  tab.reload()
  expect tab.attribute("Tuesday, 0 stars and the ribbon", "aria-pressed") == "true"
  expect tab.count(css(".week .filled")) == 1 and tab.is_visible(role(:img, "Ribbon won:"))
  tab.click("Friday, 0 stars")
  expect tab.is_visible(role(:img, "Ribbon to win:"))
}

test "damaged records don't stop the game" {
  tab = open_game(records: "\{nonsense")
  expect tab.texts(role(:timer)) == ["1:30"] and tab.is_visible("Tuesday, 0 stars")
}

test "two tabs that work different nights at once both keep their results, and an older one" {
  set_time_limit(4m)
  first = open_game(has_sound: true)
  first.store(:local, "records", `{"outcomes":[{"night":"friday","tips":2200,"bites":12}]}`)
  second = open_game(has_sound: true)
  second.click("Wednesday, 0 stars")
  for tab in [first, second] { tab.press("e") }
  wait(106s)
  expect first.is_visible("Closing time, Tuesday") and second.is_visible("Closing time, Wednesday")
  first.reload()
  expect first.texts(css(".week small")) == ["★☆☆", "★☆☆", "☆☆☆", "★★★", "☆☆☆"]
}

test "a star for the tips and a star for the plate are both kept, though won on different tries" {
  set_time_limit(2m)
  tab = open_game(has_sound: true)
  tab.store(:local, "records", `{"outcomes":[{"night":"tuesday","tips":950,"bites":3}]}`)
  tab.press("e")
  wait(91s)
  expect tab.texts(css("dialog .met")) == ["★ Clear your plate"]
  tab.reload()
  tab.click(css(".week button", showing: "Tue"))
  expect tab.texts(css(".met")) == ["★ Clear your plate", "★ End with £9.00 in tips"]
  expect tab.is_visible("Tuesday, 2 stars")
  expect tab.texts(css(".best")) == ["Your best: £9.50, and 3 of 12 bites"]
}

test "a quiet try wins the ribbon though it isn't the best, and a later one doesn't lose it" {
  set_time_limit(4m)
  tab = open_game()
  tab.store(:local, "records", `{"outcomes":[{"night":"tuesday","tips":1420,"bites":12}]}`)
  for keys in robot.sneaking_plans(:tuesday) {
    press_keys(tab, "d {keys}")
    time = time_ahead(tab)
    tab.press("d")
    wait(time)
  }

  // Meanwhile another tab wins Friday's.
  tab.store(:local, "ribbons", `{"nights":["friday"]}`, is_heard: false)
  wait(40s)
  expect tab.is_visible("Fed, paid and barely noticed") and tab.count(css("dialog .met")) == 2
  expect tab.is_visible(role(:img, "Ribbon won:"))
    and tab.is_visible("They made 2 requests tonight.")
  tab.click("Work Tuesday again")
  tab.press("4")
  wait(91s)
  expect tab.is_visible(role(:img, "Ribbon to win:"))
    and not tab.has_text(css("dialog"), "barely noticed")
  expect tab.count(css(".tally.over")) == 1 and tab.has_text(css(".advice"), "closing time")
  tab.reload()
  tab.click("Tuesday, 3 stars and the ribbon")
  expect tab.is_visible(role(:img, "Ribbon won:"))
    and tab.is_visible("Friday, 0 stars and the ribbon")
  expect tab.texts(css(".best")) == ["Your best: £14.20, and 12 of 12 bites"]
}

test "turning the sound off is remembered" {
  tab = open_tab("/")
  tab.click("Turn sound off")
  tab.reload()
  tab.click("Turn sound on")
  expect tab.is_visible("Turn sound off")
}
