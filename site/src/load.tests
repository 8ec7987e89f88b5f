fn carrying(items: [Item]) -> Load {
  var load = Load()
  for item in items { expect load.pick_up(item) }
  load
}

test "small things fill the tray, then the hands, and then are refused" {
  var load = carrying([:mustard, :bread, :cake, :bread, :mustard])
  expect load.tray == [:mustard, :bread, :cake] and load.hands == [:bread, :mustard]
  expect not load.pick_up(:cake) and not load.has_free_hand()
}

test "soup and wine need a hand, even when the tray is empty" {
  var load = carrying([:soup, :wine])
  expect not load.pick_up(:soup)
  expect load.tray.is_empty() and load.pick_up(:mustard)
}

test "a slot that comes free on the tray frees a hand" {
  var load = carrying([:mustard, :bread, :bread, :soup, :cake])
  expect load.put_down(:mustard)
  expect load.tray == [:bread, :bread, :cake] and load.hands == [:soup]
}

test "what isn't carried can't be put down" {
  var load = carrying([:bread])
  expect not load.put_down(:wine) and load.tray == [:bread]
}
