// What the waiter carries, in two hands and on a tray.
import ./items { Item }

pub const hand_count = 2
pub const tray_slots = 3

pub type Load { pub readonly hands: List<Item>, pub readonly tray: List<Item> }
  // These spell out the rules, so that changing a constant or the table of items can't loosen them.
  claim @tray.size <= 3 and @hands.size <= 2
  claim every item in @tray { item is :mustard | :bread | :cake }

pub fn Load.new() -> Load { Load { hands: [], tray: [] } }

pub fn Load.count(self, item: Item) -> Int {
  @hands.count(held => held == item) + @tray.count(held => held == item)
}

pub fn Load.has_free_hand(self) -> Bool { @hands.size < hand_count }

pub fn Load.has_room_for(self, item: Item) -> Bool {
  @has_free_hand() or (item.fits_tray and @tray.size < tray_slots)
}

// The tray is filled first, since eating takes a free hand. Returns false if there's no room.
pub fn Load.pick_up(edit self, item: Item) -> Bool {
  claim result == old @has_room_for(item)
  claim if result { @count(item) == old @count(item) + 1 } else { identical(self, old self) }
  claim every other: Item { other == item or @count(other) == old @count(other) }

  if item.fits_tray and @tray.size < tray_slots {
    @tray.push(item)
  } else if @has_free_hand() {
    @hands.push(item)
  } else {
    return false
  }

  true
}

// The hands are emptied first, for the same reason. Returns false if the item isn't being carried.
pub fn Load.put_down(edit self, item: Item) -> Bool {
  claim result == (old @count(item) > 0)
  claim @hands.size <= old @hands.size
  claim if result { @count(item) == old @count(item) - 1 } else { identical(self, old self) }
  claim every other: Item { other == item or @count(other) == old @count(other) }

  if @hands.find(item) is some(at) {
    _ = @hands.remove(at)
  } else if @tray.find(item) is some(at) {
    _ = @tray.remove(at)
    if @hands.find_where(held => held.fits_tray) is some(hand) { @tray.push(@hands.remove(hand)) }
  } else {
    return false
  }

  true
}
