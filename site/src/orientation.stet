// In a tall window, the room is given a quarter turn, so that the kitchen is at the top.
import ./geometry { Point, point }
import ./room

// The upright layout in app.css has the same condition.
const tall = "(orientation: portrait)"

pub var is_turned = Window.matches_media(tall)

task follow_window {
  loop {
    await Window.wait_for(["resize"])
    @is_turned = Window.matches_media(tall)
  }
}

pub live picture_size = if @is_turned {
  point(room.height, room.width)
} else {
  point(room.width, room.height)
}

pub live floor_transform = if @is_turned { "translate({room.height} 0) rotate(90)" } else { none }

pub fn floor_direction(on_screen: Point) -> Point {
  if @is_turned { point(on_screen.y, -on_screen.x) } else { on_screen }
}

// The event gives pixels on the screen, and the picture may be drawn at any size.
pub fn floor_point(event: PointerEvent) -> Point {
  at = point(event.x, event.y) * (@picture_size.x / event.width)
  if @is_turned { point(at.y, room.height - at.x) } else { at }
}
