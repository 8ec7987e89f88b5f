// Small helpers for the SVG views.
import ./geometry { Point }
import ./orientation

pub fn translate(to: Point) -> Text { "translate({to.x.to_fixed(1)} {to.y.to_fixed(1)})" }

pub fn rotate(angle: F64) -> Text { "rotate({angle.to_fixed(1)})" }

pub fn points(list: [Point]) -> Text {
  list.map(at => "{at.x.to_fixed(1)},{at.y.to_fixed(1)}").join(" ")
}

// Draws a label or a picture that has a right way up, around the given point.
pub view Sign(at: Point, children: view()) {
  <g transform={translate(at)}>
    <g transform={if orientation.is_turned { "rotate(-90)" } else { none }}>
      children()
    </g>
  </g>
}

// A ring that's filled clockwise from the top. `share` is from 0 to 1.
pub view Dial(radius: F64, share: F64) {
  <circle
    class="dial"
    r={radius}
    pathLength="100"
    stroke-dasharray="{(share * 100.0).to_fixed(0)} 100"
    transform="rotate(-90)"
  />
}
