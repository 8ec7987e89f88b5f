// The picture of the supper, which has one morsel for each bite that's left.
import ./svg { translate }
import ./geometry { Point, point }
import ./nights { Night }
import ./supper { bite_count }

type Food = sausage | potato | carrot | sprout | dumpling | fish | tomato

pub table supper_name(night: Night) -> Str {
  :tuesday   => "Sausages and roast potatoes"
  :wednesday => "Dumplings and greens"
  :thursday  => "Fried fish and tomatoes"
  :friday    => "The mixed grill"
  :saturday  => "Chef’s leftovers"
}

table foods(night: Night) -> [Food; 3] {
  :tuesday   => [:sausage, :potato, :carrot]
  :wednesday => [:dumpling, :sprout, :carrot]
  :thursday  => [:fish, :tomato, :potato]
  :friday    => [:sausage, :tomato, :sprout]
  :saturday  => [:fish, :dumpling, :sausage]
}

// The morsels are eaten round the rim, and then in the middle.
fn place(index: Int) -> Point {
  center = point(0.0, 0.0)
  if index < 9 {
    center.moved(F64(index) * 40.0 - 70.0, 54.0)
  } else {
    center.moved(F64(index) * 120.0 + 30.0, 19.0)
  }
}

// This fits in a square from -100 to 100.
pub view Plate(night: Night, bites: Int) {
  <circle cx="3" cy="5" r="94" fill="#0005"/>
  <circle r="94" fill="#fbf7ee"/>
  <circle r="88" fill="none" stroke="#3f6ea5" stroke-width="3"/>
  <circle
    r="82"
    fill="none"
    stroke="#3f6ea5"
    stroke-width="3"
    stroke-dasharray="0 8.05"
    stroke-linecap="round"
  />
  <circle r="76" fill="#f0e9da"/>
  for i in 0..bite_count {
    <g transform="{translate(place(i))} rotate({i * 67 % 180})">
      if i < bites {
        <g class="crumbs" fill="#b9803f">
          <path d="M-11 2 Q0 -6 11 0 Q0 -1 -11 2Z" opacity="0.45"/>
          <circle cx="5" cy="7" r="1.3" opacity="0.7"/>
        </g>
      } else {
        <Morsel food={foods(night)[(i + i / 9) % 3]}/>
      }
    </g>
  }
}

view Morsel(food: Food) {
  <g
    class="morsel"
    stroke="#4a2a1488"
    stroke-width="1.2"
    stroke-linecap="round"
    stroke-linejoin="round"
  >
    <ellipse cx="1" cy="2" rx="18" ry="14" fill="#a8672f" opacity="0.3" stroke="none"/>
    match food {
      :sausage => {
        <rect x="-18" y="-8.5" width="36" height="17" rx="8.5" fill="#96462a"/>
        <path d="M-9 4 l3 -8 M-1 4 l3 -8 M7 4 l3 -8" stroke="#5a2413" stroke-width="2.2"/>
      }
      :potato => {
        <path d="M-15 -3 Q-12 -14 2 -13 Q16 -10 15 3 Q12 14 -3 13 Q-16 10 -15 -3Z" fill="#eab94f"/>
        <path d="M-8 -4 Q-2 -10 6 -6 M-2 7 h7" fill="none" stroke="#bb7a24" stroke-width="3"/>
      }
      :carrot => {
        <path d="M12 0 l7 -5 M12 0 l7 4" stroke="#4c9a46" stroke-width="3.5"/>
        <path d="M-18 0 Q0 -10 11 -8 Q16 0 11 8 Q0 10 -18 0Z" fill="#f0802b"/>
        <path d="M-4 -4 v4 M4 1 v5"/>
      }
      :sprout => {
        <circle r="13" fill="#69ab4b"/>
        <path d="M-9 -8 Q4 -3 0 12 M10 -7 Q3 -5 1 2" fill="none" stroke="#bfe08a" stroke-width="2"/>
      }
      :dumpling => {
        <path d="M-17 6 Q-14 -12 0 -12 Q14 -12 17 6 Q0 15 -17 6Z" fill="#f3dba6"/>
        <path d="M-8 -9 l2 8 M0 -11 v9 M8 -9 l-2 8"/>
      }
      :fish => {
        <path d="M-18 -2 Q-4 -15 16 -7 Q20 2 14 9 Q-6 13 -18 -2Z" fill="#d6923a"/>
        <path d="M-7 -2 h0 M1 -5 h0 M3 4 h0 M10 -1 h0" stroke="#ffe2a0" stroke-width="3"/>
      }
      :tomato => {
        <circle r="13" fill="#d93a2b"/>
        <circle r="6.5" fill="none" stroke="#f7a15c" stroke-width="4" stroke-dasharray="4 6.2"/>
      }
    }
  </g>
}

// `warmth` is a percentage.
pub view Steam(warmth: Int) {
  <g class="steam" opacity={F64(warmth) / 130.0}>
    for x in -36..=36 by 36 { <path d="M{x} -30 q-14 -18 0 -36 t0 -36"/> }
  </g>
}

pub view Cutlery() {
  <g fill="#c5ccd2" stroke="#c5ccd2" stroke-linecap="round">
    <path d="M-112 70 V-30" stroke-width="7"/>
    <path d="M-120 -68 V-40 Q-112 -24 -104 -40 V-68 M-112 -68 V-34" fill="none" stroke-width="3.5"/>
    <path d="M112 70 V10" stroke-width="8"/>
    <path d="M108 12 V-70 Q126 -48 119 12Z"/>
  </g>
}
