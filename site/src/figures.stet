// People as they look from above. Each is drawn about the origin, facing right.
import ./dishes { Dish }
import ./gaze { menu_half_width }
import ./guests { Guest }
import ./load { Load }

type Hat = bare | bald | bun | plume | beret | cap | plaits

data Look { coat: Literal, hair: Literal, skin: Literal, hat: Hat }

fn look(coat: Literal, hair: Literal, skin: Literal, hat: Hat) -> Look {
  Look { coat, hair, skin, hat }
}

const pale: Literal = "#f5cfae"
const tan: Literal = "#d39c6b"
const dark: Literal = "#96603c"

table look_of(guest: Guest) -> Look {
  :colonel   => look("#c9372f", "#e9e4da", pale, :bald)
  :dowager   => look("#8f62c4", "#6b429e", pale, :plume)
  :vicar     => look("#6c7078", "#b9b4aa", pale, :bald)
  :doctor    => look("#3f9c94", "#1e1512", dark, :bare)
  :professor => look("#a07c4c", "#2b2623", tan, :bare)
  :poet      => look("#5a7fc7", "#a8431f", pale, :bun)
  :banker    => look("#5b6b8c", "#8e8b86", tan, :bald)
  :juliet    => look("#ef86a8", "#5a3118", pale, :bun)
  :ravi      => look("#e6913c", "#1e1512", dark, :bare)
  :captain   => look("#35589c", "#f4f1ea", tan, :cap)
  :aunt      => look("#86ad5a", "#dcd6cc", pale, :bun)
  :singer    => look("#d23f86", "#e2b04a", dark, :plume)
  :painter   => look("#d9b548", "#b3302c", tan, :beret)
  :judge     => look("#8c3448", "#dcd6cc", dark, :bare)
  :nanny     => look("#86a7bd", "#4a2c1a", tan, :bun)
  :toby      => look("#4fb3e8", "#d9832e", pale, :bare)
  :tilly     => look("#f2d04b", "#6b3a1c", tan, :plaits)
  :critic    => look("#e8e4dc", "#17141c", pale, :beret)
}

// `turn` is the angle of the head against the body.
pub view SeatedGuest(guest: Guest, turn: F64, is_reading: Bool) {
  live style = look_of(guest)

  <rect
    x="-19"
    y="-17"
    width="30"
    height="34"
    rx="9"
    fill="#5c2a26"
    stroke="#2b1712"
    stroke-width="2"
  />
  <circle cx="25" r="8.5" fill="#fff" stroke="#cdbb94" stroke-width="1.5"/>
  <g transform={if guest.temper == :child { "scale(0.82)" } else { "scale(1)" }}>
    <path
      d="M0 -15 Q11 -19 17 -13 M0 15 Q11 19 17 13"
      fill="none"
      stroke={@style.coat}
      stroke-width="7"
      stroke-linecap="round"
    />
    <path d="M19 -12 h0 M19 12 h0" stroke={@style.skin} stroke-width="7" stroke-linecap="round"/>
    <ellipse cx="-2" rx="11" ry="20" fill={@style.coat}/>
    <g transform="rotate({turn.to_fixed(0)})"><Head style={@style}/></g>
  </g>
  if is_reading { <Menu/> }
}

// An open menu. It's just as wide as the view that it blocks, and leans out over the table.
view Menu() {
  live edge = menu_half_width

  <g class="menu" stroke-linejoin="round">
    <path
      d="M11 {-@edge} L15 0 L11 {@edge} H35 L39 0 L35 {-@edge}Z"
      fill="#b81f2d"
      stroke="#2b1712"
      stroke-width="2.5"
    />
    <path d="M11 {-@edge} L15 0 H39 L35 {-@edge}Z" fill="#e03a42"/>
    <path
      d="M15.5 -17 L18 -4 H34 L31.5 -17Z M15.5 17 L18 4 H34 L31.5 17Z M15 0 H39"
      fill="none"
      stroke="#ffe08a"
      stroke-width="2"
    />
    <path
      d="M22.5 -13 l1 5 M27 -13 l1 5 M22.5 13 l1 -5 M27 13 l1 -5"
      stroke="#ffe08a"
      stroke-width="1.5"
    />
  </g>
}

view Head(style: Look) {
  <circle r="13.5" fill="#0004"/>
  <circle cx="12" r="3" fill={style.skin}/>
  <circle r="12" fill={style.skin}/>
  match style.hat {
    :bald => <path
      d="M1 -11 A11 11 0 1 0 1 11"
      fill="none"
      stroke={style.hair}
      stroke-width="4"
      stroke-linecap="round"
    />
    :bare | :bun | :plaits => <path
      d="M4 -11.8 A12.5 12.5 0 1 0 4 11.8 Q-2 0 4 -11.8Z"
      fill={style.hair}
    />
    :plume | :beret | :cap => <ellipse cx="-5" rx="10" ry="13.5" fill={style.hair}/>
  }
  match style.hat {
    :bun => <circle cx="-12" r="6" fill={style.hair} stroke="#0004"/>
    :plaits => <path
      d="M-4 -11 l-7 -8 M-4 11 l-7 8"
      stroke={style.hair}
      stroke-width="6"
      stroke-linecap="round"
    />
    :plume => <path d="M-2 2 Q-10 -14 -24 -9 Q-16 2 -2 2Z" fill="#fdf6e8"/>
    :beret | :cap => <circle cx="-5" r="2.4" fill="#e0b35c"/>
    :bare | :bald => {}
  }
  <path d="M7.5 -4.5 h0 M7.5 4.5 h0" stroke="#fff" stroke-width="5.6" stroke-linecap="round"/>
  <path d="M8.6 -4.5 h0 M8.6 4.5 h0" stroke="#1a1210" stroke-width="3" stroke-linecap="round"/>
}

// `stride` swings from -1 to 1 and back with each pair of steps.
pub view WaiterFigure(load: Load, stride: F64) {
  <circle r="25" fill="#fff2" stroke="#fff" stroke-width="2"/>
  <ellipse cx={(stride * 10.0).to_fixed(1)} cy="-7" rx="8" ry="4" fill="#000"/>
  <ellipse cx={(stride * -10.0).to_fixed(1)} cy="7" rx="8" ry="4" fill="#000"/>
  <path d="M0 -15 L10 -19 M0 15 L10 19" stroke="#fff" stroke-width="6" stroke-linecap="round"/>
  <ellipse cx="-1" rx="10" ry="18" fill="#fff"/>
  <rect x="-10.5" y="-12" width="19" height="24" rx="6" fill="#17141c"/>
  <circle cx="23" r="14" fill="#cdd3d8" stroke="#8b949c" stroke-width="2"/>
  <Head style={look("#17141c", "#3a2317", tan, :bare)}/>
  for i, item in load.tray key i {
    <g transform="translate(24 0) rotate({i * 120}) translate(7 0) scale(0.5)">
      <Dish item={item}/>
    </g>
  }
  for i, item in load.hands key i {
    <g transform="translate(11 {i * 46 - 23}) scale(0.62)"><Dish item={item}/></g>
  }
}
