// The parts of the room that never move.
import ./dishes { Dish }
import ./svg { Sign, points, translate }
import ./items { Item }
import ./room

// The future is drawn on a blueprint in place of the carpet, so that it isn't taken for the
// present.
pub view Floor(is_blueprint: Bool) {
  <defs>
    <pattern id="carpet" width="56" height="56" patternUnits="userSpaceOnUse">
      <rect width="56" height="56" fill="#221c38"/>
      <path d="M28 0 L56 28 L28 56 L0 28Z" fill="none" stroke="#2c2548" stroke-width="1.5"/>
      <path d="M28 22 L34 28 L28 34 L22 28Z" fill="#2a2344"/>
    </pattern>
    <pattern id="tiles" width="32" height="32" patternUnits="userSpaceOnUse">
      <rect width="32" height="32" fill="#302a45"/>
      <path d="M0 0 H16 V32 H32 V16 H0Z" fill="#3b3454"/>
    </pattern>
    <pattern id="blueprint" width="40" height="40" patternUnits="userSpaceOnUse">
      <rect width="40" height="40" fill="#0f3f6e"/>
      <path d="M0 20 H40 M20 0 V40" stroke="#3874a8" stroke-width="1.5"/>
    </pattern>
    <radialGradient id="lamplight">
      <stop offset="0" stop-color="#ffd98a" stop-opacity="0.55"/>
      <stop offset="1" stop-color="#ffd98a" stop-opacity="0"/>
    </radialGradient>
  </defs>
  <rect width={room.width} height={room.height} fill="url(#carpet)"/>
  <rect width="128" height={room.height} fill="url(#tiles)"/>
  if is_blueprint {
    <rect class="blueprint" width={room.width} height={room.height} fill="url(#blueprint)"/>
  }
  <path d="M129 0 V640" stroke="#a9853f" stroke-width="2" opacity="0.6"/>
  <polygon points="{points(room.screen)} 1000,414 1000,226" fill="#4a2f26"/>
  <circle transform={translate(room.supper_table)} r="95" fill="url(#lamplight)"/>
  for number in 1..=room.table_count { <Table number={number}/> }
}

// These are drawn over the diners' light, so that it seems to stop at them.
pub view Furniture() {
  <Walls/>
  <Sideboard/>
  for number in 1..=room.table_count {
    <Sign at={room.table_center(number)}><text class="table-number" y="6">"{number}"</text></Sign>
  }
  for i, center in room.pillars key i { <Sign at={center}><Pillar/></Sign> }
  <Screen/>
}

// From straight above a pillar is only a disc, so it's drawn standing up from its foot.
view Pillar() {
  <g class="pillar" stroke="#4a4439" stroke-width="1.5" stroke-linejoin="round">
    <circle r={room.pillar_radius} fill="#8d8676"/>
    <path d="M-17 2 v5 a17 9 0 0 0 34 0 v-5 a17 9 0 0 0 -34 0Z" fill="#cfc8b6"/>
    <path d="M-12 -46 L-13.5 2 a13.5 7 0 0 0 27 0 L12 -46Z" fill="#efe9da"/>
    <path d="M5 -46 L6 8 a13.5 7 0 0 0 7.5 -6 L12 -46Z" fill="#bdb5a1" stroke="none"/>
    <path d="M-7 -44 L-8 6 M-1 -44 V8 M5 -44 L6 7" stroke="#9b937f"/>
    <path d="M-17 -52 H17 L13 -43 H-13Z" fill="#d9ae58"/>
    <rect x="-20" y="-59" width="40" height="8" rx="1" fill="#efe9da"/>
  </g>
}

view Walls() {
  <rect width={room.width} height={room.height} fill="none" stroke="#2b1712" stroke-width="30"/>
  <rect x="15" y="15" width="970" height="610" fill="none" stroke="#a9853f" stroke-width="2"/>
  for x in 325..900 by 240 {
    <path d="M{x} 7 h120 M{x - 120} 633 h120" stroke="#41698f" stroke-width="6"/>
  }
  <Palm x={975} y={25}/>
  <Palm x={975} y={615}/>
}

view Palm(x: Int, y: Int) {
  <g transform="translate({x} {y})">
    <circle r="15" fill="#9c5a36"/>
    for angle in 0..360 by 40 {
      <path
        d="M0 0 Q16 -11 38 0 Q16 8 0 0Z"
        fill="#3f8a55"
        stroke="#22583a"
        transform="rotate({angle})"
      />
    }
  </g>
}

view Sideboard() {
  <rect x="0" y="0" width={room.sideboard_edge} height={room.height} fill="#2b1712"/>
  <rect
    x="8"
    y="58"
    width="76"
    height="492"
    rx="6"
    fill="#6b4029"
    stroke="#a9853f"
    stroke-width="2"
  />
  <path d="M80 562 v23 M80 589 v23" stroke="#c9a35c" stroke-width="7"/>
  for item in Item.all {
    <Sign at={room.dish(item)}>
      <circle cy="-8" r="25" fill="#f6ecd6" stroke="#d0bd94" stroke-width="2"/>
      <g transform="translate(0 -8) scale(1.2)"><Dish item={item}/></g>
      <text class="caption" y="32">{item.label}</text>
    </Sign>
  }
}

view Table(number: room.TableNumber) {
  <Sign at={room.table_center(number)}>
    <circle cx="3" cy="5" r="39" fill="#0006"/>
    <circle r="38" fill="#f6ecd6"/>
    <circle r="34.5" fill="none" stroke="#dccba4" stroke-dasharray="3 3"/>
  </Sign>
}

view Screen() {
  <g fill="none" stroke-linejoin="round" stroke-linecap="round">
    <polyline
      points={points(room.screen)}
      stroke="#0007"
      stroke-width="11"
      transform="translate(3 4)"
    />
    <polyline points={points(room.screen)} stroke="#d7ac55" stroke-width="10"/>
    <polyline points={points(room.screen)} stroke="#a3262c" stroke-width="6"/>
  </g>
  for i, hinge in room.screen key i { <circle cx={hinge.x} cy={hinge.y} r="4" fill="#f0cf85"/> }
}
