// A picture of each item, which fits in a square from -16 to 16.
import ./items { Item }

pub view Dish(item: Item) {
  <g
    class="dish"
    data-item={item.name}
    stroke="#3a2317"
    stroke-width="1.3"
    stroke-linejoin="round"
    stroke-linecap="round"
  >
    match item {
      :mustard => {
        <path d="M3 -7 L8 -15" stroke-width="2.4"/>
        <path d="M-7 -6 H7 Q12 0 9 10 Q8 13 5 13 H-5 Q-8 13 -9 10 Q-12 0 -7 -6Z" fill="#f2c218"/>
        <rect x="-8" y="-9" width="16" height="4.5" rx="1.5" fill="#9a5a24"/>
        <ellipse cy="4" rx="5" ry="3.6" fill="#fff6dc" stroke="none"/>
      }
      :bread => {
        <g transform="rotate(-28)">
          <rect x="-15" y="-7" width="30" height="14" rx="7" fill="#d9954a"/>
          <path d="M-8 2 L-5 -4 M-1.5 2 L1.5 -4 M5 2 L8 -4" stroke="#ffe9bd" stroke-width="2.2"/>
        </g>
      }
      :cake => {
        <path d="M-13 -1 H13 V12 H-13Z" fill="#ffe8c2"/>
        <path d="M-12 5.5 H12" stroke="#d6456b" stroke-width="2.6" stroke-linecap="butt"/>
        <path d="M-13 -1 L6 -10 Q12 -7 13 -1Z" fill="#f79ab8"/>
        <circle cx="4" cy="-9" r="3.4" fill="#d1223f"/>
      }
      :wine => {
        <path d="M-2.5 -15 H2.5 V-7 Q7 -5 7 0 V15 H-7 V0 Q-7 -5 -2.5 -7Z" fill="#7d1f4b"/>
        <rect x="-7" y="2" width="14" height="8" fill="#fff1d6"/>
        <rect x="-2.8" y="-15.5" width="5.6" height="4.5" fill="#e2b04a"/>
      }
      :soup => {
        <path
          d="M-4 -7 Q-7 -10 -4 -14 M4 -7 Q1 -10 4 -14"
          fill="none"
          stroke="#8d9aa3"
          stroke-width="1.8"
        />
        <path d="M-14 -1 Q-13 13 0 13 Q13 13 14 -1Z" fill="#5b9bd0"/>
        <ellipse cy="-1" rx="14" ry="4.5" fill="#e8612c"/>
      }
    }
  </g>
}
