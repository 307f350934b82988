// The drawing of a sheep.

const scarves: [Literal] = [
  "#e5484d", "#2f7de1", "#f5b301", "#8e4ec6", "#f76b15", "#12a594",
  "#ec6cb9", "#8d5a2b", "#5ccdf0", "#9bc53d", "#283593", "#7c8591",
]

// The center of each puff of wool.
const puffs: [(Int, Int)] = [
  (18, 36), (25, 23), (39, 18), (53, 21), (62, 33), (56, 46), (42, 49), (27, 47),
]

// It faces the fence.
pub view SheepArt(color: Int) {
  live scarf = scarves[color.floor_mod(scarves.size)]

  <svg class="sheep-art" viewBox="0 0 96 76" aria-hidden="true">
    <path
      d="M27 54v16M36 56v14M50 56v14M58 52v18"
      stroke="#3a3238"
      stroke-width="5"
      stroke-linecap="round"
    />
    <g fill="#fffdf6" stroke="#9c917c" stroke-width="3.5">
      <circle cx="7" cy="29" r="4.5"/>
      for i, puff in puffs key i { <circle cx={puff.0} cy={puff.1} r="11.5"/> }
    </g>
    <g fill="#fffdf6">
      <ellipse cx="40" cy="34" rx="24" ry="17"/>
      for i, puff in puffs key i { <circle cx={puff.0} cy={puff.1} r="11.5"/> }
    </g>
    <path
      d="M61 26q0 18 17 19M66 41l-5 14"
      fill="none"
      stroke={@scarf}
      stroke-width="9"
      stroke-linecap="round"
    />
    <Head/>
  </svg>
}

view Head() {
  <g fill="#3a3238">
    <ellipse cx="76" cy="28" rx="12" ry="14.5" transform="rotate(-14 76 28)"/>
    <ellipse cx="61" cy="22" rx="7.5" ry="3.6" transform="rotate(-25 61 22)"/>
    <ellipse cx="88" cy="18" rx="7" ry="3.4" transform="rotate(12 88 18)"/>
  </g>
  <g fill="#fffdf6">
    <circle cx="68" cy="14" r="5"/>
    <circle cx="74" cy="11" r="5.5"/>
    <circle cx="80" cy="13" r="4.5"/>
    <circle cx="73" cy="26" r="3.4"/>
    <circle cx="82" cy="24.5" r="3.4"/>
  </g>
  <g fill="#1c181b">
    <circle cx="74.2" cy="26" r="1.7"/>
    <circle cx="83.2" cy="24.5" r="1.7"/>
  </g>
  <ellipse cx="80" cy="35" rx="2.8" ry="1.8" fill="#f0a6a6"/>
}

// A sheep's picture and its name, for a list or a table.
pub view SheepLabel(name: Str, color: Int) {
  <span class="sheep-label">
    <SheepArt color={color}/><span class="name">{name}</span>
  </span>
}
