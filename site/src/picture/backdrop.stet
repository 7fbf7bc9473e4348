// The scenery of each place. Whatever a story can mention there is a prop, and is drawn over this.
import ../rules/places { Place }

pub view Backdrop(place: Place) {
  match place {
    :kitchen => <Kitchen/>
    :street => <Street/>
    :classroom => <Classroom/>
    :canteen => <Canteen/>
    :playground => <Playground/>
    :bedroom => <Bedroom/>
  }
}

view Room(wall: Literal, lower_wall: Literal, floor: Literal) {
  <rect width="600" height="230" fill={wall}/>
  <rect y="122" width="600" height="50" fill={lower_wall}/>
  <rect y="168" width="600" height="62" fill={floor}/>
  <rect y="165" width="600" height="5" fill="#fff" opacity="0.7"/>
}

view LongTable(top: Literal) {
  <path d="M252 196v34M578 196v34" stroke="#8a5a33" stroke-width="9"/>
  <rect x="232" y="186" width="364" height="13" rx="6" fill={top}/>
}

view Kitchen() {
  <Room wall="#fff1c9" lower_wall="#bfe3dc" floor="#e6bf8f"/>
  <rect x="446" y="73" width="126" height="7" rx="3" fill="#a9713f"/>
  <path d="M165 0v20" stroke="#8a5a33" stroke-width="2"/>
  <path d="M143 38a22 20 0 0 1 44 0z" fill="#e8694f"/>
  <LongTable top="#e8694f"/>
}

view Classroom() {
  <Room wall="#e3effc" lower_wall="#b9d3f2" floor="#d9b183"/>
  <rect
    x="296"
    y="18"
    width="160"
    height="84"
    rx="5"
    fill="#2f6b54"
    stroke="#b98450"
    stroke-width="5"
  />
  <text x="396" y="52" fill="#fff" font-size="17" text-anchor="middle" opacity="0.9">
    "Aa Bb Cc"
  </text>
  <path
    d="M356 70h80M356 84h52"
    stroke="#fff"
    stroke-width="2"
    stroke-linecap="round"
    opacity="0.5"
  />
  <Bunting/>
  <LongTable top="#f0c36a"/>
}

view Canteen() {
  <Room wall="#ffe4d2" lower_wall="#f7c2a0" floor="#cfd8dc"/>
  <rect x="350" y="26" width="220" height="70" rx="6" fill="#fffaf2"/>
  <path d="M344 22h232" stroke="#fff" stroke-width="18"/>
  <path d="M344 22h232" stroke="#e8694f" stroke-width="18" stroke-dasharray="21.1"/>
  <rect x="340" y="94" width="240" height="10" rx="4" fill="#90a4ae"/>
  <Bunting/>
  <LongTable top="#5fb4a2"/>
}

view Bunting() {
  for i in 0..6 {
    <path d="M{20 + i * 32} 0h28l-14 24z" fill={if i % 2 == 0 { "#3f7fdb" } else { "#ffd23f" }}/>
  }
}

view Bedroom() {
  <Room wall="#4a5490" lower_wall="#3e477e" floor="#8c6f9e"/>
  for i in 0..7 {
    <circle cx={110 + i * 52} cy={22 + i * 37 % 60} r="2.5" fill="#ffe9a3"/>
  }
  <path d="M350 0v32" stroke="#2b3160" stroke-width="2"/>
  <rect x="586" y="138" width="12" height="92" rx="5" fill="#b98450"/>
  <rect x="230" y="166" width="12" height="64" rx="5" fill="#b98450"/>
  <rect x="240" y="184" width="348" height="36" rx="10" fill="#f5a8b8"/>
}

view Sky() {
  <rect width="600" height="230" fill="#c5e7fb"/>
  <path d="M250 44a14 14 0 0 1 8-24a20 20 0 0 1 38-2a14 14 0 0 1 8 26z" fill="#fff"/>
  <path d="M420 34a10 10 0 0 1 6-18a15 15 0 0 1 28 0a10 10 0 0 1 4 18z" fill="#fff"/>
}

view House(x: Int, wall: Literal) {
  <g transform="translate({x} 0)">
    <rect y="52" width="76" height="68" fill={wall}/>
    <path d="M-6 54L38 18L82 54z" fill="#9c5546"/>
    <path d="M12 74h18M46 74h18M12 100h18M46 100h18" stroke="#fffaf0" stroke-width="16"/>
  </g>
}

view Tree(x: Int) {
  <path d="M{x} 124v-44" stroke="#8a5a33" stroke-width="9"/>
  <circle cx={x} cy="62" r="30" fill="#5aae63"/>
  <circle cx={x - 18} cy="78" r="17" fill="#4a9d55"/>
}

view Street() {
  <Sky/>
  <House x={10} wall="#f6b68e"/>
  <House x={96} wall="#f9dd8a"/>
  <House x={182} wall="#b7d5b0"/>
  <Tree x={310}/>
  <rect y="118" width="600" height="36" fill="#79828f"/>
  <path d="M0 136h600" stroke="#fff" stroke-width="2" stroke-dasharray="22 18"/>
  <rect y="152" width="600" height="78" fill="#e4dccd"/>
}

view Playground() {
  <Sky/>
  <Tree x={110}/>
  <Tree x={262}/>
  <path d="M0 110h600" stroke="#fff" stroke-width="24" stroke-dasharray="8 7"/>
  <path d="M0 106h600" stroke="#fff" stroke-width="4"/>
  <rect y="120" width="600" height="110" fill="#9bd47c"/>
  <ellipse cx="410" cy="196" rx="200" ry="30" fill="#f3dfab"/>
}
