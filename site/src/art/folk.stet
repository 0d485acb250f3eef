// The folk of the road, who face left to meet the traveler.
import ../rules/scene { Folk, Who }

// How tall each one stands, so that a speech bubble can go above.
pub table height_of(who: Who) -> F64 {
  :crow or :owl                      => 135.0
  :fox                               => 125.0
  :crone                             => 140.0
  :bear or :troll or :heron or :wolf => 170.0
  :witch                             => 190.0
  :giant                             => 215.0
}

pub view FolkArt(folk: Folk) {
  match folk.who {
    :bear => <Bear is_angry={folk.is_angry}/>
    :crone => <Crone is_angry={folk.is_angry}/>
    :crow => <Crow is_angry={folk.is_angry}/>
    :fox => <Fox is_angry={folk.is_angry}/>
    :giant => if folk.is_asleep() { <SleepingGiant/> } else { <Giant is_angry={folk.is_angry}/> }
    :heron => <Heron is_angry={folk.is_angry}/>
    :owl => <Owl is_angry={folk.is_angry}/>
    :troll => <Troll is_angry={folk.is_angry}/>
    :witch => <Witch is_angry={folk.is_angry}/>
    :wolf => <Wolf is_angry={folk.is_angry}/>
  }
}

// The brow slopes down to the left, or to the right if it's flipped.
view Eye(x: Int, y: Int, is_angry: Bool, is_flipped: Bool = false) {
  <g transform="translate({x} {y}) scale({if is_flipped { -1 } else { 1 }} 1)">
    <circle fill={if is_angry { "#ffb199" } else { "#fffaec" }} stroke-width="1.4" r="5.5"/>
    <path stroke-width="4.5" d="M-1 0 h0"/>
    if is_angry { <path stroke-width="4" d="M-8 -2 L7 -10"/> }
  </g>
}

view Mouth(x: Int, y: Int, is_angry: Bool) {
  <path d="M{x - 8} {y} q8 {if is_angry { -8 } else { 7 }} 16 0"/>
}

view Bear(is_angry: Bool) {
  <path
    fill="#8a5a38"
    d="M-44 0 Q-46 -12 -32 -14 Q-56 -70 -26 -112 H26 Q60 -70 40 -14 L42 0 H8 L4 -18 H-4 L-8 0Z"
  />
  <ellipse fill="#c99a68" cx="-6" cy="-58" rx="24" ry="32"/>
  <path
    fill="#8a5a38"
    d="M-26 -104 Q-50 -96 -62 -78 Q-58 -64 -46 -68 L-30 -80 M24 -100 Q38 -70 14 -60 Q4 -66 14 -80"
  />
  <circle fill="#8a5a38" cx="-26" cy="-155" r="11"/>
  <circle fill="#8a5a38" cx="20" cy="-155" r="11"/>
  <ellipse fill="#8a5a38" cx="-4" cy="-129" rx="33" ry="29"/>
  <ellipse fill="#e2bd8e" cx="-12" cy="-117" rx="17" ry="13"/>
  <ellipse fill="#33241f" cx="-14" cy="-124" rx="6" ry="4"/>
  <Mouth x={-12} y={-112} is_angry={is_angry}/>
  <Eye x={-22} y={-138} is_angry={is_angry} is_flipped={true}/>
  <Eye x={4} y={-138} is_angry={is_angry}/>
}

view Crone(is_angry: Bool) {
  <path stroke="#6b4430" stroke-width="5" d="M-48 0 V-74 q0 -12 10 -8"/>
  <path fill="#5d6f9c" d="M-30 0 Q-24 -50 -14 -84 Q20 -118 36 -70 Q42 -30 40 0Z"/>
  <path fill="#d98f3c" d="M-20 -88 Q18 -124 38 -74 L14 -44 L-44 -58 L-42 -68Z"/>
  <path
    stroke="#fffaec"
    stroke-width="4"
    d="M4 -80 h0 M20 -84 h0 M14 -64 h0 M-8 -66 h0 M26 -72 h0"
  />
  <circle fill="#f0c6a0" cx="-47" cy="-64" r="6"/>
  <path
    fill="#b5382f"
    d="M-36 -112 Q-30 -142 -4 -134 Q14 -124 10 -100 L20 -88 L2 -90 Q-20 -74 -36 -112Z"
  />
  <path
    fill="#f0c6a0"
    d="M-35 -115 Q-22 -128 -8 -116 Q0 -96 -18 -86 Q-34 -84 -34 -98 Q-50 -98 -35 -110Z"
  />
  <Mouth x={-24} y={-94} is_angry={is_angry}/>
  <Eye x={-23} y={-110} is_angry={is_angry}/>
}

view Perch() {
  <path fill="#9a6c46" d="M-30 0 Q-18 -10 -19 -48 H19 Q18 -10 30 0Z M-7 -8 V-34 M8 -16 V-40"/>
}

view Crow(is_angry: Bool) {
  <Perch/>
  <path stroke="#d9a13b" stroke-width="3" d="M-6 -62 V-49 h-6 M6 -62 V-49 h-6"/>
  <path fill="#f2b53c" d="M-28 -120 L-56 -108 L-28 -102Z"/>
  <path
    fill="#3d4258"
    d="M-30 -116 Q-22 -136 -4 -126 Q4 -120 6 -106 Q28 -94 56 -56 L40 -58 L42 -48 L18 -62 Q-30 -54 -28 -100Z"
  />
  <path fill="#575e7d" d="M-8 -98 Q20 -98 34 -68 Q-6 -64 -8 -98Z"/>
  <Eye x={-17} y={-114} is_angry={is_angry}/>
}

view Owl(is_angry: Bool) {
  <Perch/>
  <path
    fill="#a9794a"
    d="M-28 -134 L-12 -124 H12 L28 -134 L29 -104 Q42 -60 12 -48 H-12 Q-42 -60 -29 -104Z"
  />
  <path
    fill="#f0dcb0"
    d="M-18 -88 H18 Q22 -54 0 -52 Q-22 -54 -18 -88Z M-10 -76 l4 4 l4 -4 M3 -76 l4 4 l4 -4 M-4 -66 l4 4 l4 -4"
  />
  <circle fill="#f0dcb0" cx="-13" cy="-103" r="14"/>
  <circle fill="#f0dcb0" cx="13" cy="-103" r="14"/>
  <path fill="#f2b53c" d="M-5 -98 H5 L0 -85Z"/>
  <Eye x={-13} y={-103} is_angry={is_angry} is_flipped={true}/>
  <Eye x={13} y={-103} is_angry={is_angry}/>
}

view Fox(is_angry: Bool) {
  <path fill="#dd7330" d="M20 -2 Q74 -4 66 -62 L42 -58 Q44 -30 20 -26Z"/>
  <path fill="#fffaec" d="M66 -62 Q62 -82 48 -92 Q40 -76 42 -58 l8 -6 l6 8Z"/>
  <path fill="#dd7330" d="M-26 0 L-20 -10 L-22 -72 H8 Q40 -40 30 0Z M-6 0 V-30"/>
  <path fill="#fffaec" d="M-22 -72 H-2 Q0 -46 -16 -32 Q-26 -50 -22 -72Z"/>
  <path
    fill="#dd7330"
    d="M-56 -80 L-28 -96 L-26 -122 L-12 -102 L6 -122 L10 -94 L18 -76 Q-10 -58 -56 -80Z"
  />
  <path fill="#fffaec" d="M-56 -80 Q-20 -80 14 -82 L18 -76 Q-14 -56 -56 -80Z"/>
  <path stroke-width="7" d="M-55 -81 h0"/>
  <Eye x={-18} y={-88} is_angry={is_angry}/>
}

view Giant(is_angry: Bool) {
  <path fill="#5a3a28" d="M-58 0 Q-58 -16 -36 -18 V-56 H42 V0 H4 L8 -16 V-36 H-4 V0Z"/>
  <path fill="#8a6aa8" d="M-34 -150 H38 Q64 -110 52 -50 H-48 Q-60 -110 -34 -150Z"/>
  <path fill="#33241f" d="M-51 -80 H55 V-68 H-50Z"/>
  <path fill="#e9b949" d="M-18 -84 h20 v20 h-20Z"/>
  <path
    fill="#eebb93"
    d="M-36 -146 Q-70 -126 -68 -88 Q-56 -76 -48 -90 Q-48 -110 -40 -120Z M38 -146 Q72 -126 70 -88 Q58 -76 50 -90 Q50 -110 42 -120Z"
  />
  <circle fill="#eebb93" cy="-176" r="33"/>
  <path
    fill="#c4622d"
    d="M-33 -174 Q-22 -158 -4 -164 Q18 -158 33 -176 Q38 -126 -4 -114 Q-40 -130 -33 -174Z M-24 -198 l4 -16 l10 8 l10 -11 l8 11 l12 -6 l3 14 Q0 -206 -24 -198Z"
  />
  <ellipse fill="#e49a7c" cx="-7" cy="-170" rx="10" ry="9"/>
  <Mouth x={-5} y={-149} is_angry={is_angry}/>
  <Eye x={-18} y={-184} is_angry={is_angry} is_flipped={true}/>
  <Eye x={8} y={-184} is_angry={is_angry}/>
}

view SleepingGiant() {
  <path fill="#5a3a28" d="M60 0 V-40 H104 V-62 Q124 -70 124 -46 V0Z"/>
  <path fill="#8a6aa8" d="M-36 0 V-48 Q20 -116 72 -46 V0Z"/>
  <path fill="#33241f" d="M44 0 V-73 L56 -64 V0Z"/>
  <path fill="#eebb93" d="M-24 -34 Q0 -24 16 -58 Q30 -62 30 -48 Q14 -4 -26 -14Z"/>
  <circle fill="#eebb93" cx="-56" cy="-33" r="33"/>
  <path
    fill="#c4622d"
    d="M-54 -1 Q-38 -14 -44 -34 Q-40 -52 -50 -65 Q-16 -80 2 -66 Q-14 -10 -54 -1Z M-80 -12 l-16 -4 l8 -10 l-11 -10 l11 -7 l-5 -12 l14 -1 Q-86 -34 -80 -12Z"
  />
  <ellipse fill="#e49a7c" cx="-54" cy="-64" rx="9" ry="11"/>
  <path d="M-68 -52 q6 6 0 13"/>
}

view Heron(is_angry: Bool) {
  <path stroke="#b9772e" stroke-width="4" d="M4 -62 L8 -32 L4 0 h-12 M16 -62 L32 -40 L8 -36"/>
  <path fill="#f2b53c" d="M-26 -158 L-68 -146 L-26 -146Z"/>
  <path stroke-width="3" d="M-8 -161 Q10 -168 22 -154"/>
  <path
    fill="#e6ecef"
    d="M-28 -156 Q-18 -170 -4 -158 Q4 -144 -10 -124 Q-14 -108 6 -106 Q40 -100 50 -56 Q-4 -52 -22 -84 Q-34 -108 -20 -132 Q-14 -142 -27 -146Z"
  />
  <path fill="#8ea5b8" d="M-6 -96 Q34 -108 54 -54 Q2 -58 -6 -96Z"/>
  <Eye x={-16} y={-154} is_angry={is_angry}/>
}

view Troll(is_angry: Bool) {
  <path fill="#7a4a2c" d="M-56 -44 L-74 -126 Q-62 -144 -48 -128 L-48 -44Z"/>
  <path fill="#8aa37a" d="M-44 0 Q-44 -12 -26 -14 V-36 H34 V0 H4 L10 -14 V-22 H-2 V0Z"/>
  <path
    fill="#7b6247"
    d="M-30 -110 Q30 -140 48 -84 L46 -28 l-14 -6 l-12 8 l-14 -8 l-14 8 l-12 -8 l-16 6Z"
  />
  <path
    fill="#8aa37a"
    d="M14 -92 Q10 -66 -44 -68 Q-62 -70 -60 -54 Q-56 -44 -42 -50 Q30 -44 34 -88"
  />
  <path fill="#46593f" d="M-30 -146 l-4 -20 l14 10 l8 -14 l8 14 l16 -10 l0 20Z"/>
  <path
    fill="#8aa37a"
    d="M-36 -130 Q-30 -154 -6 -152 Q14 -150 20 -134 L40 -142 L22 -114 Q16 -90 -12 -92 Q-38 -96 -36 -130Z"
  />
  <path fill="#fffaec" stroke-width="1.4" d="M-2 -102 l4 -13 l4 13Z"/>
  <Mouth x={-8} y={-102} is_angry={is_angry}/>
  <path fill="#9db58b" d="M-18 -130 Q-50 -128 -46 -108 Q-34 -102 -16 -114"/>
  <Eye x={-26} y={-136} is_angry={is_angry} is_flipped={true}/>
  <Eye x={-2} y={-134} is_angry={is_angry}/>
}

view Witch(is_angry: Bool) {
  <path stroke="#7a4a2c" stroke-width="5" d="M48 -30 L38 -128"/>
  <path fill="#e2b457" d="M43 -36 H53 L66 0 H36Z M47 -4 V-22 M56 -4 L52 -22"/>
  <path
    fill="#4b3769"
    d="M-36 0 Q-20 -50 -14 -96 H14 Q26 -50 38 0 l-13 -6 l-12 6 l-12 -6 l-12 6 l-12 -6Z"
  />
  <path fill="#644b89" d="M-8 -92 L-46 -80 L-42 -58 L4 -72Z"/>
  <path fill="#b9cc8e" d="M-46 -78 L-58 -92 L-60 -78 L-56 -68 L-44 -68Z"/>
  <path fill="#d8d3cf" d="M0 -130 H18 L30 -86 L18 -94 L14 -84 L2 -98Z"/>
  <path fill="#b9cc8e" d="M-22 -130 H8 Q12 -100 -10 -96 L-28 -94 L-22 -108 L-44 -106 L-23 -122Z"/>
  <path
    fill="#33293f"
    d="M-44 -128 L-18 -138 Q-8 -176 28 -190 Q10 -164 16 -140 L38 -130 Q-4 -122 -44 -128Z"
  />
  <path stroke="#e9b949" stroke-width="4" d="M-15 -141 L14 -143"/>
  <Mouth x={-12} y={-103} is_angry={is_angry}/>
  <Eye x={-11} y={-117} is_angry={is_angry}/>
}

view Wolf(is_angry: Bool) {
  <path fill="#7d8491" d="M20 -48 Q58 -46 62 -92 Q82 -30 24 -28Z"/>
  <path fill="#7d8491" d="M-30 0 L-14 -10 L-18 -50 H26 L30 -22 L24 0 H0 L12 -10 L4 -32 L-2 0Z"/>
  <path fill="#8c2f45" d="M-16 -112 H16 Q30 -80 34 -36 L4 -50 L-22 -44 Q-26 -80 -16 -112Z"/>
  <path fill="#fffaec" d="M-16 -112 H2 L-12 -76 L-21 -84Z"/>
  <path fill="#7d8491" d="M4 -94 Q-14 -76 -44 -86 L-58 -96 L-56 -78 Q-18 -56 14 -80"/>
  <path
    fill="#7d8491"
    d="M-62 -130 L-22 -142 L-18 -170 L-4 -148 L14 -168 L18 -136 L28 -120 L16 -118 L18 -106 Q-10 -104 -52 -116Z"
  />
  <path fill="#fffaec" stroke-width="1.4" d="M-52 -120 l5 7 l4 -7 l5 8 l4 -8 l5 8 l4 -8 l12 -3Z"/>
  <path stroke-width="8" d="M-61 -130 h0"/>
  <Eye x={-12} y={-134} is_angry={is_angry}/>
}
