// What waits at the end of each road. Each fits in a square of 90.
import ../rules/tale { Prize }
import ./shapes { star }

const gold: Literal = "#f7c93e"

pub view PrizeArt(prize: Prize) {
  match prize {
    :bird => {
      <path d="M-4 -18 V0 h-7 M5 -18 V0 h-7"/>
      <path
        fill="#ef9a2c"
        d="M14 -34 Q30 -84 42 -78 Q38 -60 32 -50 Q48 -62 48 -50 Q40 -30 16 -22Z M-20 -68 l-4 -15 l9 8 l5 -11 l2 16Z M-28 -62 l-13 5 l13 4Z"
      />
      <path
        fill={gold}
        d="M-29 -58 Q-24 -76 -10 -68 Q-2 -62 -2 -48 Q16 -48 22 -30 Q12 -12 -8 -16 Q-30 -24 -26 -50Z"
      />
      <path d="M-12 -38 Q0 -20 14 -34"/>
      <path stroke-width="4" d="M-19 -60 h0"/>
    }
    :harp => {
      <path stroke-width="1.3" d="M-14 -72 V-12 M-4 -70 V-18 M6 -64 V-28 M16 -62 V-42"/>
      <path
        fill={gold}
        d="M-32 -86 Q-10 -88 2 -74 Q16 -64 36 -72 L2 -8 H10 V0 H-34 V-8 H-30Z M-22 -76 V-10 H-10 L21 -59 Q4 -58 -6 -69 Q-12 -75 -22 -76Z"
        fill-rule="evenodd"
      />
    }
    :crown => {
      <path fill={gold} d="M-30 0 L-40 -52 L-18 -30 L0 -64 L18 -30 L40 -52 L30 0Z M-32 -12 H32"/>
      for i, (x, y) in [(-40.0, -56.0), (0.0, -68.0), (40.0, -56.0)] key i {
        <path fill="#f3b9c4" d={star(x, y, 11.0, 7.0, 6)}/>
      }
      <circle fill="#4f8a4b" cy="-27" r="6"/>
    }
    :moon => {
      <path fill="#b98445" d="M-8 -88 H8 V-72 H-8Z"/>
      <path fill="#34467f" d="M-10 -76 H10 V-62 A32 32 0 0 1 14 0 H-14 A32 32 0 0 1 -10 -62Z"/>
      <path fill="#fff3c4" d="M0 -50 A20 20 0 1 1 -17 -20 A18 18 0 0 0 0 -50Z"/>
    }
    :egg => {
      <path fill="#dfe5ec" d="M0 -80 Q26 -76 29 -34 Q26 -6 0 -6 Q-26 -6 -29 -34 Q-26 -76 0 -80Z"/>
      <path stroke="#7f93b5" stroke-width="3" d="M-26 -42 l9 -8 l9 8 l8 -8 l8 8 l9 -8 l9 8"/>
      <path fill="#b98445" d="M-36 -20 Q0 -8 36 -20 Q30 0 0 0 Q-30 0 -36 -20Z"/>
    }
    :ring => {
      <path
        fill={gold}
        fill-rule="evenodd"
        d="M-28 -28 a28 28 0 1 0 0 -0.1Z M-19 -28 a19 19 0 1 0 0 -0.1Z"
      />
      <path
        fill="#d1453b"
        d="M0 -50 L-20 -70 L-11 -82 H11 L20 -70Z M-20 -70 H20 M-7 -70 L0 -50 L7 -70"
      />
    }
    :water => {
      <path fill="#7fd0ee" d="M0 -92 Q18 -68 0 -64 Q-18 -68 0 -92Z M-28 -54 Q0 -66 28 -54Z"/>
      <path
        fill={gold}
        d="M-32 -54 H32 Q30 -26 5 -22 V-9 L22 0 H-22 L-5 -9 V-22 Q-30 -26 -32 -54Z"
      />
      <circle fill="#2f62a3" cy="-39" r="6"/>
    }
  }
}

pub view Pedestal() {
  <path
    fill="#efe0d0"
    d="M-42 0 V-12 H-28 V-62 H-40 V-74 H40 V-62 H28 V-12 H42 V0Z M-28 -12 H28 M-28 -62 H28 M-13 -20 V-54 M0 -20 V-54 M13 -20 V-54"
  />
}
