// The three siblings, who face right. The elders are 170 high, and Pip is 135.
import ../rules/things { Elder }

const skin: Literal = "#f6cfa8"
const blush: Literal = "#ec9a86"

// What each elder is known by, in any shape.
pub view Keepsake(elder: Elder) {
  match elder {
    :agnes => {
      <path fill="#d1352f" d="M0 0 L-20 -14 V10Z M0 0 L20 -14 V10Z"/>
      <circle fill="#d1352f" r="5"/>
    }
    :bruno => {
      <path fill="#e9b949" d="M-6 -8 Q-16 -36 -34 -32 Q-26 -12 -6 -8Z"/>
      <path fill="#2f62a3" d="M-22 6 Q-18 -16 4 -14 Q16 -10 28 4Z"/>
    }
  }
}

pub view ElderArt(elder: Elder) {
  match elder {
    :agnes => <Agnes/>
    :bruno => <Bruno/>
  }
}

view Agnes() {
  <path fill="#3c2f3a" d="M-12 -14 V0 H4 L-4 -6 V-14Z M8 -14 V0 H25 L16 -6 V-14Z"/>
  <path fill="#b5382f" d="M-10 -82 Q-34 -50 -36 -12 Q2 -4 38 -12 Q34 -52 12 -82Z"/>
  <path stroke="#f3dfb4" stroke-width="3" stroke-dasharray="1 7" d="M-31 -22 Q2 -14 33 -22"/>
  <path fill="#fffaec" d="M2 -82 Q0 -50 4 -32 Q18 -30 28 -35 Q24 -60 12 -82Z"/>
  <path fill="#55304a" d="M-10 -82 L-13 -112 Q2 -120 15 -112 L12 -82Z"/>
  <path fill="#fffaec" d="M-8 -113 L-32 -96 L-12 -80 L-8 -87 L-19 -96 L-3 -103Z"/>
  <circle fill="#3c2f3a" cx="-18" cy="-150" r="12"/>
  <path
    fill={skin}
    d="M-16 -134 Q-16 -156 4 -155 Q18 -154 20 -141 L31 -138 L21 -130 Q18 -114 2 -115 Q-16 -116 -16 -134Z"
  />
  <path
    fill="#3c2f3a"
    d="M-14 -122 Q-26 -152 0 -158 Q14 -159 19 -148 Q4 -148 -3 -138 Q-4 -126 -14 -122Z"
  />
  <circle fill={blush} stroke="none" cx="6" cy="-128" r="4.5"/>
  <path d="M8 -139 q4 3 8 -1 M13 -123 l5 -1"/>
  <g transform="translate(-10 -160) rotate(-25) scale(0.8)"><Keepsake elder={:agnes}/></g>
}

view Bruno() {
  <path fill="#e9b949" d="M-16 -52 L-18 -20 H-6 L1 -44 L8 -20 H20 L18 -52Z"/>
  <path fill="#5a3a28" d="M-20 -24 V0 H2 L-5 -9 V-24Z M7 -24 V0 H32 L21 -9 V-24Z"/>
  <path fill="#2f62a3" d="M-18 -108 Q2 -116 16 -108 Q36 -80 26 -46 H-24 Q-22 -80 -18 -108Z"/>
  <path fill="#5a3a28" d="M-23 -68 H29 V-60 H-23Z"/>
  <path fill="#e9b949" d="M12 -70 h10 v12 h-10Z"/>
  <path fill="#4b7fc0" d="M-12 -108 L-38 -88 L-16 -68 L-10 -76 L-23 -88 L-4 -97Z"/>
  <path
    fill={skin}
    d="M-17 -128 Q-16 -149 3 -149 Q20 -148 21 -134 Q31 -128 22 -123 Q22 -107 2 -108 Q-17 -109 -17 -128Z"
  />
  <path fill="#a8552b" d="M-15 -116 Q-26 -134 -14 -146 H2 Q-2 -134 -6 -130 Q-6 -120 -15 -116Z"/>
  <circle fill={blush} stroke="none" cx="5" cy="-122" r="5"/>
  <path d="M8 -139 l9 2 M10 -116 q5 2 9 -1"/>
  <path stroke-width="4" d="M13 -132 h0"/>
  <g transform="translate(0 -149)"><Keepsake elder={:bruno}/></g>
}

pub view Pip(is_asleep: Bool = false) {
  <path fill={skin} d="M-12 -30 V0 H3 L-4 -6 V-30Z M5 -30 V0 H21 L13 -6 V-30Z"/>
  <path
    fill="#5f9a55"
    d="M-11 -82 H12 Q24 -56 26 -26 l-9 -4 l-8 5 l-9 -5 l-8 5 l-8 -5 l-9 4 Q-22 -56 -11 -82Z"
  />
  <path fill="#e9b949" stroke-width="1.4" d="M-16 -46 l11 -1 l1 10 l-11 1Z"/>
  <path stroke-width="3" stroke="#7a4a2c" d="M14 -44 Q28 -78 42 -44"/>
  <path fill="#d9a65b" d="M10 -46 H46 L41 -24 H15Z M13 -35 H43 M22 -46 l2 22 M34 -46 l-2 22"/>
  <path fill="#7cb56a" d="M-2 -78 Q6 -58 26 -56 L28 -64 Q14 -68 8 -80Z"/>
  <circle fill={skin} cx="28" cy="-60" r="4.5"/>
  <circle fill={skin} cx="2" cy="-101" r="23"/>
  <path
    fill="#f2c94f"
    d="M-20 -92 Q-30 -112 -16 -121 L-19 -131 L-7 -126 L-1 -137 L5 -126 L17 -130 L16 -121 Q26 -116 26 -107 L15 -113 L9 -108 L2 -114 L-6 -107 L-11 -110 Q-12 -96 -20 -92Z"
  />
  <path stroke={blush} stroke-width="8" d="M-5 -93 h0 M20 -94 h0"/>
  if is_asleep {
    <path d="M-2 -101 q3 3 6 0 M12 -101 q3 3 6 0 M7 -88 h3"/>
  } else {
    <path stroke-width="4.5" d="M1 -101 h0 M15 -101 h0"/>
    <path d="M2 -91 q6 7 12 0"/>
  }
}
