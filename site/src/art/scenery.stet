// What's painted on the two walls of a scene. Each runs from the tree at 0 out to 440.
import ../rules/scene { Place }
import ./shapes { At, scallops }

pub view LeftScenery(place: Place) {
  match place {
    :meadow => <At x={330.0} y={-40.0}><Windmill/></At>
    :orchard => <Grove/>
    :farm => <At x={310.0} y={-14.0}><House wall="#b9483a" roof="#6a5a55"/></At>
    :cottage => <At x={310.0} y={-14.0}><House wall="#f3dfb4" roof="#c98f45"/></At>
    :wood | :cave | :cliff => <Firs/>
    :river => <Reeds/>
    :crossroads | :briars => <At x={340.0} y={-30.0}><BareTree/></At>
    :gate => <At x={335.0} y={-60.0} size={0.7}><Castle/></At>
  }
}

pub view RightScenery(place: Place) {
  match place {
    :meadow | :cottage => <Flowers/>
    :orchard => <Grove/>
    :farm => <Haystacks/>
    :wood => <Firs/>
    :river => {
      <path
        fill="#6fb1cf"
        d="M250 -98 Q300 -70 262 -46 Q236 -24 226 0 H372 Q330 -26 322 -52 Q318 -80 276 -98Z"
      />
      <path stroke="#e8f6fb" d="M282 -66 h16 M272 -40 h26 M262 -16 h24 M306 -20 h22"/>
    }
    :crossroads => {
      <path fill="#59633f" d="M190 -40 Q280 -74 380 -50 Q440 -34 380 -16 Q250 -2 190 -40Z"/>
      <Reeds/>
    }
    :cave | :briars | :gate | :cliff => {}
  }
}

pub view House(wall: Literal, roof: Literal) {
  <g class="layer">
    <path fill="#a9796a" d="M34 -120 V-168 H54 V-110Z"/>
    <path fill={wall} d="M-72 0 V-92 H72 V0Z"/>
    <path fill={roof} d="M-90 -84 Q-50 -120 -36 -152 H30 Q50 -116 90 -84 Q0 -74 -90 -84Z"/>
    <path opacity="0.4" d="M-52 -94 l12 -28 M-22 -92 l6 -40 M10 -92 l-3 -40 M44 -92 l-12 -30"/>
    <path fill="#6b4430" d="M-50 0 V-42 A17 17 0 0 1 -16 -42 V0Z"/>
    <path fill="#ffd977" d="M12 -62 H50 V-28 H12Z M31 -62 V-28 M12 -45 H50"/>
  </g>
}

pub view Castle() {
  <g class="layer">
    <path fill="#efe0d0" d="M-24 -60 V-160 H24 V-60Z"/>
    <path
      fill="#e2cfc0"
      d="M-60 0 V-84 h15 v10 h15 v-10 h20 v10 h20 v-10 h20 v10 h15 v-10 h15 V0Z"
    />
    <path fill="#efe0d0" d="M-92 0 V-112 H-56 V0Z M56 0 V-112 H92 V0Z"/>
    <path
      fill="#b9483a"
      d="M-100 -112 l26 -50 l26 50Z M48 -112 l26 -50 l26 50Z M-32 -160 l32 -56 l32 56Z"
    />
    <path
      fill="#e9b949"
      d="M0 -216 v-22 l24 7 l-24 7 M-7 -116 v-18 a7 7 0 0 1 14 0 v18Z M-80 -76 v-14 a6 6 0 0 1 12 0 v14Z M68 -76 v-14 a6 6 0 0 1 12 0 v14Z"
    />
    <path fill="#6b4430" d="M-18 0 V-30 A18 18 0 0 1 18 -30 V0Z"/>
  </g>
}

view Windmill() {
  <g class="layer">
    <path fill="#f3dfb4" d="M-34 0 L-22 -96 H22 L34 0Z"/>
    <path fill="#b9483a" d="M-27 -96 Q0 -140 27 -96Z M-9 0 v-20 a9 9 0 0 1 18 0 v20Z"/>
    for angle in [25, 115, 205, 295] {
      <path
        fill="#fffaec"
        transform="translate(0 -100) rotate({angle})"
        d="M0 0 V-72 H17 V-18 H0 M0 -36 H17 M0 -54 H17"
      />
    }
  </g>
}

view Firs() {
  for i, (x, y, size) in [
    (200.0, -52.0, 0.6), (385.0, -30.0, 1.15), (300.0, -14.0, 0.95), (130.0, -16.0, 0.55),
  ]
      key i {
    <At x={x} y={y} size={size}>
      <g class="layer">
        <path fill="#6b4430" d="M-6 0 V-24 H6 V0Z"/>
        <path
          fill={if i % 2 == 0 { "#2f5d4c" } else { "#3f7558" }}
          d="M0 -170 L26 -116 H14 L38 -70 H22 L46 -20 H-46 L-22 -70 H-38 L-14 -116 H-26Z"
        />
      </g>
    </At>
  }
}

view Grove() {
  for i, (x, y, size) in [(230.0, -56.0, 0.7), (350.0, -20.0, 1.1)] key i {
    <At x={x} y={y} size={size}>
      <g class="layer">
        <path fill="#86583a" d="M-9 0 L-5 -60 H5 L9 0Z"/>
        <path fill="#7fae5a" d={scallops(0.0, -88.0, 46.0, 36.0, 9)}/>
        for j, (across, up) in [(-24, -84), (0, -106), (24, -90), (4, -72)] key j {
          <circle fill="#d1453b" stroke-width="1.4" cx={across} cy={up} r="6"/>
        }
      </g>
    </At>
  }
}

view BareTree() {
  <path
    class="layer"
    fill="#54413d"
    d="M-16 0 Q-2 -50 -10 -84 L-52 -116 L-70 -112 L-54 -124 L-58 -150 L-44 -122 L-6 -102 L2 -172 L10 -134 L30 -152 L11 -120 L10 -88 L50 -104 L60 -132 L58 -100 L12 -72 Q10 -30 20 0Z"
  />
}

view Haystacks() {
  for i, (x, y, size) in [(270.0, -44.0, 0.7), (360.0, -16.0, 1.0)] key i {
    <At x={x} y={y} size={size}>
      <path class="layer" fill="#ecc45f" d="M-52 0 Q-48 -84 0 -92 Q48 -84 52 0Z M0 -92 v-16"/>
      <path stroke="#b1832c" d="M-30 -14 l4 -24 M-8 -44 l2 -26 M18 -16 l-2 -26 M26 -50 l-6 -16"/>
    </At>
  }
}

pub view Flowers() {
  for i, (x, y) in [(120.0, -12.0), (215.0, -8.0), (290.0, -20.0), (345.0, -6.0), (400.0, -18.0)]
      key i {
    <At x={x} y={y} size={0.7}>
      <path fill="#4f8a4b" d="M0 0 V-50 M0 -10 Q4 -32 20 -32 Q18 -12 0 -10"/>
      <path
        fill={if i % 2 == 0 { "#fffaec" } else { "#e8745f" }}
        d={scallops(0.0, -58.0, 8.0, 8.0, 6)}
      />
      <circle fill="#e9b949" cy="-58" r="6"/>
    </At>
  }
}

view Reeds() {
  for x in [170, 196, 386, 412] {
    <g transform="translate({x} -4) rotate({x % 13 - 6})">
      <path
        fill="#4f8a4b"
        d="M0 0 V-92 M0 0 Q-4 -40 -20 -58 Q-14 -24 0 0 Q8 -30 18 -44 Q14 -16 0 0"
      />
      <rect fill="#7a4a2c" x="-4.5" y="-84" width="9" height="26" rx="4.5"/>
    </g>
  }
}
