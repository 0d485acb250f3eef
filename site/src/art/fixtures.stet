// What can be broken, and what stands in the way.
import ../rules/scene { Fixture, Place }
import ./shapes { At, scallops }

const wood: Literal = "#a87648"

pub view FixtureArt(fixture: Fixture, is_broken: Bool) {
  <g data-fixture="{if is_broken { "broken" } else { "whole" }} {fixture.name}">
    <FixtureDrawing fixture={fixture} is_broken={is_broken}/>
  </g>
}

view FixtureDrawing(fixture: Fixture, is_broken: Bool) {
  match fixture {
    :bed => if is_broken { <BrokenBed/> } else { <Bed/> }
    :bridge => if is_broken {
      <path
        fill={wood}
        d="M-92 0 V-46 h8 V-32 L-50 -46 l-8 12 l14 4 L-70 0Z M92 0 V-46 h-8 V-32 L50 -46 l8 12 l-14 4 L70 0Z"
      />
    } else {
      <path
        stroke="#6b4430"
        stroke-width="5"
        d="M-88 0 V-46 Q0 -108 88 -46 V0 M-46 -32 V-68 M0 -42 V-77 M46 -32 V-68"
      />
      <path fill={wood} d="M-92 0 V-14 Q0 -78 92 -14 V0 H72 Q0 -54 -72 0Z"/>
    }
    :coop => if is_broken {
      <path fill={wood} d="M-46 0 L-50 -44 l8 -6 L-36 -8 H20 L44 -34 l7 6 L32 0Z"/>
      <path fill="#b9483a" d="M-30 -6 L6 -40 L30 -8 L20 -4 L5 -24 L-20 0Z"/>
    } else {
      <path
        stroke="#6b4430"
        stroke-width="4"
        d="M-40 0 V-66 M-20 0 V-66 M0 0 V-66 M20 0 V-66 M40 0 V-66 M-42 -2 H42"
      />
      <path fill="#b9483a" d="M-52 -64 L0 -98 L52 -64Z"/>
    }
    :crock => if is_broken {
      <path
        fill="#6f93b5"
        d="M-20 0 Q-34 -14 -32 -34 l12 12 l10 -14 l10 18 l12 -10 l8 10 L18 0Z M30 0 l8 -18 l18 18Z M-56 0 l4 -12 l14 12Z"
      />
    } else {
      <path fill="#6f93b5" d="M-20 0 Q-48 -44 -18 -68 V-76 H18 V-68 Q48 -44 20 0Z"/>
      <path fill={wood} d="M-24 -76 Q0 -94 24 -76Z"/>
      <circle fill="#fffaec" cy="-36" r="23"/>
    }
    :signpost => {
      <path fill={wood} d="M-5 0 V-122 H5 V0Z"/>
      <g
        transform={
          if is_broken { "translate(26 -16) rotate(160)" } else { "translate(4 -98) rotate(-9)" }
        }
      >
        <path fill="#f3dfb4" d="M-48 -14 H38 L56 0 L38 14 H-48Z"/>
        <text class="lettering" y="5" font-size="15">"This way"</text>
      </g>
    }
  }
}

view Bed() {
  <path fill={wood} d="M-66 0 V-74 q6 -12 12 0 V-24 H54 V-52 q6 -12 12 0 V0 H54 V-12 H-54 V0Z"/>
  <path fill="#fffaec" d="M-54 -24 V-52 Q-36 -64 -20 -48 V-24Z"/>
  <path fill="#d9695a" d="M-26 -18 V-46 Q14 -56 54 -42 V-18Z"/>
  <path stroke="#fffaec" d="M-6 -47 V-20 M14 -48 V-20 M34 -45 V-20 M-24 -33 H52"/>
}

view BrokenBed() {
  <path
    fill={wood}
    d="M-66 0 L-50 -66 l12 2 L-46 -34 L-4 -8 l-8 8 L-49 -22 L-54 0Z M66 0 L58 -50 l-11 2 L50 -30 L8 -8 l8 8 L52 -18 L54 0Z"
  />
  <path fill="#d9695a" d="M-30 -28 L0 -12 L36 -28 L30 -8 L14 0 L2 -5 L-14 0Z"/>
  <path
    fill="#fffaec"
    d="M-14 -44 q8 -14 18 -10 q-4 12 -18 10Z M18 -58 q12 -6 18 2 q-10 6 -18 -2Z"
  />
}

// It's open when the thing that the place needs is at hand.
pub view Obstacle(place: Place, is_open: Bool) {
  <g data-obstacle={if is_open { "open" } else { "shut" }}>
    <ObstacleDrawing place={place} is_open={is_open}/>
  </g>
}

view ObstacleDrawing(place: Place, is_open: Bool) {
  match place {
    :cave => {
      <path fill="#7c7f92" d="M-104 0 L-92 -92 L-58 -132 L-36 -184 L20 -204 L72 -170 L104 -96 V0Z"/>
      <path d="M-58 -132 l24 -8 M20 -204 l6 40 l26 12"/>
      <path
        fill={if is_open { "#ffd977" } else { "#15121f" }}
        d="M-50 0 Q-54 -120 12 -126 Q76 -118 72 0Z"
      />
      if not is_open {
        <path stroke="#ffe9a3" stroke-width="5" d="M0 -76 h0 M14 -76 h0 M36 -40 h0 M46 -40 h0"/>
      }
    }
    :gate => {
      <path
        fill="#c9bba8"
        d="M-100 0 V-150 h24 v14 h20 v-28 h28 v14 h14 v-14 h28 v14 h14 v-14 h28 v28 h20 v-14 h24 V0Z M-100 -90 h30 M-88 -50 h28 M70 -100 h30 M62 -44 h26"
      />
      <path
        fill={if is_open { "#ffe9b8" } else { "#7a4a2c" }}
        d="M-50 0 V-80 A50 50 0 0 1 50 -80 V0Z"
      />
      if is_open {
        <path
          fill="#7a4a2c"
          d="M-50 0 V-80 Q-48 -108 -30 -112 V-10Z M50 0 V-80 Q48 -108 30 -112 V-10Z"
        />
      } else {
        <path d="M0 0 V-130 M-25 0 V-122 M25 0 V-122"/>
        <path fill="#e9b949" d="M-14 -74 h28 v30 h-28Z M0 -64 v11"/>
      }
    }
    :briars => for side in [-1, 1] {
      <At x={F64(side * if is_open { 84 } else { 40 })} size={if is_open { 0.6 } else { 1.0 }}>
        <Briar/>
      </At>
    }
    :cliff => {
      <path
        fill="#8d8f9e"
        d="M-76 0 L-60 -80 L-70 -120 L-48 -200 L-54 -250 H96 V0Z M-60 -80 l50 -14 M-48 -200 l44 16 l10 34 M40 -110 l56 -14 M20 -40 l30 -20"
      />
      <path
        fill="#f0f4f2"
        d="M-60 -250 Q20 -272 96 -256 V-228 l-24 -10 l-22 14 l-26 -14 l-26 10 l-22 -12 l-30 6Z"
      />
    }
    else => {}
  }
}

view Briar() {
  <path fill="#39493c" d={scallops(0.0, -76.0, 50.0, 70.0, 13)}/>
  <path
    stroke="#a08a62"
    stroke-width="4"
    d="M-24 0 Q44 -50 -14 -86 Q-52 -128 8 -142 M26 0 Q-52 -40 14 -82 Q50 -104 24 -128 M2 -26 l12 4 M-14 -86 l-14 6 M-28 -118 l-12 -6 M14 -82 l14 6 M-12 -44 l-14 2"
  />
  for i, (x, y) in [(-26, -62), (26, -52), (4, -114)] key i {
    <circle fill="#d9536b" cx={x} cy={y} r="9"/>
    <path stroke-width="1.2" d="M{x - 3} {y} a3 3 0 1 1 3 4"/>
  }
}
