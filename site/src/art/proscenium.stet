// The parts of the theater that don't turn. They're drawn on a stage of 1000 by 560.
import ./shapes { scallops, star }

pub view Sky() {
  <svg class="full art" viewBox="0 0 1000 560">
    <path stroke="#fffaec" stroke-width="1" opacity="0.7" d="M845 0 V110 M140 0 V130 M190 0 V130"/>
    <g class="layer sun">
      <path fill="#f2a93b" d={star(845.0, 125.0, 50.0, 34.0, 14)}/>
      <circle fill="#ffd977" cx="845" cy="125" r="30"/>
      <path d="M830 121 q5 5 10 0 M850 121 q5 5 10 0 M837 136 q8 7 16 0"/>
    </g>
    <g class="layer moon">
      <path fill="#fff3c4" d="M845 85 A42 42 0 1 1 812 150 A36 36 0 0 0 845 85Z"/>
      for i, (x, y) in [
        (112.0, 205.0), (225.0, 185.0), (900.0, 205.0), (690.0, 225.0), (330.0, 230.0),
      ]
          key i {
        <path fill="#ffe9a3" stroke="none" d={star(x, y, 9.0, 4.0, 5)}/>
      }
    </g>
    <path class="layer" fill="var(--cloud)" d={scallops(165.0, 130.0, 46.0, 18.0, 9)}/>
  </svg>
}

pub view Proscenium() {
  <svg class="full art" viewBox="0 0 1000 560">
    <Wing/>
    <g transform="translate(1000 0) scale(-1 1)"><Wing/></g>
    <g class="layer">
      for x in 0..1000 by 100 {
        <path fill="#b5382f" d="M{x} 10 v14 q50 34 100 0 v-14Z"/>
        <path stroke="#e9b949" stroke-width="3" stroke-dasharray="1 6" d="M{x + 6} 23 q44 26 88 0"/>
      }
      <path fill="#e9b949" d="M-2 -2 H1002 V14 H-2Z"/>
      <path fill="#fffaec" d="M452 -2 H548 V22 Q548 40 500 50 Q452 40 452 22Z"/>
      <path fill="#e9b949" d="M480 32 l-4 -22 l14 10 l10 -14 l10 14 l14 -10 l-4 22Z"/>
    </g>
    <path fill="#e9b949" d="M-2 550 H1002 V562 H-2Z"/>
    for x in 100..1000 by 100 {
      <path
        fill="#f7d98a"
        stroke-width="1.5"
        d="M{x - 15} 550 a15 13 0 0 1 30 0Z M{x} 550 v-13 M{x} 550 l-9 -10 M{x} 550 l9 -10"
      />
    }
  </svg>
}

view Wing() {
  <g class="layer">
    <path fill="#b5382f" d="M10 0 H112 Q104 190 40 300 Q66 420 62 556 H10Z"/>
    <path stroke="#7e211f" d="M84 20 Q80 180 34 294 M56 20 Q58 170 30 290 M34 312 Q48 430 42 550"/>
    <path fill="#e9b949" d="M16 290 Q34 300 48 290 L48 302 Q34 314 16 304Z"/>
    <path fill="#f3dfb4" d="M-2 0 H22 V560 H-2Z"/>
    <path stroke="#c49a4c" d="M7 30 V540 M14 30 V540"/>
  </g>
}
