// The things, each of which fits in a square of 64.
import ../rules/things { Item, Thing }
import ./siblings { Keepsake }

// Where an enchanted elder still wears their bow or their cap.
table crown_of(thing: Thing) -> (Int, Int) {
  :goose       => (-13, -56)
  :goat        => (-19, -47)
  :frog        => (0, -36)
  :stone       => (-8, -33)
  :candle      => (-9, -30)
  :key         => (-17, -34)
  :gingerbread => (0, -55)
  :beanstalk   => (0, -56)
  else         => (0, -42)
}

pub view ItemArt(item: Item) {
  <ThingArt thing={item.thing}/>
  if item.elder is some(elder) {
    (x, y) = crown_of(item.thing)
    <g transform="translate({x} {y}) scale(0.55)" stroke-width="3"><Keepsake elder={elder}/></g>
  }
}

// A small picture to go beside words.
pub view Token(item: Item) {
  <svg class="token art" viewBox="-34 -64 68 68" aria-hidden="true"><ItemArt item={item}/></svg>
}

pub view ThingArt(thing: Thing) {
  <g data-thing={thing.name}><Drawing thing={thing}/></g>
}

view Drawing(thing: Thing) {
  match thing {
    :loaf => {
      <path fill="#d9994b" d="M-28 -3 Q-34 -32 0 -33 Q34 -32 28 -3 Q0 2 -28 -3Z"/>
      <path stroke="#fbe6b8" stroke-width="3.5" d="M-15 -16 l6 -9 M-3 -16 l6 -10 M9 -16 l6 -9"/>
    }
    :cheese => {
      <path fill="#f2c243" d="M-27 0 V-20 L27 -26 V0Z"/>
      <path fill="#fbe08a" d="M-27 -20 L8 -40 Q22 -36 27 -26Z"/>
      <path stroke="#bf8a1e" stroke-width="7" d="M-14 -9 h0 M2 -15 h0 M16 -8 h0"/>
    }
    :honey => {
      <path fill="#c9703a" d="M-13 0 Q-30 -20 -15 -36 H15 Q30 -20 13 0Z"/>
      <path fill="#ffc933" d="M-18 -43 H18 V-34 Q14 -22 9 -31 Q4 -10 -2 -30 Q-9 -22 -12 -32 H-18Z"/>
      <path stroke-width="3.5" d="M4 -43 L14 -57"/>
    }
    :apple => {
      <path fill="#b3233a" d="M0 -36 Q-24 -46 -23 -20 Q-18 4 0 -2 Q18 4 23 -20 Q24 -46 0 -36Z"/>
      <path fill="#7fae5a" d="M0 -36 L2 -48 M2 -44 Q10 -56 19 -48 Q12 -40 2 -44"/>
      <path fill="#fffaec" stroke="none" d="M-5 -10 v-5 a10 9 0 1 1 10 0 v5Z"/>
      <path stroke-width="4.5" d="M-4 -22 h0 M4 -22 h0"/>
    }
    :gingerbread => {
      <path
        fill="#b9763c"
        d="M-7 -37 a11 11 0 1 1 14 0 L22 -36 q7 6 0 11 L11 -23 L19 -6 q-2 9 -10 5 L0 -13 L-9 -1 q-8 4 -10 -5 L-11 -23 L-22 -25 q-7 -5 0 -11Z"
      />
      <path
        stroke="#fffaec"
        stroke-width="3"
        d="M-4 -48 h0 M4 -48 h0 M-3 -41 q3 -3 6 0 M0 -30 h0 M0 -22 h0"
      />
    }
    :coin => {
      <circle fill="#f2c243" cy="-19" r="19"/>
      <circle stroke="#bf8a1e" cy="-19" r="14"/>
      <path fill="#bf8a1e" stroke="none" d="M-7 -13 l-2 -12 l6 5 l3 -7 l3 7 l6 -5 l-2 12Z"/>
    }
    :key => {
      <path fill="#b9c2c9" d="M-8 -24 H30 V-5 H24 V-11 H20 V-5 H14 V-17 H-8Z"/>
      <path
        fill="#b9c2c9"
        fill-rule="evenodd"
        d="M-31 -20 a14 14 0 1 0 0 -0.1Z M-23 -20 a6 6 0 1 0 0 -0.1Z"
      />
    }
    :candle => {
      <path fill="#fffaec" d="M-7 -6 V-38 H7 V-6Z"/>
      <path fill="#d9a13b" d="M-19 -9 H19 Q14 0 0 0 Q-14 0 -19 -9Z M19 -9 a5 5 0 1 0 -4 -8"/>
      <path fill="#ffb52e" d="M0 -39 Q-12 -46 1 -62 Q11 -46 0 -39Z"/>
    }
    :ball => {
      <circle fill="#f7d460" cy="-21" r="21"/>
      <path stroke="#c8452f" stroke-width="4" d="M-18 -29 Q0 -18 19 -26 M-17 -13 Q0 -4 17 -11"/>
    }
    :goose => {
      <path stroke="#d9722b" stroke-width="3" d="M0 -12 V0 h-6 M9 -12 V0 h-6"/>
      <path fill="#f29a38" d="M-20 -54 L-32 -48 L-19 -46Z"/>
      <path
        fill="#ffffff"
        d="M-21 -52 Q-16 -62 -7 -54 Q-3 -46 -7 -34 Q10 -38 29 -38 Q28 -8 2 -9 Q-22 -10 -18 -32 Q-14 -42 -20 -46Z"
      />
      <path d="M-2 -26 Q8 -14 19 -28"/>
      <path stroke-width="3" d="M-14 -52 h0"/>
    }
    :goat => {
      <path fill="#d9b98a" d="M-19 -48 Q-14 -64 -2 -56 Q-10 -56 -12 -46Z"/>
      <path
        fill="#ece3d3"
        d="M-31 -34 L-22 -48 L-11 -47 L-5 -33 H22 L29 -42 L27 -26 V0 H22 L18 -14 H-4 L-7 0 H-12 L-16 -30 L-23 -29 L-26 -19 L-29 -29Z"
      />
      <path stroke-width="3" d="M-20 -40 h0 M-12 -44 l8 3"/>
    }
    :frog => {
      <path fill="#4f8a4b" d="M-28 0 L-22 -4 Q-32 -22 -14 -20 H14 Q32 -22 22 -4 L28 0Z"/>
      <path
        fill="#7cbb55"
        d="M-14 0 Q-24 -18 -17 -28 a8 8 0 1 1 13 -4 h8 a8 8 0 1 1 13 4 Q24 -18 14 0Z M-11 -19 Q0 -25 11 -19"
      />
      <path stroke-width="4.5" d="M-12 -34 h0 M12 -34 h0"/>
    }
    :stone => {
      <path fill="#a3a5a8" d="M-31 0 L-27 -22 L-12 -34 L14 -33 L28 -20 L31 0Z"/>
      <path d="M-13 -19 h6 M5 -19 h6 M-6 -8 q5 -4 10 0"/>
    }
    :beanstalk => {
      <path stroke="#356b38" stroke-width="6" d="M0 -2 Q-12 -16 0 -30 T0 -58"/>
      <path
        fill="#7cbb55"
        d="M-4 -14 Q-14 -32 -27 -20 Q-18 -8 -4 -14Z M3 -32 Q16 -46 27 -33 Q16 -22 3 -32Z M3 -46 Q-6 -60 -19 -50 Q-10 -39 3 -46Z"
      />
    }
  }
}
