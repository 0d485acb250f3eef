// Half of the paper tree, with its fold along x = 0. Its colors come from the scene that it's in.
import ./shapes { scallops }

const crown = scallops(0.0, -278.0, 272.0, 78.0, 30)

const clumps: List<Text> = [
  scallops(196.0, -258.0, 74.0, 36.0, 11),
  scallops(112.0, -302.0, 84.0, 38.0, 12),
  scallops(0.0, -318.0, 66.0, 38.0, 10),
]

// Each is x, y and a tilt.
const leaves: List<(Int, Int, Int)> = [
  (22, -330, -50), (66, -298, 20), (98, -322, -20), (132, -292, 30), (158, -312, -10),
  (160, -256, -30), (196, -274, 10), (228, -250, 40), (104, -250, 60), (40, -268, -70),
]

const fruit: List<(Int, Int)> = [
  (34, -300), (124, -316), (100, -280), (188, -240), (240, -268), (128, -214),
]

pub view Hills() {
  <path fill="var(--far)" d="M-2 -92 Q90 -150 190 -112 T440 -128 V4 H-2Z"/>
  <path fill="var(--near)" d="M-2 -48 Q120 -86 230 -48 T440 -60 V4 H-2Z"/>
}

pub view HalfTree() {
  <g class="layer"><path fill="var(--deep-leaf)" d={crown}/></g>
  <g class="layer">
    <path
      fill="#86583a"
      d="M-2 2 H60 Q26 -14 24 -70 Q22 -140 42 -174 Q90 -200 175 -236 L168 -250 Q96 -218 52 -204 Q72 -250 96 -285 L82 -292 Q52 -245 24 -214 L12 -296 H-2Z"
    />
    <path
      stroke="#5d3a26"
      d="M11 -20 Q8 -60 12 -96 M13 -118 Q12 -160 26 -186 M30 -8 Q19 -24 18 -44"
    />
  </g>
  for clump in clumps {
    <g class="layer"><path fill="var(--leaf)" d={clump}/></g>
  }
  for i, (x, y, tilt) in leaves key i {
    <path
      fill="var(--pale-leaf)"
      stroke="none"
      transform="translate({x} {y}) rotate({tilt})"
      d="M-11 0 Q0 -10 11 0 Q0 10 -11 0Z"
    />
  }
  for i, (x, y) in fruit key i {
    <circle fill="var(--fruit)" stroke-width="1.4" cx={x} cy={y} r="6"/>
  }
}
