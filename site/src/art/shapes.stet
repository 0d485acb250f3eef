// Every drawing stands on its origin, so up is negative. Ten units are a hundredth of the stage.
import math { tau }

// An oval with a scalloped edge, for leaves, clouds and bushes.
pub fn scallops(x: F64, y: F64, width: F64, height: F64, bumps: Int) -> Text {
  var path = "M {x + width} {y}"
  for i in 1..=bumps {
    between = tau * (F64(i) - 0.5) / F64(bumps)
    end = tau * F64(i) / F64(bumps)
    path.add(" Q {on_oval(x, y, width + 16.0, height + 16.0, between)}")
    path.add(" {on_oval(x, y, width, height, end)}")
  }

  path + " Z"
}

pub fn star(x: F64, y: F64, outer: F64, inner: F64, points: Int) -> Text {
  corners = List.filled_by(points * 2, i => {
    radius = if i % 2 == 0 { outer } else { inner }
    on_oval(x, y, radius, radius, tau * (F64(i) / F64(points * 2) - 0.25))
  })

  "M {corners.join(" L ")} Z"
}

fn on_oval(x: F64, y: F64, width: F64, height: F64, angle: F64) -> Text {
  "{(x + width * angle.cos()).to_fixed(1)} {(y + height * angle.sin()).to_fixed(1)}"
}

// Moves a drawing to its place.
pub view At(x: F64, y: F64 = 0.0, size: F64 = 1.0, children: view()) {
  <g transform="translate({x} {y}) scale({size})">children()</g>
}

// Gives a drawing the pale margin that scissors leave, and a shadow. It's drawn once for the page.
pub view Scissors() {
  <svg width="0" height="0" aria-hidden="true" style.position="absolute">
    <filter
      id="cut"
      x="-30%"
      y="-30%"
      width="160%"
      height="160%"
      color-interpolation-filters="sRGB"
    >
      <feMorphology in="SourceAlpha" operator="dilate" radius="2.2" result="wider"/>
      <feFlood flood-color="#fffaec"/>
      <feComposite in2="wider" operator="in" result="margin"/>
      <feMerge><feMergeNode in="margin"/><feMergeNode in="SourceGraphic"/></feMerge>
      <feDropShadow dx="3" dy="2" stdDeviation="2" flood-color="#1c1210" flood-opacity="0.4"/>
    </filter>
  </svg>
}
