// The tree opens like a pop-up book. Each scene is a third of a turn, between two of its pages.
import ../art/tree { HalfTree, Hills }

pub view Wedge(left: view(), right: view(), has_river: Bool = false, children: view()) {
  <svg class="floor art" viewBox="-440 -440 880 880">
    <path fill="var(--ground)" stroke="none" d="M0 -8 L-384 214 A440 440 0 0 0 384 214Z"/>
    <path
      stroke="var(--path)"
      stroke-width="84"
      stroke-linecap="butt"
      d="M-322 186 A372 372 0 0 0 322 186"
    />
    <path
      stroke="#00000030"
      stroke-width="5"
      stroke-dasharray="16 24"
      d="M-322 186 A372 372 0 0 0 322 186"
    />
    if has_river {
      <path
        fill="#6fb1cf"
        d="M196 113 L322 186 Q350 230 322 300 A440 440 0 0 1 164 408 Q214 280 196 113Z"
      />
    }
  </svg>
  <svg class="wall left art" viewBox="-440 -380 440 380">
    <g transform="scale(-1 1)"><Hills/> left() <HalfTree/></g>
  </svg>
  <svg class="wall right art" viewBox="0 -380 440 380"><Hills/> right() <HalfTree/></svg>
  children()
}

// A figure that stands on the floor, x to the right of the trunk and z in front of it.
pub view Cutout(x: F64, z: F64, width: F64, height: F64, children: view(), ...svg) {
  <div class="stand" style.z-index="{z.round()}">
    <svg
      class="cutout art"
      viewBox="{-width / 2.0} {-height} {width} {height}"
      style.width="{width / 10.0}cqw"
      style.translate="{(x - width / 2.0) / 10.0}cqw 0 {z / 10.0}cqw"
      ...
    >
      <g filter="url(#cut)">children()</g>
    </svg>
  </div>
}
