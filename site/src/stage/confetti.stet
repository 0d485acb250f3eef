// Paper leaves, which fall once for a happy ending.

pub view Confetti() {
  <div class="confetti">
    // Stepping by odd amounts scatters them well enough, with no need for chance.
    for i in 0..48 {
      <i
        style.left="{i * 37 % 100}%"
        style.animation-delay="{i * 173 % 2400}ms"
        style.rotate="{i * 7 % 30 - 15}deg"
      ></i>
    }
  </div>
}
