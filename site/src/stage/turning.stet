// The tree's turning, which follows the show a moment behind.
import ../show

// The stop that faces the audience. It's a fraction while the tree is between two.
pub var facing = F64(show.in_view)

pub live is_turning = @facing != F64(show.in_view)

task turn_the_tree {
  restart on show.in_view

  (from, to) = (@facing, F64(show.in_view))
  if from != to and not Window.matches_media("(prefers-reduced-motion: reduce)") {
    milliseconds = 750.0 + 250.0 * (to - from).abs()
    began = await Window.next_frame()
    loop {
      progress = (await Window.next_frame() - began) / milliseconds
      if progress >= 1.0 { break }
      @facing = from + (to - from) * progress * progress * (3.0 - 2.0 * progress)
    }
  }

  @facing = to
}
