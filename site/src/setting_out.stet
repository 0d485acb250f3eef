// Brings Pip's walk into sight as it begins. On a phone the button is far below the stage, where
// the walk would play unseen. It's tested in layout.tests.
import browser
import ./show

// What's scrolled to, in order. Each one's element takes its id and its scroll margin from here.
// A page scrolls by whole pixels, which would leave a hair of the first two outside the window,
// and a puppet needs room to bob.
pub table Sight | margin: Literal {
  stage         | "0.5px"
  narration     | "0.5px"
  traveler      | "2cqw"
}

pub action send_pip_out() {
  skip if running

  scrolled_to = window.scroll_y
  show.send_out()
  await next_draw()

  // Pause has taken the focus, and may have scrolled the page to itself.
  window.scroll_to(window.scroll_x, scrolled_to)

  // Each scrolls no further than it must, so if they don't all fit, the later ones win.
  for sight in Sight.all { Window.scroll_into_view(sight.name) }
}
