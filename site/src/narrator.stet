// The narrator, who tells the story as it goes, and sets the pace of Pip's walk.
import ./show
import ./words/story

// The story so far, a sentence or two at a time.
pub live lines: List<Text> =
  [show.tale.opening] + story.tell_moves(show.tale, show.moves) + show.beats.map(story.tell_beat)

// What's said under the stage.
pub live line: Text = match show.phase {
  :choosing if show.moves.is_empty() or show.moves.last() is some(:blunder(_)) =>
    "{show.telling.elder?.title else ""} set out, and came to {story.place_name(show.road[0])}."
  :curtain if show.journey.ending is not :stopped(_) =>
    story.tell_ending(show.tale, show.journey.ending)
  else => @lines[@lines.size - 1]
}

task pace_the_walk {
  run while show.phase is :watching(_) and not show.is_paused
  restart on show.phase

  // Longer lines get more time to be read.
  await sleep(1200ms + 22ms * @line.size)
  show.next_beat()
}
