// Things to read: the rules, the hints and the story so far.
import ../show
import ../words/story

pub view Rules() {
  <div class="reading">
    <p>
      "You play Agnes and then Bruno. Each walks the road and fails once, and is turned into something on the spot. "
      "Then Pip walks it alone. You win if Pip gets past every stop, and you both come home."
    </p>
    <h3 class="eyebrow">"The elders"</h3>
    <ul>
      <li>
        "You can pocket whatever is lying about, except a stone or a beanstalk. What you still hold when you fail vanishes with you."
      </li>
      <li>
        "You can slip past any folk, but a river, a cave, a gate, briars or a cliff stops you as it would anyone."
      </li>
      <li>
        <b>"Offend"</b>
        " someone, and they’re angry for good. They ask for nothing, a sleeper wakes, and a guard never lets Pip by."
      </li>
      <li>
        <b>"Spend"</b> " what someone asks for, and what they give for it falls to the ground."
      </li>
      <li><b>"Break"</b> " something, and it stays broken. Whatever was inside falls out."</li>
      <li><b>"Drop"</b> " something, and it lies there."</li>
      <li>
        "Whatever you become lies there too, as the newest thing on the ground. It works like any other, and can be carried, given away or eaten."
      </li>
    </ul>
    <h3 class="eyebrow">"The youngest"</h3>
    <ul>
      <li>
        "At each stop Pip tries the three habits once, in order, and then walks on if the way is open. Pip does nothing else, and never turns back."
      </li>
      <li>
        "A key, a candle or a goat opens the way whether it’s in the basket or on the ground."
      </li>
      <li>
        "If two things in the basket would do as a gift, Pip gives the one that went in first."
      </li>
      <li>
        "The prize breaks every spell, but can’t bring back an elder who was eaten or given away."
      </li>
    </ul>
  </div>
}

// Each press gives away a little more, and the last gives the whole answer.
pub view Hints() {
  var shown = 1

  <div class="reading" aria-live="polite">
    for i, hint in show.tale.hints key i {
      if i < @shown { <p class="hint">{hint}</p> }
    }
    if @shown <= show.tale.hints.size {
      <button on.click={@shown += 1}>
        if @shown < show.tale.hints.size { "Another hint" } else { "Just tell me" }
      </button>
    } else {
      <ol class="answer">
        for i, line in story.tell_moves(show.tale, show.tale.answer) key i { <li>{line}</li> }
      </ol>
    }
  </div>
}

pub view Storybook() {
  <div class="reading storybook">
    <h3>{show.tale.title}</h3>
    <p>{show.tale.opening}</p>
    if not show.moves.is_empty() { <p>{story.tell_moves(show.tale, show.moves).join(" ")}</p> }
    if not show.beats.is_empty() { <p>{show.beats.map(story.tell_beat).join(" ")}</p> }
    if show.phase == :curtain {
      <p>{story.tell_ending(show.tale, show.journey.ending)}</p>
    } else {
      <p><i>"The rest is still to be told."</i></p>
    }
  </div>
}
