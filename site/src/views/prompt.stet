// The prompter's card, which always holds whatever the player can do next.
import ../art/prizes { PrizeArt }
import ../art/props { ItemArt }
import ../art/shapes { At, star }
import ../narrator
import ../progress
import ../repertoire
import ../rules/elders { Failure }
import ../rules/tale { Tale }
import ../rules/tales { tales }
import ../rules/things { Elder }
import ../setting_out
import ../show
import ../words/names { a }
import ../words/story
import ./menu

pub view Prompt() {
  // When a pressed button goes away, the focus falls back on this card.
  <section class="prompt paper" aria-label="What happens next" tabindex="-1">
    match show.phase {
      :prologue => <Prologue/>
      :choosing => <Choices/>
      :enchanted => <Enchanted/>
      :watching(_) => <Watching/>
      :curtain => <Curtain/>
    }
  </section>
}

view Prologue() {
  (heading, words) = opening_words(show.tale, not progress.wins.is_empty())

  <h2>{heading}</h2>
  <p>{words}</p>
  <PrizePortrait/>
  <button class="primary" on.click={show.send_out()}>"Send Agnes out"</button>
}

// The first tale explains the game. So does a fireside tale until something has been won, since
// someone who follows a link to one may never have seen the first.
fn opening_words(tale: Tale, has_won_any: Bool) -> (Text, Text) {
  prize = tale.prize.noun
  explanation =
    "Walk Agnes and then Bruno down the road, and choose where and how each comes to grief. "
      + "Leave just the right mess, and Pip will blunder through it to {prize} and rescue you both."

  reminder =
    "Pip is after {prize} this time. Read the habits and the road, and plan your two failures."

  match tale.id() {
    id if id == tales[0].id() => ("The first two always fail", "That’s your job. {explanation}")
    :fireside(_) if not has_won_any => (tale.title, explanation)
    else => (tale.title, reminder)
  }
}

view Choices() {
  elder = show.telling.elder else return
  scene = show.telling.road[show.telling.at]
  moves = show.telling.moves()

  <header>
    <h2>"{elder.title} at {story.place_name(scene)}"</h2>
    <TakeBack/>
  </header>
  if show.thwarted_move is some(move) { <p class="thwarted">{story.tell_thwarted(move, scene)}</p> }
  <div class="errands">
    for move in moves.filter(move => move is :pocket(_)) key story.command(move, scene) {
      <button on.click={show.play(move)}>{story.command(move, scene)}</button>
    }
    if moves.has(:walk_on) {
      <button class="primary" on.click={show.play(:walk_on)}>"Walk on"</button>
    } else if show.telling.at + 1 == show.road.size {
      <p class="dead-end">"This is the last stop, and no elder ever gets the prize."</p>
    } else if scene.place.needs is some(needed) {
      <p class="dead-end">"{elder.title} can’t go on without {a(needed)}."</p>
    }
  </div>
  <h3 class="eyebrow">"Fail here, and become {a(scene.spell)}"</h3>
  <div class="failures">
    for move in moves key story.command(move, scene) {
      :blunder(failure) = move else continue
      <button class="failure" aria-label={story.command(move, scene)} on.click={show.play(move)}>
        <b>{kind_of(failure)}</b>
        <span>{story.command(move, scene)}</span>
      </button>
    }
  </div>
}

table kind_of(failure: Failure) -> Str {
  :offend   => "Offend"
  :spend(_) => "Spend"
  :smash    => "Break"
  :drop(_)  => "Drop"
}

view TakeBack() {
  <button class="ghost small" disabled={show.moves.is_empty()} on.click={show.take_back()}>
    "Undo"
  </button>
}

view Enchanted() {
  elder = show.before_last_move.elder else return

  <header>
    <h2>"{elder.title} is {a(show.road[show.action_at].spell)}"</h2>
    <TakeBack/>
  </header>
  if show.telling.form_of(elder) is some(form) { <Portrait><ItemArt item={form}/></Portrait> }
  if show.telling.elder is some(next) {
    <p>"One down. {next.title} will find the road just as {elder.title} left it."</p>
    <div class="buttons">
      <button class="primary" autofocus on.click={show.send_out()}>"Send {next.title} out"</button>
      if show.can_send_as_before {
        <button on.click={show.send_as_before()}>"Send Bruno out as before"</button>
      }
    </div>
  } else {
    <p>"You’ve both done your worst. Now Pip sets out alone, and all you can do is watch."</p>
    <button class="primary" autofocus on.click={setting_out.send_pip_out()}>"Send Pip out"</button>
  }
}

view Portrait(children: view()) {
  <svg class="portrait art" viewBox="-50 -78 100 100" aria-hidden="true">
    <path fill="#f0dfb4" stroke="none" d={star(0.0, -28.0, 50.0, 44.0, 24)}/>
    children()
  </svg>
}

view PrizePortrait() {
  <Portrait><At x={0.0} y={3.0} size={0.72}><PrizeArt prize={show.tale.prize}/></At></Portrait>
}

view Watching() {
  <h2>"Pip walks alone"</h2>

  // The curtain's buttons are at the foot of the card, where a late press on these can't hit them.
  <div class="buttons pace">
    <button autofocus on.click={show.toggle_pause()}>
      if show.is_paused { "Play" } else { "Pause" }
    </button>
    <button on.click={show.next_beat()}>"Next"</button>
    <button on.click={show.skip_to_end()}>"Skip to the end"</button>
  </div>
  <ol class="walk" aria-label="Pip’s latest steps">
    for i in max(narrator.lines.size - min(show.beats.size, 4), 0)..narrator.lines.size {
      <li>{narrator.lines[i]}</li>
    }
  </ol>
}

view Curtain() {
  if show.journey.ending == :all_home { <HappyEnding/> } else { <SadEnding/> }
}

view HappyEnding() {
  <h2>"Happily ever after"</h2>
  <div class="fates"><PrizePortrait/></div>
  if show.tale.number is none and progress.won_of_the_seven == tales.size {
    <p>"That’s all seven prizes. Pip is the toast of the kingdom, and only you two know why."</p>
  } else {
    <p>"Two perfect failures. Pip has no idea, and will get all the credit."</p>
  }
  <div class="buttons">
    if repertoire.next_after(show.tale.id(), progress.wins) is some(next) {
      <button class="primary" on.click={show.open_tale(next)}>"Next tale"</button>
    } else {
      <button class="primary" on.click={menu.open(:playbill)}>"Choose a tale"</button>
    }
    <button on.click={show.tell_again()}>"Tell it again"</button>
  </div>
}

view SadEnding() {
  if show.journey.ending is :stopped(_) {
    <h2>"That’s not how the story goes"</h2>
    <p>{story.tell_ending(show.tale, show.journey.ending)}</p>
  } else {
    <h2>"A prize, at a price"</h2>
    <p>"Pip did very well out of it. But the tale is only won when both of you come home."</p>
  }
  <div class="fates">
    for elder in Elder.all {
      if not show.rescued.has(elder) and show.telling.form_of(elder) is some(form) {
        <Portrait><ItemArt item={form}/></Portrait>
      }
    }
  </div>
  <div class="buttons in-pairs">
    <button class="primary" on.click={show.tell_again()}>"Tell it again"</button>
    <button on.click={show.retry_agnes()}>"Retry only Agnes"</button>
    <button on.click={show.retry_bruno()}>"Retry only Bruno"</button>
    <button aria-label="Get a hint" on.click={menu.open(:hints)}>"Hint"</button>
  </div>
}
