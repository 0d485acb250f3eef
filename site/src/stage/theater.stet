// The toy theater. It only illustrates: all that matters is also said in words on the cards.
import icons { Icon }
import ../art/proscenium { Proscenium, Sky }
import ../art/shapes { Scissors }
import ../setting_out { Sight }
import ../show
import ../words/story
import ./confetti { Confetti }
import ./ends { Home, JourneysEnd }
import ./stop { Stop }
import ./traveler { Traveler }
import ./turning

// The sides of the tree that can be seen: one at rest, and two while it turns.
live first_side = turning.facing.floor().to_int_clamped(show.home, 99)
live last_side = turning.facing.ceil().to_int_clamped(show.home, 99)

// Names the colors of a side, which are in looks.css.
fn look_of(side: Int) -> Literal {
  if side == show.home { return "home" }
  if show.road.get(side) is some(scene) { scene.place.name } else { "prize" }
}

fn describe(side: Int) -> Text {
  if side == show.home { return "home" }
  if show.road.get(side) is some(scene) { story.place_name(scene) } else { show.tale.prize.noun }
}

pub view Theater() {
  <div class="theater">
    <Scissors/>
    <div
      id={Sight.stage.name}
      style.scroll-margin={Sight.stage.margin}
      class="stage look-{look_of(show.in_view)}"
      role="img"
      aria-label="The paper tree, turned to {describe(show.in_view)}"
    >
      <Sky/>
      <Tree/>
      <Traveler/>
      if show.rescued.size == 2 { <Confetti/> }
      <Proscenium/>
    </div>
    <button
      class="crank back"
      aria-label="Turn the tree back"
      disabled={show.in_view == show.home}
      on.click={show.look_at(show.in_view - 1)}
    >
      <Icon name={icons.chevron_left}/>
    </button>
    <button
      class="crank onward"
      aria-label="Turn the tree on"
      disabled={show.in_view == show.road.size}
      on.click={show.look_at(show.in_view + 1)}
    >
      <Icon name={icons.chevron_right}/>
    </button>
  </div>
}

view Tree() {
  <div class="tree" style.--turn="rotateY({turning.facing * -120.0}deg)">
    <div class="turntable rim"></div>
    <div class="turntable"></div>
    for side in @first_side..=@last_side { <Side side={side}/> }
  </div>
}

view Side(side: Int) {
  <div
    class="side look-{look_of(side)}"
    class.nearer={F64(side) == turning.facing.round()}
    style.--side="rotateY({side * 120}deg)"
  >
    if side == show.home {
      <Home elders={show.elders_at_home} has_pip={show.beats.is_empty()}/>
    } else if show.road.get(side) is some(scene) {
      <Stop scene={scene} carried={if side == show.action_at { show.in_hand } else { [] }}/>
    } else {
      <JourneysEnd prize={show.tale.prize} elders={show.rescued} has_pip={show.action_at == side}/>
    }
  </div>
}
