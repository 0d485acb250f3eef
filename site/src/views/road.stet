// The whole road as it stands, with a card for each stop.
import ../art/props { Token }
import ../rules/scene { Scene }
import ../rules/things { plain }
import ../show
import ../words/facts { facts }
import ../words/names { a }

pub view Road() {
  <ol class="road" aria-label="The road">
    for at, scene in show.road key at { <Stop at={at} scene={scene}/> }
  </ol>
}

view Stop(at: Int, scene: Scene) {
  <li class="stop paper" class.in-view={at == show.in_view}>
    <h3>
      <button
        class="plain"
        aria-label="Look at the {scene.place.title}"
        aria-pressed={at == show.in_view}
        on.click={show.look_at(at)}
      >
        "{at + 1}. {scene.place.title}"
      </button>
    </h3>
    <ul>
      for sentence in facts(scene) { <li>{sentence}</li> }
    </ul>
    if show.telling.elder is not none {
      <p class="spell"><Token item={plain(scene.spell)}/> "Fail here: become {a(scene.spell)}"</p>
    }
  </li>
}
