// The list of tales, any of which can be played at any time.
import ../art/prizes { PrizeArt }
import ../progress
import ../rules/tales { tales }
import ../show
import ../words/names { capital }

pub view Playbill(on.choose: Int) {
  <ol>
    for index, tale in tales key index {
      is_won = progress.has_won(tale.prize)
      <li>
        <button
          class="plain"
          class.won={is_won}
          aria-label="{tale.title}{if is_won { ", won" } else { "" }}"
          aria-current={index == show.tale_index}
          on.click={on.choose(index)}
        >
          <svg class="art" viewBox="-52 -96 104 100" aria-hidden="true">
            <PrizeArt prize={tale.prize}/>
          </svg>
          <b>"{index + 1}. {tale.title}"</b>
          <small>
            if is_won {
              "{capital(tale.prize.noun)} is won"
            } else {
              "{tale.road.size} stops to {tale.prize.noun}"
            }
          </small>
        </button>
      </li>
    }
  </ol>
}
