// The list of tales, any of which can be played at any time.
import storage
import ../art/prizes { PrizeArt }
import ../bookmarks
import ../progress
import ../rules/tale { TaleId }
import ../rules/tales { tales }
import ../show
import ../storage_keys { telling_prefix }
import ../words/names { capital }
import ./fireside { Fireside }

table spoken_marks(is_won: Bool, is_half_told: Bool) -> Str {
  true  | true  => ", won, half told"
  true  | false => ", won"
  false | true  => ", half told"
  false | false => ""
}

pub view Playbill(on.choose: TaleId) {
  // Nothing is played in this tab while the list is open, but it may be in another.
  var half_told = bookmarks.half_told()
  live other_tabs =
    storage.watch(telling_prefix, on.outside_change: @half_told = bookmarks.half_told())

  <ol>
    for index, tale in tales key index {
      is_won = progress.wins.has(tale.id())
      is_half_told = @half_told.any(other => other.id() == tale.id())
      <li>
        <button
          class="plain"
          class.won={is_won}
          aria-label="{tale.title}{spoken_marks(is_won, is_half_told)}"
          aria-current={tale.id() == show.tale.id()}
          on.click={on.choose(tale.id())}
        >
          <svg class="art" viewBox="-52 -96 104 100" aria-hidden="true">
            <PrizeArt prize={tale.prize}/>
          </svg>
          <b>"{index + 1}. {tale.title}"</b>
          <small>
            if is_won {
              "{capital(tale.prize.noun)} is won"
            } else {
              "{tale.road.size} stops to {tale.prize.noun}"
            }
            if is_half_told { " · " <span class="half-told">"half told"</span> }
          </small>
        </button>
      </li>
    }
  </ol>
  <Fireside half_told={@half_told} on.choose={on.choose(:fireside(value))}/>
}
