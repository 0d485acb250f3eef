// The buttons along the top, and the leaflets that they open.
import icons { Icon }
import widgets/dialog
import ../music_box
import ../progress
import ../rules/tales { tales }
import ../show
import ./leaflets { Hints, Rules, Storybook }
import ./playbill { Playbill }

pub table Leaflet | title: Str {
  playbill        | "Seven tales"
  rules           | "How to fail"
  hints           | "A whisper from the wings"
  storybook       | "The story so far"
}

var leaflet: Leaflet? = none

// Pip waits while the player is reading.
pub fn open(wanted: Leaflet) {
  show.pause()
  @leaflet = wanted
}

pub view Menu() {
  <nav>
    <button aria-label="Tales" on.click={open(:playbill)}>
      <Icon name={icons.book_open}/>
      "Tales"
      <small>"{progress.won_of_the_seven}/{tales.size}"</small>
    </button>
    <button on.click={open(:rules)}><Icon name={icons.scroll_text}/> "Rules"</button>
    <button on.click={open(:hints)}><Icon name={icons.lightbulb}/> "Hint"</button>
    <button on.click={open(:storybook)}><Icon name={icons.feather}/> "Story"</button>
    <button aria-label="Music" aria-pressed={music_box.is_on} on.click={music_box.toggle()}>
      <Icon name={if music_box.is_on { icons.volume_2 } else { icons.volume_x }}/>
    </button>
  </nav>
  if @leaflet is some(shown) { <Opened shown={shown}/> }
}

view Opened(shown: Leaflet) {
  <dialog.Dialog class="leaflet" aria-label={shown.title} on.close={@leaflet = none}>
    <header>
      <h2>{shown.title}</h2>
      <button class="ghost icon" aria-label="Close" on.click={@leaflet = none}>
        <Icon name={icons.x}/>
      </button>
    </header>
    match shown {
      :rules => <Rules/>
      :hints => <Hints/>
      :storybook => <Storybook/>
      :playbill => <Playbill
        on.choose={
          @leaflet = none
          show.open_tale(value)
        }
      />
    }
  </dialog.Dialog>
}
