import widgets/toasts
import ./address
import ./arrival
import ./back_and_forward
import ./bookmarks
import ./narrator
import ./progress
import ./repertoire
import ./setting_out { Sight }
import ./show
import ./stage/theater { Theater }
import ./views/cast { Cast }
import ./views/habits { Habits }
import ./views/menu { Menu }
import ./views/prompt { Prompt }
import ./views/road { Road }

// Nothing is saved but by `save_win`, whose callers have to prove that the tale was won, and by
// `keep` and `mark_last_on`, which are proved never to write over a win.
claim never uses Storage.set except [progress.save_win, bookmarks.keep, arrival.mark_last_on]

live address_bar = address.naming(show.tale.number)
live history = back_and_forward.watch(on.leave: show.pause(), on.come_back: show.come_back())

view Page() {
  <main class="light">
    <header>
      <h1>"The Youngest Always Wins"</h1>
      <TaleTitle/>
      <Menu/>
    </header>
    <div class="playhouse">
      <Theater/>
      <Cast/>
      <Narration/>
    </div>
    <div class="cards">
      <Habits/>
      <Prompt/>
    </div>
    <Road/>
    <toasts.ToastList/>
  </main>
}

view TaleTitle() {
  <p class="tale-title">
    match show.tale.id() {
      :classic(prize) => "Tale {repertoire.place_among_the_seven(prize) + 1}: {show.tale.title}"
      :fireside(number) => {
        <span>"Fireside tale {number}: {show.tale.title}"</span>
        if progress.wins.has(show.tale.id()) { " " <span class="badge">"won"</span> }
      }
    }
  </p>
}

view Narration() {
  <p
    id={Sight.narration.name}
    style.scroll-margin={Sight.narration.margin}
    class="narration paper"
    role="status"
  >
    {narrator.line}
  </p>
}
