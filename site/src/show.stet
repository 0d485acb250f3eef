// The performance that's on, and where the player is looking.
import ./arrival
import ./bookmarks
import ./progress
import ./repertoire
import ./rules/elders { Move }
import ./rules/tale { TaleId }
import ./rules/things { Elder, Item }

// The stops are numbered from 0. Home comes before them, and the prize comes after.
pub const home = -1

var performance = bookmarks.reopen(arrival.tale_to_open())

// A walk that was under way comes back paused.
pub var is_paused = true

// A stop that the player has turned the tree to, away from the action.
var peek: Int? = none

pub live tale = @performance.tale

pub live moves = @performance.moves
pub live phase = @performance.phase
pub live telling = @performance.telling()
pub live journey = @tale.journey(@telling)

pub live before_last_move =
  @tale.after(@moves[..max(@moves.size - 1, 0)]) else panic("only allowed moves are stored")

pub live can_send_as_before = @performance.can_send_as_before()
pub live thwarted_move = @performance.thwarted_move()

pub live beats = @performance.beats()

live tableau = @performance.tableau()

pub live road = @tableau.road
pub live basket = @tableau.basket
pub live rescued = @tableau.rescued

pub live action_at = match @phase {
  :prologue => home
  :choosing => @telling.at
  :enchanted => @before_last_move.at
  :watching(beat) => @journey.beats[beat].at
  :curtain => if @journey.ending is :stopped(at) { at } else { @road.size }
}

pub live in_view = @peek else @action_at

// What the traveler on stage is carrying.
pub live in_hand: List<Item> = match @phase {
  :choosing => @telling.pack
  :watching(_) | :curtain => @basket
  :prologue | :enchanted => []
}

pub live elders_at_home: List<Elder> = match (@phase, @telling.elder) {
  (:prologue, _) => [:agnes, :bruno]
  (:choosing, some(:agnes)) | (:enchanted, some(:bruno)) => [:bruno]
  else => []
}

// Takes up the latest telling of the tale that's on, which another page may have played since.
pub fn come_back() {
  claim bookmarks.keep never called and progress.award never called

  @performance = bookmarks.reopen(@tale)
  @peek = none
  arrival.mark_last_on(@tale.id())
}

pub fn open_tale(id: TaleId) {
  claim progress.award never called

  if id == @tale.id() and not @performance.is_finished() { return }
  @performance = bookmarks.reopen(repertoire.find(id))
  pause()
  save_and_stop_peeking()
}

pub fn send_out() {
  @performance.send_out()
  @is_paused = false
  save_and_stop_peeking()
}

pub fn send_as_before() {
  @performance.send_as_before()
  save_and_stop_peeking()
}

pub fn play(move: Move) {
  @performance.play(move)
  save_and_stop_peeking()
}

pub fn take_back() {
  @performance.take_back()
  save_and_stop_peeking()
}

pub fn tell_again() {
  @performance.retell_from(:agnes)
  save_and_stop_peeking()
}

pub fn retry_agnes() {
  @performance.retry_agnes()
  save_and_stop_peeking()
}

pub fn retry_bruno() {
  @performance.retell_from(:bruno)
  save_and_stop_peeking()
}

pub fn look_at(stop: Int) {
  @peek = if stop == @action_at { none } else { some(stop) }
  if @peek is not none { pause() }
}

pub fn pause() { @is_paused = true }

pub fn toggle_pause() {
  @is_paused = not @is_paused
  @peek = none
}

pub fn next_beat() {
  @performance.next_beat()
  award_if_won()
  save_and_stop_peeking()
}

pub fn skip_to_end() {
  @performance.skip_to_end()
  award_if_won()
  save_and_stop_peeking()
}

fn award_if_won() {
  if @performance.is_finished() { progress.award(@performance) }
}

// Every change that the player makes to the performance ends with this.
fn save_and_stop_peeking() {
  bookmarks.keep(@performance)
  arrival.mark_last_on(@tale.id())
  @peek = none
}
