// The tellings that many page tests start from, with their buttons written out by hand. Each needs
// its tale to be on, at the opening card. To prepare one leaves Pip ready to set out and win.
import test_tabs { BrowserTab }
import ./pressing { play, send_elders, watch_pip }

pub fn prepare_the_wolf(tab: BrowserTab) {
  send_elders(tab, "Walk on, Call the wolf a lapdog", "Walk on, Walk on, Drop the coin")
}

pub fn win_the_wolf(tab: BrowserTab) {
  prepare_the_wolf(tab)
  watch_pip(tab)
}

// Both elders are geese, and Pip goes off with the wolf.
pub fn lose_the_wolf(tab: BrowserTab) { play(tab, "Drop the cheese", "Drop the coin") }

pub const stone_turns = ("Walk on, Drop the key", "Walk on, Walk on, Bounce the bed to splinters")

pub fn prepare_the_stone(tab: BrowserTab) { send_elders(tab, stone_turns.0, stone_turns.1) }

pub fn win_the_stone(tab: BrowserTab) {
  prepare_the_stone(tab)
  watch_pip(tab)
}
