// The tellings that many page tests start from, with their buttons written out by hand.
import test_tabs { BrowserTab, open_tab }
import ./pressing { play, press, send_elders, watch_pip }
import ./reading { expect_stopped_at, heading }

// Those that are named for a tale need it to be on, at its opening card. To prepare one leaves Pip
// ready to set out and win.
pub fn prepare_the_wolf(tab: BrowserTab) {
  send_elders(tab, "Walk on, Call the wolf a lapdog", "Walk on, Walk on, Drop the coin")
}

pub fn win_the_wolf(tab: BrowserTab) {
  prepare_the_wolf(tab)
  watch_pip(tab)
}

// Both elders are geese, and Pip goes off with the wolf.
pub fn lose_the_wolf(tab: BrowserTab) { play(tab, "Drop the cheese", "Drop the coin") }

pub const stone_turns = ("Walk on, Drop the key", "Walk on, Walk on, Bounce the bed to splinters")

pub fn prepare_the_stone(tab: BrowserTab) { send_elders(tab, stone_turns.0, stone_turns.1) }

pub fn win_the_stone(tab: BrowserTab) {
  prepare_the_stone(tab)
  watch_pip(tab)
}

pub const water_turns = (
  "Pocket the poisoned apple, Pocket the coin, Walk on, Walk on, Drop the coin",
  "Walk on, Walk on, Walk on, Walk on, Shout up the giant’s nose",
)

pub fn win_the_water(tab: BrowserTab) { play(tab, water_turns.0, water_turns.1) }

// Opens the page in a browser where an older version saved these prizes in its list.
pub fn with_older_list(prizes: [Str]) -> BrowserTab {
  tab = open_tab("/")
  tab.store(:local, "prizes", `{"prizes":["` + prizes.join(`","`) + `"]}`)
  tab.reload()
  tab
}

// Bruno's turn is the right one for The Wolf and the Toll, and Agnes's isn't.
pub fn lose_by_agnes() -> BrowserTab {
  tab = open_tab("/")
  play(tab, "Mock the crow’s singing", "Walk on, Walk on, Drop the coin")
  expect_stopped_at(tab, "wood")
  tab
}

// It's opened from what the page saved before any turn was remembered.
pub fn prize_at_a_price() -> BrowserTab {
  tab = open_tab("/")
  tab.store(:local, "last-on", "egg")
  tab.store(
    :local,
    "telling/egg",
    `{"moves":["walk_on","walk_on","walk_on",{"blunder":"smash"},{"blunder":"smash"}],`
      + `"phase":"curtain"}`,
  )
  tab.reload()
  expect heading(tab) == "A prize, at a price"
  tab
}

pub fn ready_to_send_pip(width: Int, height: Int) -> BrowserTab {
  tab = open_tab("/")
  tab.resize(width, height)
  tab.set_frame_rate(4)
  prepare_the_wolf(tab)
  tab
}

pub fn agnes_at_the_wood() -> BrowserTab {
  tab = open_tab("/")
  press(tab, ["Send Agnes out", "Walk on"])
  tab
}

pub fn make_six_moves_for_the_water(tab: BrowserTab) {
  press(tab, ["Tales", "The Water of Life", "Send Agnes out", "Pocket the poisoned apple"])
  press(tab, [
    "Pocket the coin", "Walk on", "Walk on", "Drop the coin", "Send Bruno out", "Walk on",
  ])
}

pub fn make_agnes_a_stepping_stone(tab: BrowserTab) {
  press(tab, ["Tales", "The Stepping Stone", "Send Agnes out", "Walk on", "Drop the key"])
}
