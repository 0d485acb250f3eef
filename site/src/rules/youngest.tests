import ./scene { Folk, Place }
import ./things { plain }

const kindly: Habits = [:gathers, :gives, :trusts]
const fox = Folk { who: :fox, role: :guard, wish: :goose }
const agnes_the_goose = Item { thing: :goose, elder: :agnes }

fn stop(place: Place, folk: Folk = Folk { who: :owl }, items: List<Item> = []) -> Scene {
  Scene { place, spell: :frog, folk, items }
}

test "habits are tried once each, in the order that they're displayed" {
  road = [stop(:wood, folk: fox, items: [plain(:goose)])]
  expect set_out(kindly, road, []).ending == :all_home
  expect set_out([:gives, :gathers, :trusts], road, []).ending == :stopped(0)
}

test "a temptation does nothing without its habit" {
  road = [stop(:meadow), stop(:wood, folk: Folk { who: :wolf, role: :coaxer })]
  expect set_out(kindly, road, []).ending == :stopped(1)
  expect set_out([:gathers, :gives, :naps], road, []).ending == :all_home
}

test "the basket is carried from stop to stop" {
  journey = set_out(kindly, [stop(:meadow, items: [plain(:key)]), stop(:gate), stop(:cave)], [])
  expect journey.beats.map(beat => beat.event) == [
    :arrives,
    :acts(Act { habit: :gathers, gained: [plain(:key)] }),
    :passes,
    :arrives,
    :passes,
    :arrives,
    :is_blocked,
  ]
}

test "an elder who's given away isn't rescued, and the first goose in is the first out" {
  expect set_out(kindly, [stop(:wood, folk: fox)], [agnes_the_goose, plain(:goose)]).ending
    == :prize_without([:agnes])
  expect set_out(kindly, [stop(:wood, folk: fox)], [plain(:goose), agnes_the_goose]).ending
    == :all_home
}

test "an elder who's eaten isn't rescued" {
  road = [stop(:cottage, items: [Item { thing: :gingerbread, elder: :bruno }])]
  expect set_out([:nibbles, :gathers, :gives], road, []).ending == :prize_without([:bruno])
}

test "the road ahead makes no difference" (
  habits: Habits,
  here: Scene,
  ahead: List<Scene>,
  basket: List<Item>,
) {
  alone = set_out(habits, [here], basket).beats
  expect set_out(habits, [here] + ahead, basket).beats.filter(beat => beat.at == 0) == alone
}
