import ./things { plain }

fn scene_at(place: Place) -> Scene { Scene { place, spell: :frog, folk: Folk { who: :owl } } }

test "a cave needs a candle, either in hand or on the ground" {
  cave = scene_at(:cave)
  expect not cave.is_passable([]) and not cave.is_passable([plain(:key)])
  expect cave.is_passable([plain(:candle)])
  expect Scene { ..cave, items: [plain(:candle)] }.is_passable([])
}

test "a river is crossed by a whole bridge or a stone" {
  bridged = Scene { ..scene_at(:river), fixture: :bridge }
  broken = Scene { ..bridged, is_broken: true }
  expect bridged.is_passable([]) and not broken.is_passable([])
  expect Scene { ..broken, items: [plain(:stone)] }.is_passable([])
}

test "a guard stands aside only when paid and not angry" {
  troll = Folk { who: :troll, role: :guard, wish: :coin }
  expect troll.bars_the_way() and troll.asks_for(:coin) and not troll.asks_for(:key)
  expect not Folk { ..troll, wish: none }.bars_the_way()
  expect Folk { ..troll, wish: none, is_angry: true }.bars_the_way()
  expect not Folk { ..troll, is_angry: true }.asks_for(:coin)
}

test "anger wakes a sleeper and silences a coaxer" {
  giant = Folk { who: :giant, role: :sleeper }
  wolf = Folk { who: :wolf, role: :coaxer }
  expect giant.bars_the_way() and not Folk { ..giant, is_angry: true }.bars_the_way()
  expect wolf.is_coaxing() and not Folk { ..wolf, is_angry: true }.is_coaxing()
}
