import ../testing/ways { pair, playings, telling_after, walk_after }
import ./elders { Move }
import ./habits { Habit }
import ./things { Elder }

// How many pairs of failures win, and how many there are.
fn odds(tale: Tale) -> (Int, Int) {
  all = playings(tale.begin(), 2)
  (Set.of(all.filter(moves => tale.is_won_by(moves)).map(pair)).size, Set.of(all.map(pair)).size)
}

test "a tale's answer wins" {
  tale = tales[each(0..7)]
  expect walk_after(tale, tale.answer).ending == :all_home
}

test "the youngest can't win on an untouched road, or after only one failure" {
  tale = tales[each(0..7)]
  expect walk_after(tale, []).ending is :stopped(_)
  expect playings(tale.begin(), 1).all(moves => walk_after(tale, moves).ending != :all_home)
}

// These were found by this search. If one changes, a tale has got easier or harder.
test "few pairs of failures work" {
  expect tales.map(odds) == [(3, 101), (1, 75), (2, 154), (1, 117), (4, 243), (1, 238), (1, 295)]
}

// Each is how many ways to play bring both elders home, win the prize at a price, or stop Pip.
test "every way to play is counted by its ending" {
  tallies = tales.map(tale => {
    endings = playings(tale.begin(), 2).map(moves => walk_after(tale, moves).ending)
    (
      endings.count(it => it == :all_home),
      endings.count(it => it is :prize_without(_)),
      endings.count(it => it is :stopped(_)),
    )
  })

  expect tallies == [
    (6, 0, 268), (1, 0, 157), (6, 0, 581), (1, 0, 330), (10, 0, 1800), (1, 10, 600), (3, 0, 5421),
  ]
}

test "every tale has its own prize, three different habits and two hints" {
  expect tales.size == 7 and Set.of(tales.map(tale => tale.prize)).size == 7
  expect tales.all(tale => Set.of(tale.habits).size == 3 and tale.hints.size == 2)
}

test "with the elders' jobs exchanged, the giant gets Bruno for his supper" {
  exchanged: List<Move> = [:walk_on, :walk_on, :walk_on, :blunder(:smash), :blunder(:smash)]
  expect walk_after(one_goose_too_many, exchanged).ending == :prize_without([:bruno])
}

test "each displayed habit comes into play in some telling of its tale" {
  tale = tales[each(0..7)]
  var seen = Set<Habit>()
  for moves in playings(tale.begin(), 2) {
    for beat in walk_after(tale, moves).beats {
      if beat.event is :acts(act) { seen.add(act.habit) }
    }
  }

  expect seen == Set.of(tale.habits)
}

// The rescue takes away everything that bears an elder's name, so no tale may start with any.
test "however a tale is played, each elder ends up in just one place" {
  tale = tales[each(0..7)]
  for moves in playings(tale.begin(), 2) {
    telling = telling_after(tale, moves)
    everything = telling.road.flat_map(scene => scene.items + scene.used_up) + telling.spellbound
    for elder in Elder.all {
      expect everything.count(item => item.elder == some(elder)) == 1
    }
  }
}
