import ./elders { Move, Telling }
import ./habits { Habit }
import ./things { Elder }
import ./youngest { Ending }

// Every way to play on from here, until `elders` more have failed.
pub fn playings(telling: Telling, elders: Int) -> List<List<Move>> {
  if elders == 0 { return [[]] }
  var found = List<List<Move>>()
  for move in telling.moves() {
    var next = telling
    next.play(move)
    for rest in playings(next, if move is :blunder(_) { elders - 1 } else { elders }) {
      found.push([move] + rest)
    }
  }

  found
}

fn ending(tale: Tale, moves: [Move]) -> Ending {
  tale.journey(tale.after(moves) else panic("a move isn't allowed")).ending
}

// Where and how each elder fails, whatever they pocketed on the way.
fn failures(moves: [Move]) -> List<Move> { moves.filter(move => move is not :pocket(_)) }

// How many pairs of failures win, and how many there are.
fn odds(tale: Tale) -> (Int, Int) {
  all = playings(tale.begin(), 2)
  (
    Set.of(all.filter(moves => tale.is_won_by(moves)).map(failures)).size,
    Set.of(all.map(failures)).size,
  )
}

test "a tale's answer wins" {
  tale = tales[each(0..7)]
  expect ending(tale, tale.answer) == :all_home
}

test "the youngest can't win on an untouched road, or after only one failure" {
  tale = tales[each(0..7)]
  expect ending(tale, []) is :stopped(_)
  expect playings(tale.begin(), 1).all(moves => ending(tale, moves) != :all_home)
}

// These were found by this search. If one changes, a tale has got easier or harder.
test "few pairs of failures work" {
  expect tales.map(odds) == [(3, 101), (1, 75), (2, 154), (1, 117), (4, 243), (1, 238), (1, 295)]
}

// Each is how many ways to play bring both elders home, win the prize at a price, or stop Pip.
test "every way to play is counted by its ending" {
  tallies = tales.map(tale => {
    endings = playings(tale.begin(), 2).map(moves => ending(tale, moves))
    (
      endings.count(it => it == :all_home),
      endings.count(it => it is :prize_without(_)),
      endings.count(it => it is :stopped(_)),
    )
  })

  expect tallies == [
    (6, 0, 268), (1, 0, 157), (6, 0, 581), (1, 0, 330), (10, 0, 1800), (1, 10, 600), (3, 0, 5421),
  ]
}

test "every tale has its own prize, three different habits and two hints" {
  expect tales.size == 7 and Set.of(tales.map(tale => tale.prize)).size == 7
  expect tales.all(tale => Set.of(tale.habits).size == 3 and tale.hints.size == 2)
}

test "with the elders' jobs exchanged, the giant gets Bruno for his supper" {
  exchanged: List<Move> = [:walk_on, :walk_on, :walk_on, :blunder(:smash), :blunder(:smash)]
  expect ending(one_goose_too_many, exchanged) == :prize_without([:bruno])
}

test "each displayed habit comes into play in some telling of its tale" {
  tale = tales[each(0..7)]
  var seen = Set<Habit>()
  for moves in playings(tale.begin(), 2) {
    for beat in tale.journey(tale.after(moves) else panic("a move isn't allowed")).beats {
      if beat.event is :acts(act) { seen.add(act.habit) }
    }
  }

  expect seen == Set.of(tale.habits)
}

// The rescue takes away everything that bears an elder's name, so no tale may start with any.
test "however a tale is played, each elder ends up in just one place" {
  tale = tales[each(0..7)]
  for moves in playings(tale.begin(), 2) {
    telling = tale.after(moves) else panic("a move isn't allowed")
    everything = telling.road.flat_map(scene => scene.items + scene.used_up) + telling.spellbound
    for elder in Elder.all {
      expect everything.count(item => item.elder == some(elder)) == 1
    }
  }
}
