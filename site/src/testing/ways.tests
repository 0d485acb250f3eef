// The ways to play a tale, and where each leads. The search for fireside tales has its own
// reckoning, which this is a check on, so neither may use the other.
import ../rules/elders { Move, Telling }
import ../rules/tale { Tale }
import ../rules/youngest { Journey }

// Every way to play on from here, until `elders` more have failed.
pub fn playings(telling: Telling, elders: Int) -> List<List<Move>> {
  if elders == 0 { return [[]] }
  var found = List<List<Move>>()
  for move in telling.moves() {
    var next = telling
    next.play(move)
    for rest in playings(next, if move is :blunder(_) { elders - 1 } else { elders }) {
      found.push([move] + rest)
    }
  }

  found
}

pub fn telling_after(tale: Tale, moves: [Move]) -> Telling {
  tale.after(moves) else panic("a move isn't allowed")
}

pub fn walk_after(tale: Tale, moves: [Move]) -> Journey { tale.journey(telling_after(tale, moves)) }

// Where and how each elder fails, whatever they pocketed on the way.
pub fn pair(moves: [Move]) -> List<Move> { moves.filter(move => move is not :pocket(_)) }

// For each kind of ending, the way to it on which Pip carries the most. A full basket takes more
// room, and so moves the prompter's card the furthest.
pub fn fullest_walks(tale: Tale) -> List<List<Move>> {
  walks = playings(tale.begin(), 2).map(moves => (moves, walk_after(tale, moves)))
  by_ending = [
    walks.filter(((_, walk)) => walk.ending == :all_home),
    walks.filter(((_, walk)) => walk.ending is :prize_without(_)),
    walks.filter(((_, walk)) => walk.ending is :stopped(_)),
  ]

  by_ending.filter_map(alike => {
    alike.max_by(((_, walk)) => walk.beats.map(beat => beat.basket.size).max() else 0)?.0
  })
}
