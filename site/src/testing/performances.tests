// Performances at each point of a tale, for the tests of the rules.
import ../rules/elders { Move }
import ../rules/performance { Performance }
import ../rules/tale { Tale }

// Plays the moves, sending out whoever is next.
pub fn after(tale: Tale, moves: [Move]) -> Performance {
  var performance = Performance(tale)
  performance.send_out()
  for move in moves {
    performance.play(move)
    performance.send_out()
  }

  performance
}

fn at_the_curtain(tale: Tale, moves: [Move]) -> Performance {
  var performance = after(tale, moves)
  performance.skip_to_end()
  performance
}

// Agnes is back at the first stop, after those moves ended badly.
pub fn retrying(tale: Tale, lost: [Move]) -> Performance {
  var performance = at_the_curtain(tale, lost)
  performance.retry_agnes()
  performance
}

pub const two_insults: List<Move> = [:blunder(:offend), :blunder(:offend)]

// Every performance that can be reached from this one by pressing on.
pub fn onward_from(performance: Performance) -> List<Performance> {
  var next = List<Performance>()
  for move in performance.telling().moves() {
    var played = performance
    played.play(move)
    next.push(played)
  }

  var sent = performance, stepped = performance
  sent.send_out()
  stepped.next_beat()
  [performance] + (next + [sent, stepped]).filter(it => it != performance).flat_map(onward_from)
}
