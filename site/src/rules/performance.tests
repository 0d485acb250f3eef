import ../testing/performances { after, onward_from, retrying, two_insults }
import ../testing/ways { playings }
import ./tales { tales }
import ./things { plain }

test "a move is ignored before Agnes is sent out, or if it isn't allowed" {
  var performance = Performance(tales[0])
  performance.play(:walk_on)
  performance.send_out()
  performance.play(:blunder(:drop(plain(:coin))))
  expect performance.moves.is_empty() and performance.phase == :choosing
}

test "a retelling goes back past the pocketing and walking that led to a failure" {
  var performance = after(tales[4], tales[4].answer)
  expect performance.phase == :watching(0)
  performance.retell_from(:bruno)
  expect performance.moves == tales[4].answer[..6] and performance.telling().elder == some(:bruno)
  performance.retell_from(:agnes)
  expect performance.moves.is_empty() and performance.phase == :choosing
}

type Press =
  | send_out
  | send_as_before
  | play(pick: u8)
  | take_back
  | retell_from(Elder)
  | retry_agnes
  | next_beat
  | skip_to_end

// The page only offers some of these at a time, and here they come in any order.
test "whatever is pressed, the moves can be played again from the start" (presses: List<Press>) {
  tale = tales[each(0..7)]
  var performance = after(tale, tale.answer[..each(0, tale.answer.size)])
  for press in presses {
    match press {
      :send_out => performance.send_out()
      :send_as_before => performance.send_as_before()
      :play(pick) => {
        choices = performance.telling().moves() + tale.answer
        performance.play(choices[Int(pick) % choices.size])
      }
      :take_back => performance.take_back()
      :retell_from(elder) => performance.retell_from(elder)
      :retry_agnes => performance.retry_agnes()
      :next_beat => performance.next_beat()
      :skip_to_end => performance.skip_to_end()
    }

    expect tale.after(performance.moves) is not none
  }
}

test "a performance can be resumed exactly when some run of presses leads to it" {
  tale = tales[each(0, 1)]
  reached = onward_from(Performance(tale))
  places = Set.of(reached.map(it => (it.moves, it.phase)))
  phases: List<Phase> = [:prologue, :choosing, :enchanted, :curtain]
  beats = List.filled_by(20, i => Phase.watching(i - 1))

  // The first tale's moves are tried in the second too, where many aren't allowed.
  for moves in Set.of((reached + onward_from(Performance(tales[0]))).map(it => it.moves)) {
    for phase in phases + beats {
      expect (Performance.resume(tale, moves, phase) is not none) == places.has((moves, phase))
    }
  }

  expect reached.all(it => Performance.resume(tale, it.moves, it.phase) == some(it))
}

test "a performance isn't resumed with a move after the second failure, however many there are" {
  moves = List.filled(each(3, 200_000), Move.blunder(:offend))
  expect Performance.resume(tales[0], moves, :enchanted) is none
}

test "Agnes is only retried from an unhappy ending" {
  for before in onward_from(Performance(tales[0])) {
    var retried = copy before
    retried.retry_agnes()
    if before.phase == :curtain and before.journey().ending != :all_home {
      expect retried.moves.is_empty() and retried.phase == :choosing
      expect retried.remembered == some(before.moves)
    } else {
      expect retried == before
    }
  }
}

test "a turn stays remembered until the curtain falls on a happy ending" {
  for later in onward_from(retrying(tales[0], two_insults)) {
    expect later.remembered == if later.is_finished() { none } else { some(two_insults) }
  }
}

test "a turn is only resumed if it's from an unhappy ending of that tale" {
  reached = onward_from(Performance(tales[1]))
  lost = reached.filter(it => it.phase == :curtain and not it.is_finished()).map(it => it.moves)
  for moves in Set.of((reached + onward_from(Performance(tales[0]))).map(it => it.moves)) {
    resumed = Performance.resume(tales[1], [], :choosing, remembered: moves)
    expect (resumed is not none) == lost.has(moves)
  }

  endless = List.filled(200_000, Move.blunder(:offend))
  expect Performance.resume(tales[1], [], :choosing, remembered: endless) is none
}

test "no turn is resumed before Agnes first sets out, or at a happy ending" {
  expect Performance.resume(tales[0], [], :prologue, remembered: two_insults) is none
  expect Performance.resume(tales[0], tales[0].answer, :curtain, remembered: two_insults) is none
}

// Each move that Bruno made, with the stop where he made it.
fn brunos_deeds(tale: Tale, moves: [Move]) -> List<(Int, Move)> {
  var telling = tale.begin(), deeds = List<(Int, Move)>()
  for move in moves {
    if telling.elder == some(:bruno) { deeds.push((telling.at, move)) }
    telling.play(move)
  }

  deeds
}

test "whatever Agnes does instead, Bruno only does what he did before, and where he did it" {
  set_time_limit(120s)
  tale = tales[each(0..7)]
  losses = playings(tale.begin(), 2).filter(moves => not tale.is_won_by(moves))

  // One loss is taken for each turn that Bruno can have.
  for chosen, lost in Map.of(losses, moves => (brunos_deeds(tale, moves), moves)) {
    retried = retrying(tale, lost)
    for agnes in playings(tale.begin(), 1) {
      var performance = copy retried
      for move in agnes { performance.play(move) }
      performance.send_as_before()
      made = brunos_deeds(tale, performance.moves)
      expect performance.moves[..agnes.size] == agnes and made == chosen[..made.size]
      if chosen.get(made.size) is some((_, next)) {
        expect performance.phase == :choosing and not performance.telling().moves().has(next)
        expect performance.thwarted_move() == some(next)
      } else {
        expect performance.phase == :enchanted and performance.thwarted_move() is none
      }
    }
  }
}
