import ./tales { tales }
import ./things { plain }

// Plays the moves, sending out whoever is next.
pub fn after(tale: Tale, moves: [Move]) -> Performance {
  var performance = Performance(tale)
  performance.send_out()
  for move in moves {
    performance.play(move)
    performance.send_out()
  }

  performance
}

test "a move is ignored before Agnes is sent out, or if it isn't allowed" {
  var performance = Performance(tales[0])
  performance.play(:walk_on)
  performance.send_out()
  performance.play(:blunder(:drop(plain(:coin))))
  expect performance.moves.is_empty() and performance.phase == :choosing
}

test "a retelling goes back past the pocketing and walking that led to a failure" {
  var performance = after(tales[4], tales[4].answer)
  expect performance.phase == :watching(0)
  performance.retell(1)
  expect performance.moves == tales[4].answer[..6] and performance.telling().elder == some(:bruno)
  performance.retell(0)
  expect performance.moves.is_empty() and performance.phase == :choosing
}

type Press = send_out | play(pick: u8) | take_back | retell(FailuresKept) | next_beat | skip_to_end

// The page only offers some of these at a time, and here they come in any order.
test "whatever is pressed, the moves can be played again from the start" (presses: List<Press>) {
  tale = tales[each(0..7)]
  var performance = after(tale, tale.answer[..each(0, tale.answer.size)])
  for press in presses {
    match press {
      :send_out => performance.send_out()
      :play(pick) => {
        choices = performance.telling().moves() + tale.answer
        performance.play(choices[Int(pick) % choices.size])
      }
      :take_back => performance.take_back()
      :retell(failures_kept) => performance.retell(failures_kept)
      :next_beat => performance.next_beat()
      :skip_to_end => performance.skip_to_end()
    }

    expect tale.after(performance.moves) is not none
  }
}
