// How far a tale has been played. Only the elders' moves are stored, and the road and the
// youngest's walk are worked out from them, so what's shown can't drift from the rules.
import ./elders { Move, Telling }
import ./tale { Tale, failures_in }
import ./youngest { Journey }

pub type Phase = prologue | choosing | enchanted | watching(beat: Int) | curtain

// A retelling starts from Agnes's turn or from Bruno's.
pub type FailuresKept = Int where 0 <= it <= 1

pub type Performance {
  pub readonly tale: Tale,
  pub readonly moves: List<Move>,
  pub readonly phase: Phase,
}
  // No move comes after the second failure.
  claim @moves.is_empty() or failures_in(@moves[..@moves.size - 1]) < 2
  // The player only chooses while an elder has yet to fail, and Pip only walks once both have.
  claim match @phase {
    :prologue => @moves.is_empty()
    :choosing => failures_in(@moves) < 2
    :enchanted => @moves.last() is some(:blunder(_))
    :watching(_) | :curtain => failures_in(@moves) == 2
  }
  // The beat that's being watched is one of the walk's.
  claim if @phase is :watching(beat) { has_beat(@tale, @moves, beat) }
  // Moves can be taken back from the end, but never changed. One is only added while an elder is
  // choosing, and if it's allowed, so none is made once Pip has set out.
  claim every method {
    @tale == old @tale
      and (is_start_of(@moves, old @moves)
        or (old @phase == :choosing
          and @moves.last() is some(move)
          and @moves == old @moves + [move]
          and (old self).telling().allows(move)))
  }

spec fn has_beat(tale: Tale, moves: [Move], beat: Int) -> Bool {
  if tale.after(moves) returns some(telling) {
    if tale.journey(telling) returns journey { 0 <= beat < journey.beats.size }
  }
}

pub spec fn is_start_of(start: [Move], moves: [Move]) -> Bool {
  start.size <= moves.size and start == moves[..start.size]
}

pub fn Performance.new(take tale: Tale) -> Performance {
  claim result.tale == tale and result.phase == :prologue

  Performance { tale, moves: [], phase: :prologue }
}

pub fn Performance.telling(self) -> Telling {
  claim @tale.after(@moves) == some(result)

  @tale.after(@moves) else panic("only allowed moves are stored")
}

pub fn Performance.journey(self) -> Journey { @tale.journey(@telling()) }

// Sends out whoever is next.
pub fn Performance.send_out(edit self) {
  claim @moves == old @moves
  claim @phase == match old @phase {
    :prologue | :enchanted => if failures_in(@moves) == 2 { Phase.watching(0) } else { :choosing }
    else => old @phase
  }

  if @phase is not (:prologue | :enchanted) { return }
  @phase = if @telling().elder is none { :watching(0) } else { :choosing }
}

pub fn Performance.play(edit self, move: Move) {
  claim if old @phase == :choosing and (old self).telling().allows(move) {
    @moves == old @moves + [move]
      and @phase == if move is :blunder(_) { Phase.enchanted } else { :choosing }
  } else {
    self == old self
  }

  if @phase != :choosing or not @telling().allows(move) { return }
  @moves.push(move)
  @phase = if move is :blunder(_) { :enchanted } else { :choosing }
}

pub fn Performance.take_back(edit self) {
  claim if old @moves.is_empty() {
    self == old self
  } else {
    @moves == (old @moves)[..old @moves.size - 1] and @phase == :choosing
  }

  if @moves.is_empty() { return }
  @phase = :choosing
  _ = @moves.pop()
}

// Goes back to where an elder sets out, keeping this many failures.
pub fn Performance.retell(edit self, failures_kept: FailuresKept) {
  claim @phase == :choosing and is_start_of(@moves, old @moves)
  claim failures_in(@moves) == min(failures_kept, failures_in(old @moves))
  claim @moves.last() is none | some(:blunder(_))

  @phase = :choosing
  while @moves.count(move => move is :blunder(_)) > failures_kept
      or @moves.last() is some(:walk_on | :pocket(_)) {
    _ = @moves.pop()
  }
}

pub fn Performance.next_beat(edit self) {
  claim @moves == old @moves
  claim @phase == match old @phase {
    :watching(beat) if beat == @tale.journey(@telling()).beats.size - 1 => Phase.curtain
    :watching(beat) => :watching(beat + 1)
    else => old @phase
  }

  :watching(beat) = @phase else return
  @phase = if beat + 1 < @journey().beats.size { :watching(beat + 1) } else { :curtain }
}

pub fn Performance.skip_to_end(edit self) {
  claim @moves == old @moves
  claim @phase == if old @phase is :watching(_) { Phase.curtain } else { old @phase }

  if @phase is :watching(_) { @phase = :curtain }
}
