// How far a tale has been played. Only the elders' moves are stored, and the road and the
// youngest's walk are worked out from them, so what's shown can't drift from the rules.
import json { Json }
import ./elders { Move, Telling }
import ./scene { Scene, nothing_undone }
import ./tableau { Tableau, all_but }
import ./tale { Tale, are_ordinary, failures_in }
import ./things { Elder, plain }
import ./youngest { Beat, Journey }

pub type Phase = prologue | choosing | enchanted | watching(beat: Int) | curtain
pub Phase is Json

pub type Performance {
  pub readonly tale: Tale,
  pub readonly moves: List<Move>,
  pub readonly phase: Phase,
  // The telling that "Retry only Agnes" was pressed at the end of. Only Bruno's turn is wanted, but
  // it takes Agnes's to show that a saved one could have been played in this tale.
  pub readonly remembered: List<Move>? = none,
}
  // No move comes after the second failure.
  claim @moves.is_empty() or failures_in(@moves[..@moves.size - 1]) < 2
  // However many moves are taken back, those that are left are all still allowed.
  claim every kept in 0..=@moves.size { can_be_replayed(@tale, @moves[..kept]) }
  // The player only chooses while an elder has yet to fail, and Pip only walks once both have.
  claim match @phase {
    :prologue => @moves.is_empty()
    :choosing => failures_in(@moves) < 2
    :enchanted => @moves.last() is some(:blunder(_))
    :watching(_) | :curtain => failures_in(@moves) == 2
  }
  // The beat that's being watched is one of the walk's.
  claim if @phase is :watching(beat) { has_beat(@tale, @moves, beat) }
  // What's remembered could have been played in this very tale, and ended badly there.
  claim if @remembered is some(lost) {
    failures_in(lost) == 2
      and lost.last() is some(:blunder(_))
      and (every kept in 0..=lost.size { can_be_replayed(@tale, lost[..kept]) })
      and is_lost(@tale, lost)
  }
  // Nothing is remembered as a tale opens afresh, or once it has ended happily.
  claim @remembered is none
    or (@phase != :prologue and (@phase != :curtain or is_lost(@tale, @moves)))
  // Only the moves of an ending that was on stage are ever remembered.
  claim every method {
    @remembered is none
      or @remembered == old @remembered
      or (old @phase == :curtain and @remembered == some(old @moves))
  }
  // Moves can be taken back from the end, but never changed. One is only added while an elder is
  // choosing, and if it's allowed, or else as Bruno is sent out, and then they're the start of his
  // remembered turn. So none is made once Pip has set out.
  claim every method {
    @tale == old @tale
      and (is_start_of(@moves, old @moves)
        or (old @phase == :choosing
          and @moves.last() is some(move)
          and @moves == old @moves + [move]
          and (old self).telling().allows(move))
        or (old @phase == :enchanted
          and failures_in(old @moves) == 1
          and old @remembered is some(lost)
          and is_start_of(old @moves, @moves)
          and is_start_of(@moves[old @moves.size..], brunos_turn(lost))))
  }

spec fn can_be_replayed(tale: Tale, moves: [Move]) -> Bool {
  if tale.after(moves) returns telling { telling is not none }
}

spec fn has_beat(tale: Tale, moves: [Move], beat: Int) -> Bool {
  if tale.after(moves) returns some(telling) {
    if tale.journey(telling) returns journey { 0 <= beat < journey.beats.size }
  }
}

spec fn is_lost(tale: Tale, moves: [Move]) -> Bool {
  if tale.is_won_by(moves) returns is_won { not is_won }
}

pub spec fn is_start_of(start: [Move], moves: [Move]) -> Bool {
  start.size <= moves.size and start == moves[..start.size]
}

pub fn Performance.new(take tale: Tale) -> Performance {
  claim result.tale == tale and result.phase == :prologue and result.remembered is none

  Performance { tale, moves: [], phase: :prologue }
}

// Takes up a performance where it was left. It's none if the rules couldn't have led there.
pub fn Performance.resume(
  take tale: Tale,
  take moves: List<Move>,
  phase: Phase,
  take remembered: List<Move>? = none,
) -> Performance? {
  claim if result is some(resumed) {
    resumed.tale == tale
      and resumed.moves == moves
      and resumed.phase == phase
      and resumed.remembered == remembered
  }

  telling = try replay(tale, moves)
  is_in_step = match phase {
    :prologue => moves.is_empty()
    :choosing => telling.elder is not none
    :enchanted => moves.last() is some(:blunder(_))
    :watching(beat) => telling.elder is none and tale.journey(telling).beats.get(beat) is not none
    :curtain => telling.elder is none
  }

  if not is_in_step { return none }
  if remembered is some(lost) {
    if (try replay(tale, lost)).elder is not none or tale.is_won_by(lost) { return none }
    if phase == :prologue or (phase == :curtain and tale.is_won_by(moves)) { return none }
  }

  Performance { tale, moves, phase, remembered }
}

// Stopping at the first bad move keeps a very long list from ever being replayed.
fn replay(tale: Tale, moves: [Move]) -> Telling? {
  claim (result is not none)
    == (every kept in 0..=moves.size { can_be_replayed(tale, moves[..kept]) })
  claim if result is some(telling) {
    tale.after(moves) == some(telling)
      and (moves.is_empty() or failures_in(moves[..moves.size - 1]) < 2)
  }

  for kept in 0..moves.size {
    if tale.after(moves[..kept]) is none { return none }
  }

  tale.after(moves)
}

// No real performance is ever refused.
pub proof fn can_be_resumed(left: Performance) {
  claim if Performance.resume(
    left.tale,
    left.moves,
    left.phase,
    remembered: left.remembered,
  ) returns resumed {
    resumed == some(left)
  }
}

pub fn Performance.telling(self) -> Telling {
  claim @tale.after(@moves) == some(result)

  @tale.after(@moves) else panic("only allowed moves are stored")
}

pub fn Performance.journey(self) -> Journey { @tale.journey(@telling()) }

// As much of the youngest's walk as has been played.
pub fn Performance.beats(self) -> List<Beat> {
  spec walk = @tale.journey(@telling()).beats
  claim result == walk[..result.size]
  claim result.size == match @phase {
    :prologue | :choosing | :enchanted => 0
    :watching(beat) => beat + 1
    :curtain => walk.size
  }

  match @phase {
    :watching(beat) => @journey().beats[..beat + 1]
    :curtain => @journey().beats
    else => []
  }
}

// What the audience is shown now.
pub fn Performance.tableau(self) -> Tableau {
  // The spells hold until Pip's last step is over.
  claim if @phase == :curtain {
    result.rescued == @tale.journey(@telling()).ending.rescued()
  } else {
    result.rescued.is_empty()
  }

  // But for the rescued, the basket is as Pip last had it, and each stop is as Pip last left it.
  // One that Pip hasn't come to is as the elders left it.
  claim if @beats().last() is some(latest) {
    result.basket == all_but(result.rescued, latest.basket)
  } else {
    are_ordinary(result.basket, @tale.basket)
  }

  claim result.road.size == @tale.road.size
  claim every at, left_behind in @telling().road {
    scene = as_last_left(left_behind, at, @beats())
    result.road[at].items == all_but(result.rescued, scene.items)
      and Scene { ..result.road[at], items: scene.items } == scene
  }

  // So until there's a rescue, nothing that the elders did is ever shown undone.
  claim if result.rescued.is_empty() {
    every at, left_behind in @telling().road { nothing_undone(left_behind, result.road[at]) }
  }

  played = @beats()
  Tableau(
    road_after(@telling().road, played),
    played.last()?.basket else @tale.basket.map(plain),
    if @phase == :curtain { @journey().ending.rescued() } else { [] },
  )
}

pub spec fn as_last_left(left_behind: Scene, at: Int, played: [Beat]) -> Scene {
  played.last_where(beat => beat.at == at)?.scene else left_behind
}

fn road_after(left_behind: [Scene], played: [Beat]) -> List<Scene> {
  proved require every beat in played { 0 <= beat.at < left_behind.size }
  claim result.size == left_behind.size
  claim every at, scene in left_behind { result[at] == as_last_left(scene, at, played) }

  var scenes: List<Scene> = left_behind
  for beat in played { scenes[beat.at] = beat.scene }
  scenes
}

// A tale is won when the curtain falls on a happy ending, and at no other time. Any other ending
// can still be retold, so only that one finishes a telling.
pub fn Performance.is_finished(self) -> Bool {
  claim result == (@phase == :curtain and @tale.is_won_by(@moves))

  // So nobody has a prize for a tale in which they were shown an elder still under a spell.
  claim if result {
    every elder: Elder { @tableau().rescued.has(elder) }
  }

  @phase == :curtain and @journey().ending == :all_home
}

pub fn Performance.is_half_told(self) -> Bool { not @moves.is_empty() and not @is_finished() }

// Sends out whoever is next.
pub fn Performance.send_out(edit self) {
  claim @moves == old @moves and @remembered == old @remembered
  claim @phase == match old @phase {
    :prologue | :enchanted => if failures_in(@moves) == 2 { Phase.watching(0) } else { :choosing }
    else => old @phase
  }

  if @phase is not (:prologue | :enchanted) { return }
  @phase = if @telling().elder is none { :watching(0) } else { :choosing }
}

// It's none if the move isn't allowed.
spec fn with_move(before: Telling, move: Move) -> Telling? {
  if not before.allows(move) { return none }
  var telling = before
  telling.play(move)
  telling
}

pub fn Performance.play(edit self, move: Move) {
  claim @remembered == old @remembered
  claim if old @phase == :choosing and (old self).telling().allows(move) {
    @moves == old @moves + [move]
      and @phase == if move is :blunder(_) { Phase.enchanted } else { :choosing }
  } else {
    self == old self
  }

  // Though the road is worked out afresh from all the moves, just this one has happened to it.
  claim if old @phase == :choosing and with_move((old self).telling(), move) is some(next) {
    if @tale.after(@moves) returns replayed { replayed == some(next) }
  }

  if @phase != :choosing or not @telling().allows(move) { return }
  @moves.push(move)
  @phase = if move is :blunder(_) { :enchanted } else { :choosing }
}

// All that comes after Agnes's failure.
pub fn brunos_turn(moves: [Move]) -> [Move] {
  claim if failures_in(moves) > 0 {
    agnes = moves[..moves.size - result.size]
    moves == agnes + result and failures_in(agnes) == 1 and agnes.last() is some(:blunder(_))
  }

  failed_at = moves.find_where(move => move is :blunder(_)) else return []
  moves[failed_at + 1..]
}

pub fn Performance.can_send_as_before(self) -> Bool {
  claim result == (@remembered is not none and @phase == :enchanted and failures_in(@moves) == 1)

  @remembered is not none and @phase == :enchanted and @telling().elder == some(:bruno)
}

// Agnes's new turn may have made one of Bruno's moves impossible. He stops there, since the moves
// after it were chosen for a Bruno who had made it.
pub fn Performance.send_as_before(edit self) {
  claim @remembered == old @remembered
  claim (old self).can_send_as_before() or self == old self

  // He makes his whole turn, or else all of it up to a move that isn't allowed, and then waits.
  claim if (old self).can_send_as_before() and @remembered is some(lost) {
    made = @moves.size - old @moves.size
    @moves == old @moves + brunos_turn(lost)[..made]
      and if brunos_turn(lost).get(made) is some(next) {
        @phase == :choosing and not @telling().allows(next)
      } else {
        @phase == :enchanted and failures_in(@moves) == 2
      }
  }

  if not @can_send_as_before() { return }
  turn: List<Move> = brunos_turn(@remembered else panic("a turn is remembered"))

  // His failure comes last, so he is still choosing at each of the moves.
  prove failures_in(turn) == 1 and turn.last() is some(:blunder(_))

  @send_out()
  for i, move in turn {
    invariant @moves == old @moves + turn[..i]
    invariant @phase == if i < turn.size { Phase.choosing } else { :enchanted }

    if not @telling().allows(move) { return }
    @play(move)
  }
}

// The next of Bruno's remembered moves, if he has kept to them so far and can't make it.
pub fn Performance.thwarted_move(self) -> Move? {
  turn = brunos_turn(try @remembered)
  telling = @telling()
  if @phase != :choosing or telling.elder != some(:bruno) { return none }
  made = brunos_turn(@moves)
  next = try turn.get(made.size)
  if made == turn[..made.size] and not telling.allows(next) { next } else { none }
}

pub fn Performance.take_back(edit self) {
  claim @remembered == old @remembered
  claim if old @moves.is_empty() {
    self == old self
  } else {
    @moves == (old @moves)[..old @moves.size - 1] and @phase == :choosing
  }

  if @moves.is_empty() { return }
  @phase = :choosing
  _ = @moves.pop()
}

// Goes back to where this elder sets out. For Bruno, that keeps Agnes's failure.
pub fn Performance.retell_from(edit self, elder: Elder) {
  claim @phase == :choosing and is_start_of(@moves, old @moves)
  claim failures_in(@moves) == if elder == :agnes { 0 } else { min(1, failures_in(old @moves)) }
  claim @moves.last() is none | some(:blunder(_))
  claim @remembered is none

  failures_kept = if elder == :agnes { 0 } else { 1 }
  @phase = :choosing
  @remembered = none
  while @moves.count(move => move is :blunder(_)) > failures_kept
      or @moves.last() is some(:walk_on | :pocket(_)) {
    _ = @moves.pop()
  }
}

// Goes back from an unhappy ending to where Agnes sets out, and remembers Bruno's turn.
pub fn Performance.retry_agnes(edit self) {
  claim if old @phase == :curtain and not @tale.is_won_by(old @moves) {
    @moves.is_empty() and @phase == :choosing and @remembered == some(old @moves)
  } else {
    self == old self
  }

  if @phase != :curtain or @is_finished() { return }
  @phase = :choosing
  @remembered = replace(edit @moves, [])
}

pub fn Performance.next_beat(edit self) {
  claim @moves == old @moves
  claim @remembered == if @is_finished() { none } else { old @remembered }
  claim @phase == match old @phase {
    :watching(beat) if beat == @tale.journey(@telling()).beats.size - 1 => Phase.curtain
    :watching(beat) => :watching(beat + 1)
    else => old @phase
  }

  :watching(beat) = @phase else return
  if beat + 1 < @journey().beats.size { @phase = :watching(beat + 1) } else { @skip_to_end() }
}

pub fn Performance.skip_to_end(edit self) {
  claim @moves == old @moves
  claim @remembered == if @is_finished() { none } else { old @remembered }
  claim @phase == if old @phase is :watching(_) { Phase.curtain } else { old @phase }

  if @phase is not :watching(_) { return }
  if @tale.is_won_by(@moves) { @remembered = none }
  @phase = :curtain
}
