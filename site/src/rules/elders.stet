// The player's part: each elder in turn walks the road, and fails once.
import ./scene { Scene, nothing_undone }
import ./things { Elder, Item, plain, remove_one }

pub type Failure = offend | smash | spend(Item) | drop(Item)
pub type Move = pocket(Item) | walk_on | blunder(Failure)

pub type Road = List<Scene> where it.size > 0

// One telling of a tale, up to the moment when the youngest sets out.
pub type Telling {
  pub readonly road: Road,
  // Whose turn it is. It's none once both have failed.
  pub readonly elder: Elder? = some(:agnes),
  pub readonly at: Int = 0,
  pub readonly pack: List<Item>,
  pub readonly brunos_pack: List<Item>,
  // What was still in a pack when its owner was enchanted.
  pub readonly spellbound: List<Item> = [],
}
  // No elder ever gets past the last stop, so the prize is left for the youngest.
  claim 0 <= @at < @road.size

pub fn Telling.new(take road: Road, take agnes: List<Item>, take bruno: List<Item>) -> Telling {
  Telling { road, pack: agnes, brunos_pack: bruno }
}

// The elders are clever enough to slip past any folk, but the land stops them as it does anyone.
pub fn Telling.allows(self, move: Move) -> Bool {
  // An elder is never stranded, since there's always someone to offend.
  claim if move == :blunder(:offend) { result == (@elder is not none) }

  if @elder is none { return false }
  here = @road[@at]
  match move {
    :pocket(item) => here.items.has(item) and item.can_be_lifted()
    :walk_on => @at + 1 < @road.size and here.is_passable(@pack)
    :blunder(:offend) => true
    :blunder(:smash) => here.fixture is not none and not here.is_broken
    :blunder(:spend(item)) => @pack.has(item) and here.folk.asks_for(item.thing)
    :blunder(:drop(item)) => @pack.has(item)
  }
}

// Every move that's allowed now, with each one listed once.
pub fn Telling.moves(self) -> List<Move> {
  var candidates: List<Move> = [:walk_on, :blunder(:offend), :blunder(:smash)]
  for item in @road[@at].items { candidates.push(:pocket(item)) }
  for item in @pack { candidates.push(:blunder(:spend(item))) }
  for item in @pack { candidates.push(:blunder(:drop(item))) }

  var moves = List<Move>()
  for move in candidates {
    if @allows(move) and not moves.has(move) { moves.push(move) }
  }

  moves
}

pub fn Telling.play(edit self, move: Move) {
  require @allows(move)

  // A move touches only the stop where it's made, and undoes nothing that was done there.
  claim @road.size == old @road.size
  claim every i in 0..@road.size { i == old @at or @road[i] == (old @road)[i] }
  claim nothing_undone((old @road)[old @at], @road[old @at])
  claim if move == :walk_on {
    @road == old @road and @pack == old @pack and @at == old @at + 1
  }

  // What's pocketed has left the ground, what's dropped lies there, and what's spent is used up.
  claim if move is :pocket(item) {
    is_permutation(@road[@at].items + [item], (old @road)[@at].items)
      and @pack == old @pack + [item]
  }

  claim if move is :blunder(:drop(item)) { @road[old @at].items.has(item) }
  claim if move is :blunder(:spend(item)) { @road[old @at].used_up.has(item) }

  // An elder's turn ends with a failure, and in no other way.
  claim (@elder != old @elder) == (move is :blunder(_))

  elder = @elder else panic("no move is allowed once both have failed")
  match move {
    :pocket(item) => {
      remove_one(edit @road[@at].items, item)
      @pack.push(item)
    }
    :walk_on => @at += 1
    :blunder(failure) => {
      commit(failure, elder, edit @road[@at], edit @pack)
      @spellbound.extend(@pack)
      @pack = replace(edit @brunos_pack, [])
      @elder = if elder == :agnes { some(:bruno) } else { none }
      @at = 0
    }
  }
}

// What an elder has been turned into, wherever they've got to since.
pub fn Telling.form_of(self, elder: Elder) -> Item? {
  everything = @road.flat_map(scene => scene.items + scene.used_up) + @pack + @spellbound
  everything.first_where(item => item.elder == some(elder))
}

// Does the deed, and then the scene's spell falls on the one who did it.
fn commit(failure: Failure, elder: Elder, edit scene: Scene, edit pack: List<Item>) {
  proved require if failure is :spend(item) | :drop(item) { pack.has(item) }
  claim nothing_undone(old scene, scene)
  claim scene.items.last() == some(Item { thing: scene.spell, elder })
  claim scene.folk.is_angry == (old scene.folk.is_angry or failure == :offend)
  claim scene.is_broken == (old scene.is_broken or failure == :smash)

  match failure {
    :offend => scene.folk.is_angry = true
    :smash => {
      scene.is_broken = true
      if scene.inside.take() is some(spilled) { scene.items.push(plain(spilled)) }
    }
    :spend(item) => {
      remove_one(edit pack, item)
      if scene.grant_wish(item) is some(gift) { scene.items.push(plain(gift)) }
    }
    :drop(item) => {
      remove_one(edit pack, item)
      scene.items.push(item)
    }
  }

  scene.items.push(Item { thing: scene.spell, elder })
}
