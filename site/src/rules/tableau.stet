// What the audience is shown at one moment: the road, Pip's basket, and who has been rescued.
import ./scene { Scene }
import ./things { Elder, Item }

pub type Tableau {
  pub readonly road: List<Scene>,
  pub readonly basket: List<Item>,
  pub readonly rescued: List<Elder>,
}
  // Nobody is rescued and also under a spell, in the basket or on the ground.
  claim every elder in @rescued {
    every item in @basket { item.elder != some(elder) }
  }
  claim every elder in @rescued {
    every scene in @road {
      every item in scene.items { item.elder != some(elder) }
    }
  }

// It's given the road and the basket as Pip left them, and takes the rescued out of both.
pub fn Tableau.new(road: [Scene], basket: [Item], take rescued: List<Elder>) -> Tableau {
  claim result.rescued == rescued

  // Everything but the rescued stays just where it was, and each stop is otherwise untouched.
  claim result.basket == all_but(rescued, basket)
  claim result.road.size == road.size
  claim every at, scene in road {
    result.road[at].items == all_but(rescued, scene.items)
      and Scene { ..result.road[at], items: scene.items } == scene
  }

  // Until somebody is rescued, nothing changes at all.
  claim if rescued.is_empty() { result.road == road and result.basket == basket }

  Tableau {
    road: road.map(scene => Scene { ..scene, items: break_spells(rescued, scene.items) }),
    basket: break_spells(rescued, basket),
    rescued,
  }
}

fn break_spells(rescued: [Elder], items: [Item]) -> List<Item> {
  items.filter(item => not (item.elder is some(elder) and rescued.has(elder)))
}

pub spec fn all_but(elders: [Elder], items: [Item]) -> [Item] {
  items.filter(item => every elder in elders { item.elder != some(elder) })
}
