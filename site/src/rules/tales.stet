// The seven tales, from the easiest to the hardest. These are constants, so a tale whose answer
// doesn't work stops the build.
import ./scene { Folk, Scene }
import ./tale { FairTale, Tale }
import ./things { Item, plain }

pub const tales: List<FairTale> = [
  wolf_and_toll,
  stepping_stone,
  sympathetic_ear,
  sister_candle,
  fair_exchange,
  one_goose_too_many,
  water_of_life,
]

const wolf_and_toll = Tale {
  title: "The Wolf and the Toll",
  opening: "Once there were three siblings. Agnes was clever, Bruno was bold, and Pip was Pip.",
  prize: :bird,
  habits: [:gathers, :gives, :trusts],
  agnes: [:cheese],
  bruno: [:coin],
  road: [
    Scene {
      place: :meadow,
      spell: :goose,
      folk: Folk { who: :crow, wish: :coin },
      fixture: :crock,
      inside: :loaf,
    },
    Scene { place: :wood, spell: :frog, folk: Folk { who: :wolf, role: :coaxer } },
    Scene {
      place: :river,
      spell: :goat,
      folk: Folk { who: :troll, role: :guard, wish: :coin },
      fixture: :bridge,
    },
  ],
  hints: [
    "Pip would go off with the wolf. But an angry wolf doesn’t ask nicely.",
    "Only Bruno has a coin, so the wolf is Agnes’s job. Keep that coin away from the crow.",
  ],
  answer: [:walk_on, :blunder(:offend), :walk_on, :walk_on, :blunder(:spend(plain(:coin)))],
}

const stepping_stone = Tale {
  title: "The Stepping Stone",
  opening: "The next spring the bridge was washed away, and Pip had grown very fond of naps.",
  prize: :harp,
  habits: [:gathers, :gives, :naps],
  agnes: [:loaf, :key],
  bruno: [:cheese],
  road: [
    Scene { place: :orchard, spell: :frog, folk: Folk { who: :fox, wish: :cheese, gift: :ball } },
    Scene { place: :river, spell: :stone, folk: Folk { who: :heron, wish: :loaf, gift: :coin } },
    Scene { place: :cottage, spell: :goose, folk: Folk { who: :bear }, fixture: :bed },
    Scene { place: :gate, spell: :goat, folk: Folk { who: :owl } },
  ],
  hints: [
    "What you’re turned into stays on the road too. Look at the river’s spell.",
    "Agnes can’t cross, and Pip will need her key. Bruno can cross on her, and see to that bed.",
  ],
  answer: [:walk_on, :blunder(:drop(plain(:key))), :walk_on, :walk_on, :blunder(:smash)],
}

const sympathetic_ear = Tale {
  title: "A Sympathetic Ear",
  opening: "Pip had given up collecting things, and had taken to listening to people’s troubles instead.",
  prize: :crown,
  habits: [:nibbles, :listens, :gives],
  agnes: [:honey],
  bruno: [:coin],
  road: [
    Scene { place: :farm, spell: :goose, folk: Folk { who: :crone, wish: :coin, gift: :honey } },
    Scene {
      place: :wood,
      spell: :frog,
      folk: Folk { who: :bear, role: :guard, wish: :honey, gift: :key },
    },
    Scene {
      place: :meadow,
      spell: :stone,
      folk: Folk { who: :giant, role: :sleeper, gift: :cheese },
      items: [plain(:loaf)],
    },
    Scene { place: :gate, spell: :goat, folk: Folk { who: :fox, role: :guard, wish: :cheese } },
  ],
  hints: [
    "Pip won’t carry anything off the ground, so whatever you drop or buy is wasted. Who could hand Pip something?",
    "The bear takes honey and gives a key. The fox takes cheese. Make enemies of those who have them.",
  ],
  answer: [:blunder(:offend), :walk_on, :walk_on, :blunder(:offend)],
}

const agnes_the_candle = Item { thing: :candle, elder: :agnes }

const sister_candle = Tale {
  title: "My Sister, the Candle",
  opening: "The road ran under the mountain that year, and there wasn’t a light in the house.",
  prize: :moon,
  habits: [:trusts, :listens, :gives],
  agnes: [:coin],
  bruno: [:loaf],
  road: [
    Scene {
      place: :orchard,
      spell: :candle,
      folk: Folk { who: :owl, wish: :coin, gift: :key },
      fixture: :crock,
      inside: :honey,
    },
    Scene {
      place: :cottage,
      spell: :candle,
      folk: Folk { who: :witch, role: :coaxer, wish: :loaf, gift: :cheese },
    },
    Scene { place: :cave, spell: :frog, folk: Folk { who: :troll, role: :guard, wish: :cheese } },
    Scene { place: :meadow, spell: :goat, folk: Folk { who: :crow, wish: :coin } },
  ],
  hints: [
    "There’s no candle on this road, until somebody is turned into one.",
    "Bruno can pocket anything light enough, including his sister. Pip won’t carry her, so where must she end up?",
  ],
  answer: [
    :walk_on,
    :blunder(:offend),
    :walk_on,
    :pocket(agnes_the_candle),
    :walk_on,
    :blunder(:drop(agnes_the_candle)),
  ],
}

const fair_exchange = Tale {
  title: "A Fair Exchange",
  opening: "Pip set great store by a bargain, and thought that whatever came next must be better.",
  prize: :ring,
  habits: [:swaps, :gives, :believes],
  agnes: [:candle],
  bruno: [:loaf],
  basket: [:coin],
  road: [
    Scene {
      place: :meadow,
      spell: :frog,
      folk: Folk { who: :crow, wish: :loaf },
      items: [plain(:ball)],
    },
    Scene {
      place: :orchard,
      spell: :goose,
      folk: Folk { who: :crone, wish: :coin, gift: :candle },
    },
    Scene { place: :cave, spell: :key, folk: Folk { who: :bear } },
    Scene {
      place: :crossroads,
      spell: :stone,
      folk: Folk { who: :fox, wish: :ball, gift: :coin },
      fixture: :signpost,
      items: [plain(:cheese)],
    },
    Scene { place: :gate, spell: :frog, folk: Folk { who: :owl } },
  ],
  hints: [
    "The coin would buy Pip a candle at the orchard. Pip must leave the cave with a key. Pocket whatever would tempt a swap.",
    "Agnes’s candle would get her through the dark to the signpost. Bruno would make a handsome key.",
  ],
  answer: [
    :pocket(plain(:ball)), :walk_on, :walk_on, :walk_on, :pocket(plain(:cheese)), :blunder(:smash),
    :walk_on, :walk_on, :blunder(:offend),
  ],
}

const agnes_the_goose = Item { thing: :goose, elder: :agnes }

const one_goose_too_many = Tale {
  title: "One Goose Too Many",
  opening: "It was the week before the feast. Everybody wanted a goose, and Pip could never say no.",
  prize: :egg,
  habits: [:gathers, :gives, :naps],
  agnes: [:coin],
  bruno: [:cheese],
  road: [
    Scene {
      place: :farm,
      spell: :goose,
      folk: Folk { who: :crone, wish: :coin, gift: :loaf },
      fixture: :coop,
      inside: :goose,
    },
    Scene { place: :wood, spell: :frog, folk: Folk { who: :fox, role: :guard, wish: :goose } },
    Scene { place: :meadow, spell: :stone, folk: Folk { who: :giant, wish: :goose, gift: :ball } },
    Scene {
      place: :cottage,
      spell: :goat,
      folk: Folk { who: :witch, wish: :cheese },
      fixture: :bed,
    },
    Scene { place: :briars, spell: :frog, folk: Folk { who: :owl } },
  ],
  hints: [
    "The fox must have a real goose, and Pip will give a second one to the giant, even if it’s family.",
    "Whoever breaks the coop becomes a goose. The other had better take them along, on the way to the bed.",
  ],
  answer: [
    :blunder(:smash),
    :pocket(agnes_the_goose),
    :walk_on,
    :walk_on,
    :walk_on,
    :blunder(:smash),
  ],
}

const water_of_life = Tale {
  title: "The Water of Life",
  opening: "At last the king fell ill, and all three were sent for the cure. Pip had missed breakfast.",
  prize: :water,
  habits: [:nibbles, :gathers, :gives],
  agnes: [:loaf],
  bruno: [:cheese],
  road: [
    Scene {
      place: :orchard,
      spell: :gingerbread,
      folk: Folk { who: :witch, wish: :cheese, gift: :honey },
      items: [plain(:apple), plain(:coin)],
    },
    Scene {
      place: :crossroads,
      spell: :gingerbread,
      folk: Folk { who: :crow, wish: :coin },
      fixture: :crock,
      inside: :honey,
    },
    Scene { place: :river, spell: :stone, folk: Folk { who: :heron, wish: :coin, gift: :honey } },
    Scene { place: :wood, spell: :goat, folk: Folk { who: :bear, role: :guard, wish: :honey } },
    Scene { place: :cliff, spell: :beanstalk, folk: Folk { who: :giant, role: :sleeper } },
  ],
  hints: [
    "The river and the cliff each need one of you. That leaves one deed to get honey to the bear, and Pip eats any that touches the ground.",
    "Let Pip do the buying. The coin has to get past the crow, and the apple has to go.",
  ],
  answer: [
    :pocket(plain(:apple)), :pocket(plain(:coin)), :walk_on, :walk_on,
    :blunder(:drop(plain(:coin))), :walk_on, :walk_on, :walk_on, :walk_on, :blunder(:offend),
  ],
}
