// The title and the opening of a tale that's made up.
import random { Rng }
import ../rules/habits { Habit }
import ../rules/scene { Scene }
import ../rules/tale { Prize }
import ../words/names { capital, folk_name }

const tempers: List<Text> = [
  "Bashful", "Boastful", "Curious", "Doleful", "Forgetful", "Fussy", "Hungry", "Lonely", "Nosy",
  "Peevish", "Proud", "Shabby", "Solemn", "Stubborn", "Thrifty", "Tiresome", "Touchy", "Vain",
]

const occasions: List<Text> = [
  "One wet autumn",
  "In the year of the long frost",
  "On the morning after the fair",
  "When the cuckoo came back",
  "One washing day",
  "At the end of the harvest",
  "On midsummer’s eve",
  "When the larder was bare",
  "Before the clocks were invented",
  "In the week that the well ran dry",
]

const errands: List<Text> = [
  "the king sent three siblings for",
  "a peddler told three siblings of",
  "three siblings all dreamed of",
  "three siblings found a map to",
  "a miller’s three children went after",
  "the queen offered half the realm for",
]

table quirk(habit: Habit) -> Str {
  :gathers  => "Pip could never leave a thing lying."
  :swaps    => "Pip always liked the next thing better."
  :nibbles  => "Pip had gone without supper."
  :gives    => "Pip had never learned to say no."
  :listens  => "Pip had all day for a grumble."
  :trusts   => "Pip had never met a stranger."
  :naps     => "Pip was yawning already."
  :believes => "Pip believed whatever was written down."
}

pub fn one_of<T: Copy>(choices: [T], edit dice: Rng) -> T {
  dice.choice(choices) else panic("there's nothing to choose from")
}

// It only names folk, places and things that are on the road.
pub fn title(road: [Scene], edit dice: Rng) -> Text {
  stops = dice.sample(road, 2)
  (here, there) = (stops[0], stops[1])
  folk = in_title(folk_name(here.folk.who)["the ".size..])
  other = in_title(folk_name(there.folk.who)["the ".size..])
  thing = in_title((here.folk.wish else here.spell).noun)
  temper = one_of(tempers, edit dice)
  match dice.below(8) {
    0 => "The {folk} and the {thing}"
    1 => "The {folk} at the {here.place.title}"
    2 => "The {temper} {folk}"
    3 => "The {folk} and the {temper} {other}"
    4 => "The {thing} at the {here.place.title}"
    5 => "{if dice.below(2) == 0 { "Agnes" } else { "Bruno" }} and the {temper} {folk}"
    6 => "What the {folk} Told the {other}"
    else => "The {temper} {folk}’s {thing}"
  }
}

fn in_title(words: Str) -> Text { words.split(' ').list().map(word => capital(word)).join(" ") }

pub fn opening(prize: Prize, habits: [Habit], edit dice: Rng) -> Text {
  occasion = one_of(occasions, edit dice)
  errand = one_of(errands, edit dice)
  "{occasion}, {errand} {prize.noun}. {quirk(one_of(habits, edit dice))}"
}
