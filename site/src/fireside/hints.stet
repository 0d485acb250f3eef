// The two nudges of a tale that's made up, which are worked out by playing it.
import ../rules/elders { Move }
import ../rules/tale { Tale }
import ../rules/youngest { Beat }
import ../words/names { a, folk_name }
import ../words/story { place_name }

pub fn hints(tale: Tale, answer: [Move]) -> List<Text> {
  last = tale.journey(tale.begin()).beats.last() else panic("a walk has a first step")
  failure = answer.find_where(move => move is :blunder(_)) else panic("an answer has failures")
  agnes_at = answer[..failure].count(move => move == :walk_on)
  [
    "On the untouched road, Pip would be stopped at {place_name(last.scene)}, {undoing(last)}.",
    "In one telling that works, Agnes fails at {place_name(tale.road[agnes_at])}.",
  ]
}

fn undoing(last: Beat) -> Text {
  folk = last.scene.folk
  name = folk_name(folk.who)
  match last.event {
    :is_blocked => "for want of {a(last.scene.place.needs else panic("nothing blocks this place"))}"
    :is_barred if folk.is_asleep() => "because {name} is asleep across the road"
    :is_barred => "because {name} lets nobody by until given {a(folk.wish else panic("a paid guard bars nobody"))}"
    :acts(act) => match act.habit {
      :nibbles => "by eating the poisoned apple"
      :trusts => "by going off with {name}"
      :naps => "by falling asleep in the bed"
      :believes => "by following the signpost into the bog"
      :gathers | :swaps | :gives | :listens => panic("this habit stops nobody")
    }
    :arrives | :passes => panic("Pip is always stopped on the untouched road")
  }
}
