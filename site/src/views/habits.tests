import test_tabs { css, open_tab }
import ../rules/habits { Habit }
import ../rules/tales { tales }
import ../testing/pressing { press }

// The proofs say what each habit does. This is what the player has to be told that it does.
table promise(habit: Habit) -> Str {
  :gathers  => "Picks up anything lying about that isn’t too heavy."
  :swaps    => "Swaps what’s in the basket for the newest thing lying about that isn’t too heavy."
  :nibbles  => "Eats any food that’s lying about."
  :gives    => "Gives folk what they ask for, if it’s in the basket."
  :listens  => "Listens to angry folk, and is given what they have."
  :trusts   => "Goes off with anyone who asks nicely."
  :naps     => "Falls asleep in any bed."
  :believes => "Follows every signpost."
}

test "each tale displays its own habits, in the order that they're tried" with test_tabs {
  tab = open_tab("/")
  for index, tale in tales {
    press(tab, ["Tales", tale.title])
    expect tab.is_visible("Tale {index + 1}: {tale.title}")
    expect tab.texts(css(".habits li")) == tale.habits.map(habit => Text(promise(habit)))
  }
}
