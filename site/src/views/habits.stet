// The youngest's three habits, which are always on display.
import ../show

pub view Habits() {
  live at_work = if show.beats.last()?.event is some(:acts(act)) { some(act.habit) } else { none }

  <section class="habits paper">
    <h2 class="eyebrow">"At every stop, in this order, Pip…"</h2>
    <ol>
      for habit in show.tale.habits {
        <li aria-current={if @at_work == some(habit) { some("step") } else { none }}>
          {habit.words}
        </li>
      }
    </ol>
  </section>
}
