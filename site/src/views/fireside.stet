// The fireside part of the list of tales.
import ../progress
import ../rules/numbers { Length, Number, per_length }
import ../rules/offers
import ../rules/tale { Tale }
import ../show

pub view Fireside(half_told: [Tale], on.choose: Number) {
  begun = half_told.filter_map(tale => (try tale.number, tale.title))

  <section class="fireside" aria-labelledby="fireside-heading">
    <h2 id="fireside-heading">"Nine hundred fireside tales"</h2>
    <div class="lengths">
      for length in Length.all {
        <button
          class="plain"
          aria-label={length.title}
          aria-describedby="won-{length.name}"
          on.click={on.choose(offers.to_open(length, progress.wins))}
        >
          <b>{length.title}</b>
          <small>"{length.stops} stops"</small>
          <small id="won-{length.name}">
            <span class="count">"{offers.count_won(length, progress.wins)} of {per_length}"</span>
            " won"
          </small>
        </button>
      }
    </div>
    <NumberForm on.choose={on.choose(value)}/>
    if not begun.is_empty() {
      <h3 class="eyebrow">"Half told"</h3>
      <ul class="begun">
        for (number, title) in begun key number {
          <li>
            <button
              class="plain"
              aria-current={show.tale.number == some(number)}
              on.click={on.choose(number)}
            >
              "{number}. {title}"
            </button>
          </li>
        }
      </ul>
    }
  </section>
}

view NumberForm(on.choose: Number) {
  var typed = ""
  var is_refused = false

  fn submit() {
    if numbers.parse(@typed) is some(number) { on.choose(number) } else { @is_refused = true }
  }

  <form on.submit={submit()}>
    // Below the field, this could be past the foot of the list and out of sight.
    if @is_refused { <p role="alert">{numbers.bad_number_message}</p> }
    <label for="fireside-number">"Fireside tale number"</label>
    <input
      id="fireside-number"
      inputmode="numeric"
      autocomplete="off"
      aria-invalid={@is_refused}
      value={@typed}
      on.input={
        @typed = value
        @is_refused = false
      }
    />
    <button>"Open"</button>
  </form>
}
