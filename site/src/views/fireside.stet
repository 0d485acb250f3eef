// The fireside part of the list of tales.
import ../rules/numbers { Number }

pub view Fireside(on.choose: Number) {
  <section class="fireside" aria-labelledby="fireside-heading">
    <h2 id="fireside-heading">"Nine hundred fireside tales"</h2>
    <NumberForm on.choose={on.choose(value)}/>
  </section>
}

view NumberForm(on.choose: Number) {
  var typed = ""
  var is_refused = false

  fn submit() {
    if numbers.parse(@typed) is some(number) { on.choose(number) } else { @is_refused = true }
  }

  <form on.submit={submit()}>
    <label for="fireside-number">"Fireside tale number"</label>
    <input
      id="fireside-number"
      inputmode="numeric"
      autocomplete="off"
      aria-invalid={@is_refused}
      value={@typed}
      on.input={
        @typed = value
        @is_refused = false
      }
    />
    <button>"Open"</button>
    if @is_refused { <p role="alert">{numbers.bad_number_message}</p> }
  </form>
}
