// The page's address, which names the fireside tale that's on, so that it can be sent to a friend.
import router
import widgets/toasts
import ./rules/numbers { Number }

// What the address asked for as the page opened. After that, the address follows the stage.
var asked_for = router.query("fireside")

pub fn linked() -> Number? { numbers.parse(try @asked_for) }

task refuse_a_bad_link {
  if @asked_for is not none and linked() is none {
    toasts.show(numbers.bad_number_message, kind: :warning, duration: 15s)
  }
}

// Keeps the number of the tale that's on in the address, if it has one. A change of tale adds
// nothing to the history, so Back leaves the page.
pub helper naming(on_stage: Number?) {
  task name_the_tale {
    restart on on_stage, router.url

    if on_stage is some(number) {
      if not router.url.ends_with("?fireside={number}") { router.replace("/?fireside={number}") }
    } else if router.query("fireside") is not none {
      router.replace("/")
    }
  }
}
