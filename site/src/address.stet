// The page's address, which names the fireside tale that's on, so that it can be sent to a friend.
import router
import widgets/toasts
import ./rules/numbers { Number }
import ./show

// What the address asked for as the page opened. After that, the address follows the stage.
var asked_for = router.query("fireside")

pub fn linked() -> Number? { numbers.parse(try @asked_for) }

task refuse_a_bad_link {
  if @asked_for is not none and linked() is none {
    toasts.show(numbers.bad_number_message, kind: :warning, duration: 15s)
  }
}

// A change of tale adds nothing to the history, so Back leaves the page as it always has.
task name_the_tale {
  restart on show.tale.number, router.url

  if show.tale.number is some(number) {
    if not router.url.ends_with("?fireside={number}") { router.replace("/?fireside={number}") }
  } else if router.query("fireside") is not none {
    router.replace("/")
  }
}
