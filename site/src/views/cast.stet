// What each of the three is carrying, or has become.
import ../art/props { Token }
import ../rules/things { Elder, Item }
import ../show
import ../words/names { a }

pub view Cast() {
  <dl class="cast">
    for elder in Elder.all {
      <div class.on-stage={show.phase == :choosing and show.telling.elder == some(elder)}>
        <dt>{elder.title}</dt>
        <dd><Fortunes elder={elder}/></dd>
      </div>
    }
    <div class.on-stage={show.phase is :watching(_)}>
      <dt>"Pip"</dt>
      <dd><Holdings items={show.basket} if_none="has an empty basket"/></dd>
    </div>
  </dl>
}

view Fortunes(elder: Elder) {
  if show.rescued.has(elder) {
    <i>"is rescued"</i>
  } else if show.telling.form_of(elder) is some(form) {
    <i>"is {a(form.thing)}"</i> <Token item={form}/>
  } else {
    pack = if show.telling.elder == some(elder) {
      show.telling.pack
    } else {
      show.telling.brunos_pack
    }
    <Holdings items={pack} if_none="has nothing"/>
  }
}

view Holdings(items: [Item], if_none: Str) {
  if items.is_empty() { <i>{if_none}</i> }
  for i, item in items key i {
    <span class="held"><Token item={item}/> {item.elder?.title else item.thing.noun}</span>
  }
}
