// Whoever is on the road: a puppet on a stick, who walks on the spot as the tree turns.
import ../art/props { Token }
import ../art/shapes { star }
import ../art/siblings { ElderArt, Pip }
import ../rules/habits { Act }
import ../rules/things { Item }
import ../rules/youngest { Event }
import ../setting_out { Sight }
import ../show
import ./turning

pub view Traveler() {
  if show.in_view != show.action_at or show.road.get(show.action_at) is none { return }

  if show.beats.last() is some(beat) {
    <Puppet name="Pip" pose={pose_for(beat.event)} key={show.beats.size}>
      <Pip is_asleep={pose_for(beat.event) is "naps" | "swoons"}/>
    </Puppet>
    if beat.event is :acts(act) { <Exchange act={act} key={show.beats.size}/> }
  } else if show.phase == :enchanted and show.before_last_move.elder is some(elder) {
    // The keys let Bruno's spell play even straight after Agnes's, when he's sent out as before.
    <Puppet name={elder.title} pose="vanishes" key={elder}><ElderArt elder={elder}/></Puppet>
    <Sparks key={elder}/>
  } else if show.telling.elder is some(elder) {
    <Puppet name={elder.title} pose="waits"><ElderArt elder={elder}/></Puppet>
  }
}

// Names an animation in traveler.css.
fn pose_for(event: Event) -> Literal {
  match event {
    :arrives => "waits"
    :passes => "skips"
    :is_barred | :is_blocked => "gives-up"
    :acts(act) => match act.habit {
      :naps => "naps"
      :nibbles if act.is_fatal() => "swoons"
      :gathers | :swaps | :nibbles => "stoops"
      :gives | :listens => "visits"
      :trusts | :believes => "strays"
    }
  }
}

view Puppet(name: Str, pose: Literal, children: view()) {
  <svg
    id={Sight.traveler.name}
    style.scroll-margin={Sight.traveler.margin}
    class="puppet art {pose}"
    class.walks={turning.is_turning and pose == "waits"}
    viewBox="-60 -200 120 200"
    data-traveler={name}
  >
    <path class="stick" stroke="#c9a26b" stroke-width="5" d="M0 -40 V70"/>
    <g filter="url(#cut)">children()</g>
  </svg>
}

// Shows things changing hands, so that they don't just blink out of the scene.
view Exchange(act: Act) {
  match act.habit {
    :gathers | :swaps => <Flying items={act.gained} flight="off-the-ground"/>
    :nibbles => <Flying items={act.lost} flight="off-the-ground"/>
    :gives | :listens => {
      <Flying items={act.lost} flight="to-folk"/>
      <Flying items={act.gained} flight="from-folk"/>
    }
    :trusts | :naps | :believes => {}
  }
}

view Flying(items: [Item], flight: Literal) {
  <div class="flying {flight}">
    for i, item in items key i { <Token item={item}/> }
  </div>
}

view Sparks() {
  <svg class="sparks" viewBox="-100 -100 200 200">
    for angle in 0..360 by 30 {
      <path
        fill={if angle % 60 == 0 { "#ffe9a3" } else { "#b78be8" }}
        transform="rotate({angle})"
        d={star(0.0, if angle % 60 == 0 { -84.0 } else { -56.0 }, 13.0, 4.5, 4)}
      />
    }
  </svg>
}
