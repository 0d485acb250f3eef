// One stop on the road, drawn as it stands.
import ../art/fixtures { FixtureArt, Obstacle }
import ../art/folk { FolkArt, height_of }
import ../art/scenery { LeftScenery, RightScenery }
import ../art/shapes { At, star }
import ../art/props { ItemArt, ThingArt }
import ../rules/scene { Folk, Scene }
import ../rules/things { Item }
import ./wedge { Cutout, Wedge }

// `carried` is what the traveler has in hand, if they're here.
pub view Stop(scene: Scene, carried: [Item]) {
  <Wedge has_river={scene.place == :river}>
    view left() { <LeftScenery place={scene.place}/> }
    view right() { <RightScenery place={scene.place}/> }

    if scene.place.needs is not none and scene.place != :river {
      <Cutout x={255.0} z={232.0} width={256.0} height={290.0}>
        <Obstacle place={scene.place} is_open={scene.is_passable(carried)}/>
      </Cutout>
    }
    <Breakable scene={scene}/>
    <Resident folk={scene.folk}/>
    <Litter scene={scene}/>
  </Wedge>
}

view Breakable(scene: Scene) {
  fixture = scene.fixture else return
  (x, z) = if fixture == :bridge { (262.0, 290.0) } else { (-105.0, 205.0) }

  <Cutout
    x={x}
    z={z}
    width={200.0}
    height={140.0}
    key={scene.is_broken}
    class.jolted={scene.is_broken}
  >
    // What's in a coop shows through the bars, and what's in a crock is on its label.
    if fixture == :coop and scene.inside is some(thing) { <ThingArt thing={thing}/> }
    <FixtureArt fixture={fixture} is_broken={scene.is_broken}/>
    if fixture == :crock and scene.inside is some(thing) {
      <At x={0.0} y={-23.0} size={0.58}><ThingArt thing={thing}/></At>
    }
  </Cutout>
}

// Folk who bar the way stand in the road, and step back from it when they no longer do.
view Resident(folk: Folk) {
  (x, z) = if folk.bars_the_way() { (135.0, 318.0) } else { (105.0, 245.0) }

  <Cutout
    x={x}
    z={z}
    width={260.0}
    height={300.0}
    class.jolted={folk.is_angry}
    data-folk="{if folk.is_angry { "angry" } else { "calm" }} {folk.who.name}"
  >
    <FolkArt folk={folk}/>
    if folk.is_asleep() {
      <At x={-40.0} y={-92.0}><Bubble folk={folk}/></At>
    } else {
      <At x={-8.0} y={-height_of(folk.who) - 2.0}><Bubble folk={folk}/></At>
    }
  </Cutout>
}

// What's on someone's mind, in a word or a picture or two.
view Bubble(folk: Folk) {
  if folk.is_angry {
    <path fill="#d1453b" d={star(0.0, -28.0, 31.0, 21.0, 10)}/>
    <text class="lettering pale" y="-22" font-size="17">"Grr!"</text>
    if folk.gift is some(gift) {
      <At x={52.0} y={-10.0} size={0.7}><ThingArt thing={gift}/></At>
    }
  } else if folk.is_coaxing() {
    <Balloon half_width={62}/>
    <text class="lettering" y="-26" font-size="16">"Do come, dear!"</text>
  } else if folk.is_asleep() {
    <Balloon half_width={30}/>
    <text class="lettering" y="-25" font-size="20">"Zzz"</text>
  } else if folk.wish is some(wish) {
    <Balloon half_width={if folk.gift is none { 38 } else { 58 }}/>
    if folk.gift is some(gift) {
      <At x={-32.0} y={-16.0} size={0.6}><ThingArt thing={wish}/></At>
      <path d="M-8 -30 h16 m-6 -6 l6 6 l-6 6"/>
      <At x={32.0} y={-16.0} size={0.6}><ThingArt thing={gift}/></At>
    } else {
      <At x={-9.0} y={-16.0} size={0.6}><ThingArt thing={wish}/></At>
      <text class="lettering" x="22" y="-22" font-size="26">"?"</text>
    }
  }
}

view Balloon(half_width: Int) {
  straight = half_width - 12

  <path
    fill="#fffaec"
    d="M0 0 L8 -10 H{straight} q12 0 12 -12 v-20 q0 -12 -12 -12 H{-straight} q-12 0 -12 12 v20 q0 12 12 12 H-8Z"
  />
}

// A stone or a beanstalk that's needed here stands where it's needed. The rest lie in a row.
view Litter(scene: Scene) {
  in_row = scene.items.filter(item => not is_in_use(item, scene))
  spacing = min(68.0, 290.0 / F64(max(in_row.size, 1)))

  for i, item in in_row key (item, in_row[..i].count(other => other == item)) {
    x = -10.0 + spacing * (F64(i) - F64(in_row.size - 1) / 2.0)
    <Lying item={item} x={x} z={380.0 + F64(i)} size={1.0}/>
  }
  for i, item in scene.items.filter(item => is_in_use(item, scene)) key i {
    size = if item.thing == :beanstalk { 3.4 } else { 1.3 }
    <Lying item={item} x={250.0 - 44.0 * F64(i)} z={326.0 + 20.0 * F64(i)} size={size}/>
  }
}

fn is_in_use(item: Item, scene: Scene) -> Bool {
  item.thing.is_heavy and scene.place.needs == some(item.thing)
}

view Lying(item: Item, x: F64, z: F64, size: F64) {
  <Cutout
    x={x}
    z={z}
    width={90.0 * size}
    height={100.0 * size}
    class="pops-up"
    class.enchanted={item.elder is not none}
    data-item={item.thing.name}
  >
    <g
      transform="translate(0 {if item.elder is none { -3 } else { -13 }}) scale({size})"
      stroke-width={2.0 / size}
    >
      <ItemArt item={item}/>
    </g>
    if item.elder is some(elder) {
      <path fill="#5d3a86" stroke="none" d="M-26 0 l4 -7 l-4 -7 h52 l-4 7 l4 7Z"/>
      <text class="lettering pale" y="-3" font-size="12.5">{elder.title}</text>
    }
  </Cutout>
}
