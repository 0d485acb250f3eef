// What stands in each wedge of the tree.
import ../art/scenery { Castle, Flowers, House, LeftScenery, RightScenery }
import ../art/shapes { At }
import ../rules/scene { Scene }
import ./wedge { Wedge }

pub view Home() {
  <Wedge>
    view left() {
      <At x={300.0} y={-10.0} size={1.15}><House wall="#fffaec" roof="#b9483a"/></At>
    }
    view right() {
      <At x={350.0} y={-96.0} size={0.4}><Castle/></At> <Flowers/>
    }
  </Wedge>
}

pub view Stop(scene: Scene) {
  <Wedge has_river={scene.place == :river}>
    view left() { <LeftScenery place={scene.place}/> }
    view right() { <RightScenery place={scene.place}/> }
  </Wedge>
}

pub view JourneysEnd() {
  <Wedge>
    view left() { <Flowers/> }
    view right() { <At x={320.0} y={-14.0}><Castle/></At> }
  </Wedge>
}
