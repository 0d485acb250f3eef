// The two ends of the road: home, and the prize.
import ../art/prizes { Pedestal, PrizeArt }
import ../art/scenery { Castle, Flowers, House }
import ../art/shapes { At, star }
import ../art/siblings { ElderArt, Pip }
import ../rules/tale { Prize }
import ../rules/things { Elder }
import ./wedge { Cutout, Wedge }

pub view Home(elders: [Elder], has_pip: Bool) {
  <Wedge>
    view left() {
      <At x={300.0} y={-10.0} size={1.15}><House wall="#fffaec" roof="#b9483a"/></At>
    }
    view right() {
      <At x={350.0} y={-96.0} size={0.4}><Castle/></At> <Flowers/>
    }

    for elder in elders {
      <Standing elder={elder} x={if elder == :agnes { 135.0 } else { 10.0 }}/>
    }
    if has_pip {
      <Cutout x={-115.0} z={345.0} width={120.0} height={150.0} data-sibling="Pip"><Pip/></Cutout>
    }
  </Wedge>
}

pub view JourneysEnd(prize: Prize, elders: [Elder], has_pip: Bool) {
  <Wedge>
    view left() { <Flowers/> }
    view right() { <At x={320.0} y={-14.0}><Castle/></At> }

    <Cutout x={105.0} z={300.0} width={190.0} height={215.0}>
      <path fill="#fff3c4" stroke="none" d={star(0.0, -122.0, 82.0, 56.0, 16)}/>
      <Pedestal/>
      <At x={0.0} y={-75.0}><PrizeArt prize={prize}/></At>
    </Cutout>
    if has_pip {
      <Cutout x={-5.0} z={365.0} width={120.0} height={150.0} class="cheers" data-sibling="Pip">
        <Pip/>
      </Cutout>
    }
    for elder in elders {
      <Standing elder={elder} x={if elder == :agnes { -125.0 } else { -225.0 }}/>
    }
  </Wedge>
}

view Standing(elder: Elder, x: F64) {
  <Cutout x={x} z={335.0} width={120.0} height={195.0} class="pops-up" data-sibling={elder.title}>
    <ElderArt elder={elder}/>
  </Cutout>
}
