// The open suitcase. The survivors lie loose in it while the wind changes, and then fold
// themselves.
import ../art/drawing { Cloth, Drawing }
import ../art/quirk { quirk }
import ../rules/garment { Garment }
import ../rules/packing { Compartment, pack }
import ../rules/wardrobe { Id }
import ../state/closet
import ../state/weather

const lid = Compartment { x: 32.0, y: 28.0, width: 236.0, height: 116.0 }
const base = Compartment { x: 20.0, y: 184.0, width: 260.0, height: 232.0 }

// With no GPU, sliding more garments than this about at every gust would hold up the wind.
const most_that_slide = 100

// What shows of a folded garment is the middle of its top half.
const folded_outline = "M31 0H69Q74 0 74 5V47Q74 52 69 52H31Q26 52 26 47V5Q26 0 31 0Z"

// The parts of the drawing that fold away, and the one that's left.
table Panel | x: Int | y: Int | width: Int | height: Int {
  left      | 0      | 0      | 29         | 100
  right     | 71     | 0      | 29         | 100
  hem       | 28     | 50     | 44         | 50
  front     | 28     | 0      | 44         | 51
}

fn can_fold(garment: Garment) -> Bool { garment.shape.kind is not (:shoes | :extra) }

pub view Suitcase() {
  var is_settled = false
  live clothes = weather.survivors.filter(id => can_fold(closet.wardrobe.garments[id]))
  live the_rest = weather.survivors.filter(id => not @clothes.has(id))
  live count = weather.survivors.size

  task settle {
    restart on weather.strength

    @is_settled = false
    await sleep(600ms)
    @is_settled = true
  }

  <svg
    class="suitcase"
    class.settled={@is_settled}
    class.crammed={@count > most_that_slide}
    viewBox="0 0 300 486"
    role="img"
    aria-label="A suitcase with {@count.with_noun("garment", "garments")}"
  >
    <Shell/>
    <Contents ids={@the_rest} space={lid}/>
    <Contents ids={@clothes} space={base}/>
    <g class="tag" transform="translate(206 446) rotate(7)">
      <path class="string" d="M-26 6Q-12 22 6 13"/>
      <path d="M10 0H86V26H10L0 13Z"/>
      <text x="47" y="18">
        if @count == 0 { "empty" } else { "{@count.with_commas()} packed" }
      </text>
    </g>
  </svg>
}

view Shell() {
  <rect class="shadow" x="2" y="330" width="302" height="124" rx="30"/>
  <path
    class="leather"
    d="M30 8H270Q290 8 289 28L283 146Q282 164 264 164H36Q18 164 17 146L11 28Q10 8 30 8Z"
  />
  <path
    class="lining"
    d="M36 19H264Q278 19 277 33L272 141Q271 153 259 153H41Q29 153 28 141L23 33Q22 19 36 19Z"
  />
  <rect class="leather side" x="4" y="200" width="292" height="246" rx="22"/>
  <rect class="leather" x="4" y="168" width="292" height="264" rx="22"/>
  <rect class="stitching" x="9.5" y="173.5" width="281" height="253" rx="18"/>
  <rect class="lining" x="15" y="179" width="270" height="242" rx="13"/>
  <path
    class="leather"
    d="M112 440V452Q112 466 126 466H174Q188 466 188 452V440H178V450Q178 456 172 456H128Q122 456 122 450V440Z"
  />
  <path
    class="brass"
    d="M62 159h28v14H62ZM210 159h28v14h-28ZM48 428h22v14H48ZM230 428h22v14h-22ZM108 435h18v9h-18ZM174 435h18v9h-18Z"
  />
}

view Contents(ids: [Id], space: Compartment) {
  live packing = pack(ids.size, space)

  for i, id in ids key id {
    garment = closet.wardrobe.garments[id]
    <g
      class="packed"
      style.--x="{@packing.centers[i].x}px"
      style.--y="{@packing.centers[i].y}px"
      style.--size={@packing.cell / 100.0}
      style.--tilt="{quirk(id, 50) - 25}deg"
      style.--turn="{i * min(110, 1600 / ids.size)}ms"
    >
      <title>{garment.title()}</title>
      if can_fold(garment) {
        <Folding garment={garment}/>
      } else {
        <g class="stowed"><Drawing garment={garment}/></g>
      }
    </g>
  }
}

// Each panel is a window on the whole drawing, so that it can turn on its crease by itself.
view Folding(garment: Garment) {
  <g class="folding">
    <g class="bundle">
      <g transform="translate(1.5 2.5)"><Cloth garment={garment} outline={folded_outline}/></g>
      <Cloth garment={garment} outline={folded_outline}/>
    </g>
    for panel in Panel.all {
      <g class="panel-{panel.name}">
        <svg
          x={panel.x}
          y={panel.y}
          width={panel.width}
          height={panel.height}
          viewBox="{panel.x} {panel.y} {panel.width} {panel.height}"
        >
          <Drawing garment={garment}/>
        </svg>
      </g>
    }
  </g>
}
