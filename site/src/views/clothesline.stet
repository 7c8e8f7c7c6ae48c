// The posts, the ropes, the threads and the clothes that hang among them.
import ../art/cuts { cut_of }
import ../art/drawing { Picture }
import ../art/quirk { quirk }
import ../rules/arrangement { arrange }
import ../rules/companions { Thread }
import ../rules/garment { Garment }
import ../rules/lines { Columns, Lines, Point, garment_size, post_inset }
import ../rules/wardrobe { Id }
import ../state/closet
import ../state/editing
import ../state/spotlight
import ../state/weather
import ./garment_card { GarmentButton }

var window_width = Window.size().0

task follow_window {
  loop {
    await Window.wait_for(["resize"])
    @window_width = Window.size().0
  }
}

// A large closet is drawn smaller, where the window has room for that.
fn columns_for(width: Int, garment_count: Int) -> Columns {
  if width < 520 { return 6 }
  if width < 820 { return 8 }
  if garment_count <= 36 { 9 } else if garment_count <= 55 { 11 } else { 13 }
}

pub view Clothesline() {
  live ids = closet.wardrobe.garments.keys()
  live columns = columns_for(@window_width, @ids.size)
  live lines = Lines(@ids.size, @columns)
  live threads = companions.threads(closet.wardrobe)
  live pegs = arrange(@ids, @threads, @lines.pegs)

  <section class="clothesline" aria-label="Clotheslines" tabindex="-1">
    <svg viewBox="0 0 {@lines.width} {@lines.height}" aria-hidden="true">
      <Rigging lines={@lines}/>
      for thread in @threads key (thread.from, thread.to) {
        <ThreadLine thread={thread} from={@pegs[thread.from]} to={@pegs[thread.to]}/>
      }
    </svg>
    for id, garment in closet.wardrobe.garments key id {
      <div
        class="place"
        style.left="{@pegs[id].x / @lines.width * 100.0}%"
        style.top="{@pegs[id].y / @lines.height * 100.0}%"
        style.width="{0.92 * garment_size / @lines.width * 100.0}%"
      >
        <Hanging id={id} garment={garment}/>
      </div>
    }
    <FirstSteps/>
  </section>
}

view FirstSteps() {
  if closet.wardrobe.garments.is_empty() {
    <div class="first-steps">
      <h2>"The lines are bare"</h2>
      <p>"Describe a few things that you wear, and then log some days."</p>
      <button class="primary" on.click={editing.open(:new_garment)}>"Hang my first garment"</button>
    </div>
  }
}

view Rigging(lines: Lines) {
  for i, x in [post_inset, lines.width - post_inset] key i {
    <g transform="translate({x} 0)">
      <path class="post" d="M-6 9Q0-1 6 9L8 {lines.height}H-8Z"/>
      <path
        class="tuft"
        transform="translate(0 {lines.height})"
        d="M-22 2l5-14 4 9 4-17 5 15 5-12 3 12 6-16 2 15 7-9-1 17Z"
      />
    </g>
  }
  for i, path in lines.tangles() key i { <path class="rope slack" d={path}/> }
  for i, rope in lines.ropes key i {
    <path class="rope" d={lines.path_of(rope)}/>
    <path
      class="rope"
      d="{knot_at(post_inset, rope.left)} {knot_at(lines.width - post_inset, rope.right)}"
    />
  }
}

fn knot_at(x: F64, y: F64) -> Text { "M{x - 8.0} {y - 3.0}l16 2-16 2 16 2q5 7 0 14" }

// A thread hangs slack between the middles of two garments, and thickens with the days they share.
view ThreadLine(thread: Thread, from: Point, to: Point) {
  live slack = 45.0 + from.distance_to(to) * 0.12 + F64(quirk(thread.from ^ thread.to, 30))
  live drift = F64(quirk(thread.from, 36) - quirk(thread.to, 36))

  <path
    class="thread"
    class.lit={spotlight.garment == thread.from or spotlight.garment == thread.to}
    class.snapped={
      not weather.now.remaining.has(thread.from) or not weather.now.remaining.has(thread.to)
    }
    data-between="{thread.from} {thread.to}"
    stroke-width={min(0.8 + F64(thread.days).sqrt() * 0.4, 3.5)}
    d="M{from.x} {from.y + 36.0}C{from.x + @drift} {from.y + 36.0 + @slack} {to.x - @drift} {to.y + 36.0 + @slack} {to.x} {to.y + 36.0}"
  />
}

view Hanging(id: Id, garment: Garment) {
  live is_pinned = closet.wardrobe.pinned.has(id)
  live is_blown = not weather.now.remaining.has(id)

  <GarmentButton
    id={id}
    class="garment plain"
    class.blown={@is_blown}
    class.next={weather.next_to_go == id}
    style.--quirk={quirk(id, 10)}
    inert={@is_blown}
    aria-label={if @is_pinned { "{garment.title()}, pinned" } else { garment.title() }}
    data-tip={garment.title()}
  >
    <Picture garment={garment}/>
  </GarmentButton>
  <Pegs reach={cut_of(garment.shape).peg_reach} is_pinned={@is_pinned}/>
}

view Pegs(reach: Int, is_pinned: Bool) {
  live offsets: List<Int> = if reach == 0 { [0] } else { [-reach, reach] }

  <svg class="pegs" class.pinned={is_pinned} viewBox="0 0 100 100" aria-hidden="true">
    for offset in @offsets {
      <path
        class="peg"
        transform="translate({50 + offset} 3)"
        d="M-2.5-10h5v17l-2.5-4-2.5 4ZM-2.5-2h5"
      />
    }
    if is_pinned {
      <g class="pin">
        <circle cx="50" cy="-2" r="11"/><path d="M46-8h8M47.5-8v4l-3 4h11l-3-4v-4M50 0v5"/>
      </g>
    }
  </svg>
}
