import ./art/drawing { Picture, Prints }
import ./rules/garment { Garment, Shape }

view Page() {
  <Prints/>
  <main class="row">
    for shape in Shape.all {
      <div style.width="8rem">
        <Picture garment={Garment { shape, color: :navy, pattern: :dotted }}/>
      </div>
    }
  </main>
}
