// Draws a garment in its color and pattern.
import ../rules/garment { Garment, Pattern }
import ./cuts { cut_of }

// This is only a picture, so whatever holds it has to give the garment's name.
pub view Picture(garment: Garment) {
  <svg class="picture" viewBox="0 0 100 100" aria-hidden="true"><Drawing garment={garment}/></svg>
}

// The garment in a square of 100 units, for use inside an <svg>.
pub view Drawing(garment: Garment) {
  live cut = cut_of(garment.shape)

  <g class="drawing" class.on-dark={garment.color.is_dark} data-shape={garment.shape}>
    <Cloth garment={garment} outline={@cut.cloth}/>
    if not @cut.shade.is_empty() { <path class="shade" d={@cut.shade}/> }
    <path class="seams" d={@cut.seams}/>
    if not @cut.trim.is_empty() { <path class="trim" d={@cut.trim}/> }
    if not @cut.buttons.is_empty() { <path class="buttons" d={@cut.buttons}/> }
  </g>
}

// A piece of the garment's cloth, in any outline.
pub view Cloth(garment: Garment, outline: Str) {
  <path class="cloth" d={outline} fill={garment.color.paint}/>
  if garment.pattern != :plain {
    <path class="print" d={outline} fill={print_of(garment.pattern, garment.color.is_dark)}/>
  }
}

table print_of(pattern: Pattern, is_on_dark: Bool) -> Literal {
  :plain   | _     => "none"
  :striped | true  => "url(#striped-pale)"
  :striped | false => "url(#striped-deep)"
  :dotted  | true  => "url(#dotted-pale)"
  :dotted  | false => "url(#dotted-deep)"
  :checked | true  => "url(#checked-pale)"
  :checked | false => "url(#checked-deep)"
  :floral  | true  => "url(#floral-pale)"
  :floral  | false => "url(#floral-deep)"
}

// The patterns that every drawing refers to. The page draws this once.
pub view Prints() {
  <svg class="prints" aria-hidden="true">
    for ink in ["pale", "deep"] {
      <g class="ink-{ink}">
        <pattern id="striped-{ink}" width="10" height="9" patternUnits="userSpaceOnUse">
          <path d="M0 5h10v3H0Z"/>
        </pattern>
        <pattern id="dotted-{ink}" width="12" height="12" patternUnits="userSpaceOnUse">
          <circle cx="3" cy="3" r="1.7"/>
          <circle cx="9" cy="9" r="1.7"/>
        </pattern>
        <pattern id="checked-{ink}" width="12" height="12" patternUnits="userSpaceOnUse">
          <path d="M0 0h12v5H0Z" opacity="0.4"/>
          <path d="M0 0h5v12H0Z" opacity="0.4"/>
        </pattern>
        <pattern id="floral-{ink}" width="20" height="20" patternUnits="userSpaceOnUse">
          for (x, y) in [(5, 5), (15, 15)] key x {
            <path class="petals" d="M{x} {y}m0-2.4h0m2.3 1.7h0m-.9 2.7h0m-2.8 0h0m-.9-2.7h0"/>
            <circle cx={x} cy={y} r="1.2" fill="#f2b632"/>
          }
        </pattern>
      </g>
    }
  </svg>
}
