// Draws an outfit laid out as it's worn, with its top above its bottom and its shoes below.
import ../rules/garment { Garment, Kind }
import ./drawing { Drawing }

pub data Worn { garment: Garment, is_missing: Bool = false }

// Where each kind goes in a box of 100 by 120. The rows are in order from back to front.
table Spot | kind: Kind | x: Int | y: Int | scale: F64 {
  layer    | :layer     | 38     | 8      | 0.62
  bottom   | :bottom    | 19     | 56     | 0.62
  dress    | :dress     | 5      | 18     | 0.9
  top      | :top       | 17     | 16     | 0.64
  extra    | :extra     | -6     | 62     | 0.42
  shoes    | :shoes     | 58     | 82     | 0.46
}

pub view Figure(outfit: [Worn]) {
  <svg class="figure" viewBox="0 0 100 120" aria-hidden="true">
    for spot in Spot.all {
      for i, worn in outfit.filter(worn => worn.garment.shape.kind == spot.kind) key i {
        // Several of a kind fan out, but only so far that they stay in the box.
        shift = i % 3 * 9
        <g
          class.missing={worn.is_missing}
          transform="translate({spot.x + if spot.x < 10 { shift } else { -shift }} {spot.y - shift / 2}) scale({spot.scale})"
        >
          <Drawing garment={worn.garment}/>
        </g>
      }
    }
  </svg>
}
