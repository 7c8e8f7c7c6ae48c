// The outline of each shape of garment, as SVG paths in a square of 100 units.
import ../rules/garment { Shape }

pub data Cut {
  cloth: Literal,
  seams: Literal,
  // Parts in shadow, such as the inside of a neck.
  shade: Literal = "",
  // Parts that are pale whatever the color, such as a sole.
  trim: Literal = "",
  // Each button is a line of no length, which its round cap draws as a dot.
  buttons: Literal = "",
  // How far each of its pegs is from the middle.
  peg_reach: Int = 20,
}

pub table cut_of(shape: Shape) -> Cut {
  :tee      => tee
  :tank     => tank
  :shirt    => shirt
  :blouse   => blouse
  :sweater  => sweater
  :hoodie   => hoodie
  :cardigan => cardigan
  :blazer   => blazer
  :jacket   => jacket
  :coat     => coat
  :dress    => dress
  :sundress => sundress
  :jeans    => jeans
  :trousers => trousers
  :shorts   => shorts
  :skirt    => skirt
  :sneakers => sneakers
  :boots    => boots
  :heels    => heels
  :flats    => flats
  :sandals  => sandals
  :scarf    => scarf
  :hat      => hat
  :bag      => bag
}

const tee = Cut {
  cloth: "M38 3Q50 6 62 3L76 7 93 27 81 37 73 29 74 76Q50 80 26 76L27 29 19 37 7 27 24 7Z",
  seams: "M35 4Q50 24 65 4M27 29 26 11M73 29 74 11M27 71Q50 75 73 71",
  shade: "M38 3Q50 6 62 3Q50 19 38 3Z",
}

const tank = Cut {
  cloth: "M33 3H40Q41 22 50 22T60 3H67Q66 25 73 31L72 50 75 76Q50 81 25 76L28 50 27 31Q34 25 33 3Z",
  seams: "M37 12Q41 27 50 27T63 12M27 71Q50 76 73 71",
  peg_reach: 13,
}

const shirt = Cut {
  cloth: "M40 2H60L76 8Q84 14 91 66L80 68 73 32 73 74Q62 84 50 81Q38 84 27 74L27 32 20 68 9 66Q16 14 24 8Z",
  seams: "M40 2 35 14 44 20 50 13 56 20 65 14 60 2M50 13V81M57 30H68V40L62 42 57 40ZM10 59 21 61M90 59 79 61",
  shade: "M40 2H60L50 13Z",
  buttons: "M47 27h0M47 39h0M47 51h0M47 63h0",
}

const blouse = Cut {
  cloth: "M38 3Q50 6 62 3L72 6Q90 10 90 32L87 38 76 40 71 32 68 56 77 75Q70 81 63 77Q57 82 50 78Q43 82 37 77Q30 81 23 75L32 56 29 32 24 40 13 38 10 32Q10 10 28 6Z",
  seams: "M29 32Q32 18 28 6M71 32Q68 18 72 6M32 56Q50 60 68 56M41 60 38 72M50 61V73M59 60 62 72M50 16 45 31M50 16 55 31",
  shade: "M38 3Q50 6 62 3L50 16Z",
  trim: "M38 3 50 15Q44 24 36 18Q32 10 38 3ZM62 3 50 15Q56 24 64 18Q68 10 62 3Z",
}

const sweater = Cut {
  cloth: "M38 2Q50 5 62 2L76 7Q89 16 93 62L91 72 81 72 79 63 74 34 75 70 73 80H27L25 70 26 34 21 63 19 72 9 72 7 62Q11 16 24 7Z",
  seams: "M34 4Q50 24 66 4M25 70H75M7 62 21 63M93 62 79 63M32 72V79M39 72V79M46 72V79M54 72V79M61 72V79M68 72V79M26 34 33 12M74 34 67 12",
  shade: "M38 2Q50 5 62 2Q50 16 38 2Z",
}

const hoodie = Cut {
  cloth: "M33 7Q34 0 50 0T67 7L77 11Q89 19 93 66L90 75 81 75 74 37 75 74 73 83H27L25 74 26 37 19 75 10 75 7 66Q11 19 23 11Z",
  seams: "M33 7Q34 21 50 24Q66 21 67 7M45 24 44 39M55 24 56 37M25 74H75M38 53H62L67 68H33ZM7 66 20 68M93 66 80 68",
  shade: "M39 7Q50 2 61 7Q59 17 50 20Q41 17 39 7Z",
  peg_reach: 17,
}

const cardigan = Cut {
  cloth: "M39 3H61L76 8Q88 16 92 70L81 72 74 34 76 86H24L26 34 19 72 8 70Q12 16 24 8Z",
  seams: "M34 5 46 42V86M66 5 54 42V86M24 79H76M30 58H41V71H30ZM59 58H70V71H59ZM9 63 20 65M91 63 80 65",
  shade: "M39 3H61L50 40Z",
  buttons: "M50 48h0M50 58h0M50 68h0",
}

const blazer = Cut {
  cloth: "M40 2H60L80 8Q86 30 90 72L79 73 74 34 71 54 76 82 56 85 50 74 44 85 24 82 29 54 26 34 21 73 10 72Q14 30 20 8Z",
  seams: "M40 2 32 16 38 20 33 24 50 52 67 24 62 20 68 16 60 2M50 52V74M30 64H41M59 64H70M26 34 24 9M74 34 76 9",
  shade: "M40 2H60L50 46Z",
  buttons: "M54 56h0M54 65h0",
}

const jacket = Cut {
  cloth: "M39 2H61L78 8Q88 18 92 64L91 72 80 73 74 34 74 62 73 70H27L26 62 26 34 20 73 9 72 8 64Q12 18 22 8Z",
  seams: "M39 2 31 13 42 20 50 13 58 20 69 13 61 2M47 16V70M53 16V70M26 25H47M53 25H74M31 30H43V39L37 42 31 39ZM57 30H69V39L63 42 57 39ZM37 42 38 62M63 42 62 62M8 64 21 66M92 64 79 66M26 34 24 9M74 34 76 9",
  shade: "M39 2H61L50 13ZM26 62H74L73 70H27Z",
  buttons: "M50 23h0M50 37h0M50 51h0M50 66h0M37 34h0M63 34h0",
}

const coat = Cut {
  cloth: "M39 1H61L77 8Q86 18 91 68L80 70 72 32 69 48 78 97Q50 101 22 97L31 48 28 32 20 70 9 68Q14 18 23 8Z",
  seams: "M39 1 30 13 38 17 34 22 50 36 66 22 62 17 70 13 61 1M50 36V47M54 54V98M33 63 31 75M67 63 69 75M10 61 22 63M90 61 78 63",
  shade: "M39 1H61L50 28ZM31 47H69L70 54H30ZM45 54 40 72 45 73 49 54Z",
  buttons: "M43 40h0M57 40h0",
}

const dress = Cut {
  cloth: "M39 3Q50 6 61 3L72 6 83 23 73 29 67 22 63 41Q75 62 82 93Q50 103 18 93Q25 62 37 41L33 22 27 29 17 23 28 6Z",
  seams: "M42 47Q35 68 33 95M50 48V97M58 47Q65 68 67 95M33 22 31 8M67 22 69 8",
  shade: "M39 3Q50 6 61 3L50 22ZM36 38H64L66 45H34Z",
  peg_reach: 17,
}

const sundress = Cut {
  cloth: "M37 2H40L42 17Q47 18 50 23Q53 18 58 17L60 2H63L64 19Q67 27 63 40Q77 60 87 88Q78 97 68 93Q59 100 50 95Q41 100 32 93Q22 97 13 88Q23 60 37 40Q33 27 36 19Z",
  seams: "M37 40Q50 44 63 40M19 73Q50 86 81 73M43 46 38 64M57 46 62 64M35 80 32 93M50 82V95M65 80 68 93",
  peg_reach: 12,
}

const jeans = Cut {
  cloth: "M30 3H70Q75 25 72 55L71 97H56L50 36 44 97H29L28 55Q25 25 30 3Z",
  seams: "M29 10H71M50 10V34M55 10V24Q55 28 50 29M28 22Q38 21 39 10M72 22Q62 21 61 10M37 3V10M63 3V10",
  shade: "M29 90H44.5L44 97H29ZM55.5 90H71V97H56Z",
  buttons: "M50 6.5h0",
  peg_reach: 15,
}

const trousers = Cut {
  cloth: "M33 3H67Q75 30 80 97H54L50 38 46 97H20Q25 30 33 3Z",
  seams: "M50 10V36M40 12 33 95M60 12 67 95M35 11 29 26M65 11 71 26",
  shade: "M33 3H67L69 10H31Z",
  buttons: "M50 6.5h0",
  peg_reach: 13,
}

const shorts = Cut {
  cloth: "M27 3H73Q79 26 83 54L55 59 50 35 45 59 17 54Q21 26 27 3Z",
  seams: "M25 11H75M50 11V34M23 24Q34 23 36 11M77 24Q66 23 64 11M18 47 46 52M82 47 54 52",
  buttons: "M50 7h0",
  peg_reach: 17,
}

const skirt = Cut {
  cloth: "M33 3H67L68 11Q79 38 86 70Q50 82 14 70Q21 38 32 11Z",
  seams: "M37 12 26 73M44 12 41 75M56 12 59 75M63 12 74 73",
  shade: "M33 3H67L68 11H32Z",
  peg_reach: 13,
}

const sneakers = Cut {
  cloth: "M24 19Q33 25 41 17L47 15Q56 27 72 30Q84 32 84 42H22ZM14 45Q23 51 31 43L37 41Q46 53 62 56Q74 58 74 68H12Z",
  seams: "M50 1Q44 8 46 16M50 1Q30 16 35 42M47 26 51 21M53 30 57 25M37 52 41 47M43 56 47 51M71 30Q67 35 68 41M61 56Q57 61 58 67",
  trim: "M21 39H85Q86 45 81 45H46L42 45H23Q20 45 21 39ZM11 66H75Q76 73 71 73H14Q10 73 11 66Z",
  peg_reach: 0,
}

const boots = Cut {
  cloth: "M52 3H73L72 40Q76 50 87 53Q94 56 93 66H72L64 63V67H51Q49 54 53 42ZM22 4H44L43 50Q47 60 59 64Q66 67 65 78H44L35 75V79H21Q19 64 23 52Z",
  seams: "M52 11H73M22 12H44M23 54Q32 58 33 71M53 44Q62 48 63 59M43 50 36 53M72 40 65 43",
  shade: "M21 72H35L44 74H65V78H44L35 75V79H21ZM51 60H64L72 62H93V66H72L64 63V67H51Z",
  peg_reach: 15,
}

const heels = Cut {
  cloth: "M33 5Q44 8 52 21Q60 33 71 29L87 37Q87 42 78 42H60Q52 40 47 30Q44 24 39 24L37 42H33L31 22Q28 13 33 5ZM17 38Q28 41 36 54Q44 66 55 62L71 70Q71 75 62 75H44Q36 73 31 63Q28 57 23 57L21 75H17L15 55Q12 46 17 38Z",
  seams: "M50 1 33 6M50 1Q20 8 17 38M31 22 39 24M15 55 23 57",
  buttons: "M73 33h0M57 66h0",
  peg_reach: 0,
}

const flats = Cut {
  cloth: "M23 18Q42 31 64 26Q80 27 87 35Q89 41 79 41H26Q18 34 23 18ZM13 46Q32 59 54 54Q70 55 77 63Q79 69 69 69H16Q8 62 13 46Z",
  seams: "M50 1Q30 6 23 18M50 1Q10 8 13 46",
  shade: "M24 38H87Q86 41 79 41H26ZM14 66H77Q76 69 69 69H16Z",
  trim: "M66 26 59 21V29ZM66 26 74 22 72 31ZM56 54 49 49V57ZM56 54 64 50 62 59Z",
  peg_reach: 0,
}

// These are seen from above, with straps across each sole.
const sandals = Cut {
  cloth: "M33 4Q44 4 44 20Q43 32 46 46Q50 76 36 78Q19 77 19 54Q23 34 23 20Q22 4 33 4ZM67 4Q56 4 56 20Q57 32 54 46Q50 76 64 78Q81 77 81 54Q77 34 77 20Q78 4 67 4Z",
  seams: "",
  trim: "M33 7Q41 7 41 19H26Q25 7 33 7ZM26 27H31V46L23 48ZM36 27H41L43 48 36 46ZM22 57Q33 52 44 57Q45 74 36 75Q23 74 22 57ZM67 7Q59 7 59 19H74Q75 7 67 7ZM74 27H69V46L77 48ZM64 27H59L57 48 64 46ZM78 57Q67 52 56 57Q55 74 64 75Q77 74 78 57Z",
  buttons: "M26 23h0M74 23h0",
  peg_reach: 17,
}

const scarf = Cut {
  cloth: "M38 2H62Q68 30 72 72L53 74 51 30Q50 60 48 88L28 86Q31 40 38 2Z",
  seams: "M51 30Q52 14 58 2M31 87V95M36 87V96M41 88V96M46 88V96M56 74V82M61 74V82M66 73V81M70 73V80",
  shade: "M29 76 49 78 48.5 82 28.5 80ZM52.5 63 71 61 71.5 65 53 67Z",
  peg_reach: 0,
}

const hat = Cut {
  cloth: "M50 2A8 8 0 0 1 54 17Q75 20 76 46H79V61Q50 66 21 61V46H24Q25 20 46 17A8 8 0 0 1 50 2Z",
  seams: "M24 46Q50 50 76 46M29 49V61M37 50V62M46 50V63M54 50V63M63 50V62M71 49V61M44 20Q37 30 37 46M56 20Q63 30 63 46",
  trim: "M50 2A8 8 0 1 1 49.9 2Z",
  peg_reach: 0,
}

const bag = Cut {
  cloth: "M32 32Q32 2 50 2T68 32H76L81 70Q81 76 75 76H25Q19 76 19 70L24 32ZM37 32H63Q63 7 50 7T37 32Z",
  seams: "M23 42Q24 54 50 55Q76 54 77 42",
  trim: "M46 50H54V59H46Z",
  buttons: "M34.5 37h0M65.5 37h0",
  peg_reach: 0,
}

test "every shape has an outline of its own" {
  expect Set.of(Shape.all.map(shape => "{cut_of(shape).cloth}")).size == Shape.all.size
}
