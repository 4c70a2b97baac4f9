// Draws a person who's always 1,000 units tall, from their soles at y = 0 to the top of their hair
// at y = -1000. Only their proportions change here, so scaling them gives an exact height.
import markup
import ./animation { Color, Corner, Key, Reel, ShapeKey }
import ./schedule { Span }
import ./typical { Age }

// Heights above the floor, and distances from the body's middle.
type Build {
  head: F64,  // from the chin to the top
  shoulder_height: F64,
  hip_height: F64,
  shoulder: F64,
  waist: F64,
  hip: F64,
  arm: F64,  // its thickness
}

// A baby is under four heads tall, with a round belly and short legs. An adult is nearly seven.
fn build_at(age: Age) -> Build {
  newborn = typical.height(0)
  maturity = F64(typical.height(age) - newborn) / F64(typical.height(typical.grown_up) - newborn)
  head = 1000.0 / (3.6 + 3.2 * maturity)
  Build {
    head,
    shoulder_height: 1000.0 - head - (20.0 * maturity - 4.0),
    hip_height: 320.0 + 175.0 * maturity,
    shoulder: 124.0 - 24.0 * maturity,
    waist: 136.0 - 62.0 * maturity,
    hip: 128.0 - 42.0 * maturity,
    arm: 70.0 - 28.0 * maturity,
  }
}

// Each of these outlines the right half of a part.
type Part = neck | arm | leg | shoe | shirt

fn Build.outline(self, part: Part) -> List<(F64, F64)> {
  top = @shoulder_height
  wrist = @hip + 16.0  // the inner side
  hand_height = @hip_height - 55.0
  ankle = @hip * 0.82  // the outer side
  sleeve = top - (top - @hip_height) * 0.38
  match part {
    :neck => [(@head * 0.17, top + 70.0), (@head * 0.17, top - 40.0)]
    :arm => [
      (@shoulder - @arm * 0.7, top - 40.0),
      (@shoulder + @arm * 0.2, top - 40.0),
      (wrist + @arm, hand_height),
      (wrist + @arm * 0.1, hand_height - 8.0),
    ]
    :leg => [
      (@hip, @hip_height + 50.0),
      (ankle, 22.0),
      (@hip * 0.2, 22.0),
      (4.0, @hip_height - 60.0),
    ]
    :shoe => [(@hip * 0.16, 48.0), (ankle, 48.0), (ankle + 46.0, 0.0), (@hip * 0.14, 0.0)]
    :shirt => [
      (@head * 0.2, top),
      (@shoulder, top - 14.0),
      (@shoulder + @arm * 0.75, sleeve),
      (@waist + 6.0, sleeve - 16.0),
      (@waist, (sleeve + @hip_height) / 2.0),
      (@hip + 8.0, @hip_height),
    ]
  }
}

// Arms and shoes come in pairs. The other parts are one shape across the body's middle.
fn Build.shapes(self, part: Part) -> List<List<Corner>> {
  right = @outline(part).map(((x, height)) => Corner { x, y: -height })
  left = right.map(corner => Corner { x: -corner.x, y: corner.y }).reversed()
  if part is :arm | :shoe { [right, left] } else { [right + left] }
}

pub data Look { shirt: Color, trousers: Color, hair: Color }

const looks = [
  Look { shirt: 0x2a7f86, trousers: 0x33415c, hair: 0x4a3427 },
  Look { shirt: 0xd1495b, trousers: 0x4a4e69, hair: 0x7b4a2a },
  Look { shirt: 0x3769b1, trousers: 0x6b5844, hair: 0x2f2622 },
  Look { shirt: 0xc7780a, trousers: 0x3d5a80, hair: 0x96592c },
  Look { shirt: 0x7d53a8, trousers: 0x3c4650, hair: 0x3b2a20 },
  Look { shirt: 0x4d8b31, trousers: 0x54473f, hair: 0x5d3b22 },
]

pub fn look_at(place: Size) -> Look { looks[place % looks.size] }

const skin = 0xe2b08a
const shoe_leather = 0x3a302b

// `ages` gives the figure's age at some moments, from the start of the reel to its end. During
// `guesses` it's a pale sketch with a dashed outline.
pub fn draw(reel: Reel, look: Look, ages: [(Duration, Age)], guesses: [Span]) -> Html {
  builds = ages.map(((at, age)) => (at, build_at(age)))
  parts: List<(Part, Color)> = [
    (:neck, skin),
    (:arm, skin),
    (:leg, look.trousers),
    (:shoe, shoe_leather),
    (:shirt, look.shirt),
  ]
  var body = List<Html>()
  for (part, color) in parts {
    keys = builds.map(((at, build)) => ShapeKey { at, shapes: build.shapes(part) })
    body.push(paint(reel, guesses, color, reel.path(keys, 26.0)))
  }

  sizes = builds.map(((at, build)) => Key { at, x: build.head / 100.0, y: build.head / 100.0 })
  grown_head = reel.transformed(:scale, sizes, head(reel, look, guesses))
  whole: Html = """
    <g stroke-width='5' stroke-dasharray='16 11'>{body}</g>
    <g stroke-width='2.6' stroke-dasharray='8 6' transform='translate(0 -1000)'>{grown_head}</g>
    """
  reel.outlined(guesses, look.shirt, whole)
}

// It's 100 units tall, and hangs from y = 0.
fn head(reel: Reel, look: Look, guesses: [Span]) -> Html {
  hair = paint(
    reel,
    guesses,
    look.hair,
    "<path d='M0 0C-38 0-53 26-50 58Q-49 80-36 82H36Q49 80 50 58C53 26 38 0 0 0Z'/>",
  )
  face = paint(
    reel,
    guesses,
    skin,
    "<path d='M-40 48Q-4 46 18 27Q28 42 40 48C44 82 24 101 0 101S-44 82-40 48Z'/>",
  )
  """
    {hair}{face}
    <g fill='#3a302b' stroke='none'>
    <circle cx='-16' cy='62' r='4.5'/><circle cx='16' cy='62' r='4.5'/>
    <path d='M-14 78Q0 94 14 78Q0 85-14 78Z'/>
    </g>
    """
}

fn paint(reel: Reel, guesses: [Span], color: Color, shapes: Html) -> Html {
  reel.filled(guesses, faded(color), color, shapes)
}

// Takes each channel most of the way to white.
fn faded(color: Color) -> Color {
  [16, 8, 0].sum(shift => (255 - (255 - ((color >> shift) & 255)) / 4) << shift)
}
