// The picture of each kind of mount. Each is drawn around 0,0 for light that travels east, and is
// then moved and turned into place.
import markup
import ./bench { Kind }
import ./grid { Heading, Hole, Leg }
import ./layout { Mirror, Pose }

// These are in pixels. A laser and a stop reach a little beyond their round bases.
const mount_radius = 19
pub const mount_reach = 20
pub const arrow_reach = 6

pub data Point { x: Int, y: Int }

// `pitch` is the even number of pixels between holes. The symbols are the same size at any pitch.
pub data Scale { pitch: Int }

// Hole 1,1 is drawn one pitch from the picture's origin each way.
pub fn Scale.center(self, hole: Hole) -> Point {
  Point { x: hole.column * @pitch, y: hole.row * @pitch }
}

// Returns how many pixels of the board are outside its outer holes.
pub fn Scale.rim(self) -> Int { @pitch - 12 }

// Returns how many pixels of a body are outside its outer holes. That leaves a gap between two
// bodies that stand side by side, and room for a name below a body that's one hole wide.
pub fn Scale.body_rim(self) -> Int { @pitch / 2 - 7 }

// Returns none for a single step, which only has room for its label.
pub fn Scale.arrow_point(self, leg: Leg) -> Point? {
  if leg.steps > 1 { @center(leg.end()).moved(leg.heading, -mount_radius - 11) } else { none }
}

pub fn Point.moved(self, heading: Heading, pixels: Int) -> Point {
  Point { x: @x + heading.across * pixels, y: @y + heading.down * pixels }
}

// SVG's angles run clockwise.
table degrees(heading: Heading) -> Int {
  :east  => 0
  :south => 90
  :west  => 180
  :north => 270
}

pub fn part(kind: Kind, pose: Pose, scale: Scale) -> Html {
  // A splitter's coating is drawn for a left turn, and a quarter turn puts it on the other
  // diagonal.
  extra = if kind is :splitter and pose.hand is :right { 90 } else { 0 }
  placed(kind.name, scale.center(pose.at), degrees(pose.heading) + extra, mounted(shape(kind)))
}

// A mirror is a reflector that's turned halfway, with its back to the outside of the corner.
pub fn mirror(fold: Mirror, scale: Scale) -> Html {
  tilt = if fold.leaving == fold.arriving.turned(:left) { 45 } else { 315 }
  placed("mirror", scale.center(fold.at), degrees(fold.arriving) + tilt, mounted(shape(:reflector)))
}

// A stop catches the light that would spill from a splitter's unused face.
pub fn stop(at: Hole, outward: Heading, scale: Scale) -> Html {
  placed(
    "stop",
    scale.center(at),
    degrees(outward),
    "<rect x='14' y='-9' width='6' height='18' rx='2' fill='#1d2129'/>",
  )
}

pub fn arrow(at: Point, heading: Heading, color: Str) -> Html {
  placed("arrow", at, degrees(heading), "<path d='M6 0L-5 6V-6Z' fill='{color}'/>")
}

fn placed(name: Str, at: Point, angle: Int, picture: Html) -> Html {
  "<g class='{name}' transform='translate({at.x} {at.y}) rotate({angle % 360})'>{picture}</g>\n"
}

// The base is see-through, so that the beam shows right up to the glass.
fn mounted(picture: Html) -> Html {
  "<circle r='{mount_radius}' fill='#fff' fill-opacity='.45' stroke='#9a8767'/>{picture}"
}

fn shape(kind: Kind) -> Html {
  match kind {
    :source => """
      <rect x='-20' y='-10' width='31' height='20' rx='3' fill='#2b303b'/>
      <rect x='11' y='-5' width='7' height='10' rx='1' fill='#788294'/>
      <path d='M-10 -5L0 0L-10 5Z' fill='#ffd23f'/>
      """
    :lens => "<path d='M0 -18Q13 0 0 18Q-13 0 0 -18Z' fill='#a9dcf5' fill-opacity='.9' stroke='#1f6f99' stroke-width='1.5'/>"
    :filter => "<rect x='-4' y='-16' width='8' height='32' rx='1' fill='#f4c04e' fill-opacity='.9' stroke='#8c6308' stroke-width='1.5'/>"
    :splitter => """
      <rect x='-13' y='-13' width='26' height='26' fill='#a9dcf5' fill-opacity='.6' stroke='#1f6f99' stroke-width='1.5'/>
      <path d='M-13 13L13 -13' stroke='#12425c' stroke-width='2.5'/>
      """
    :reflector => """
      <rect y='-16' width='8' height='32' rx='1' fill='#2b303b'/>
      <rect x='-1' y='-16' width='3.5' height='32' fill='#dff1fb' stroke='#2b303b' stroke-width='.7'/>
      """
    :screen => """
      <path d='M5 -19H9V-5H17V5H9V19H5Z' fill='#2b303b'/>
      <rect y='-19' width='6' height='38' fill='#fff' stroke='#2b303b'/>
      <path d='M0 -7A5 7 0 0 0 0 7Z' fill='#ff6b57'/>
      """
  }
}
