// How a strongwoman is drawn. She faces left, toward the ferry, with her feet at the origin.
import markup
import ./cloth { Dyes, cream, ink, saffron }
import ./contestants { Contestant }
import ./motion { Point }

pub type Grip = taut | slack | dropped

// `lean` is in degrees, away from the ferry.
pub table Pose | lean: F64 | grip: Grip {
  pulling      | 25.0      | :taut
  resting      | 0.0       | :slack
  asking       | -7.0      | :dropped
  answering    | 3.0       | :dropped
  watching     | 0.0       | :dropped
  flexing      | 0.0       | :dropped
}

const face = Point { x: -2.0, y: -106.0 }

// Where the rope meets the short end that she bites, which keeps it clear of her face.
pub fn Pose.bit(self) -> Point {
  (x, y) = (face.x - 23.0, face.y + 11.0)
  angle = @lean.to_radians()
  Point { x: x * angle.cos() - y * angle.sin(), y: x * angle.sin() + y * angle.cos() }
}

table skin(woman: Contestant) -> Str {
  :akosua or :fatou    => "#8f5530"
  :comfort or :yaa     => "#a56539"
  :bisi or :zainab     => "#b87846"
  :ngozi or :philomena => "#9a5c35"
  :guest(_)            => "#ad6e40"
}

// Each guest has something about her face that nobody else has.
fn adornment(woman: Contestant) -> Html {
  :guest(guest) = woman else return ""
  Dyes { figure, accent, .. } = cloth.dyes(woman)
  match guest.seat {
    // Spectacles
    :first => """
      <g fill='none' stroke='{cream}' stroke-width='2'><circle cx='-13' r='5.5'/>
      <circle cx='1' r='5.5'/><path d='M-7.5-1h3M6.5-1L18-2'/></g>
      """
    // Beads
    :second => """
      <g stroke='{ink}' stroke-width='1.5' fill='{accent}'><circle cx='-12' cy='20' r='3.5'/>
      <circle cx='-5' cy='22.5' r='3.5' fill='{figure}'/><circle cx='2' cy='23' r='3.5'/>
      <circle cx='9' cy='21' r='3.5' fill='{figure}'/></g>
      """
    // A flower behind her ear
    :third => """
      <g stroke='{ink}' stroke-width='1.5' fill='{accent}'><circle cx='20' cy='-10' r='4.5'/>
      <circle cx='26' cy='-4' r='4.5'/><circle cx='20' cy='2' r='4.5'/><circle cx='14' cy='-4' r='4.5'/>
      <circle cx='20' cy='-4' r='3' fill='{figure}'/></g>
      """
    // Chalk on her cheeks
    :fourth =>
      "<path d='M2 5h.1M6.5 5h.1M11 4h.1M-16 5h.1M-12 6h.1' stroke='{cream}' stroke-width='3.2'/>"
  }
}

// A head and its wrap, centered on the face. The mouth is left to the caller.
fn head(woman: Contestant) -> Html {
  """
    <g stroke='{ink}' stroke-width='2.5'>
    <path d='M8-20Q10-52 32-48Q30-38 24-32Q40-36 42-20Q30-12 14-12Z' fill='{cloth.dyes(woman).accent}'/>
    <circle r='20' fill='{skin(woman)}'/>
    <path d='M-20-9Q-34-30-14-41Q14-50 25-26Q28-10 20 1Q4-15-20-9Z' fill='url(#cloth-{woman.id()})'/>
    <circle cx='16' cy='12' r='5' fill='none' stroke='{saffron}' stroke-width='3'/>
    <path d='M-16-2h7M-2-2h8M-6 1l-2 4h3' fill='none' stroke-width='1.7'/></g>
    <path d='M-13 0h.1M1 0h.1' stroke='{ink}' stroke-width='4'/>{adornment(woman)}
    """
}

fn smile() -> Html {
  "<path d='M-12 10Q-5 15 3 9' fill='none' stroke='{ink}' stroke-width='2'/>"
}

fn mouth(pose: Pose, woman: Contestant) -> Html {
  match pose {
    :pulling | :resting => """
      <path d='M-23 11H-10' stroke='{ink}' stroke-width='8'/>
      <path d='M-23 11H-10' stroke='{cream}' stroke-width='4' stroke-dasharray='6 6'/>
      <path d='M-14 8H1Q0 14-6 14T-14 8Z' fill='{cream}' stroke='{ink}' stroke-width='1.6'/>
      """
    :asking | :answering if woman != :akosua => "<ellipse cx='-6' cy='12' rx='4' ry='3.6'/>"
    :asking | :answering | :watching | :flexing => smile()
  }
}

pub fn portrait(woman: Contestant) -> Html { "{head(woman)}{smile()}" }

// An arm goes from the shoulder to the elbow, with a biceps between them, and on to the hand.
fn arm(woman: Contestant, side: Int, elbow: (Int, Int), hand: (Int, Int)) -> Html {
  outline = "M{side * 25} -80L{side * elbow.0} {elbow.1}L{side * hand.0} {hand.1}"
  biceps = "M{side * (25 + elbow.0) / 2} {(elbow.1 - 80) / 2 - 2}h.1"
  """
    <g fill='none' stroke='{ink}'><path d='{outline}' stroke-width='16'/>
    <path d='{biceps}' stroke-width='27'/></g>
    <g fill='none' stroke='{skin(woman)}'><path d='{outline}' stroke-width='11'/>
    <path d='{biceps}' stroke-width='22'/></g>
    """
}

// The hands never touch the rope.
fn arms(pose: Pose, woman: Contestant) -> Html {
  (front, back) = match pose {
    :pulling | :watching => (((48, -62), (25, -50)), ((48, -62), (25, -50)))
    :resting => (((37, -58), (36, -38)), ((38, -58), (8, -84)))
    :asking => (((48, -66), (72, -80)), ((38, -58), (4, -68)))
    :answering => (((48, -62), (70, -68)), ((48, -66), (60, -90)))
    :flexing => (((56, -82), (52, -112)), ((56, -82), (52, -112)))
  }

  "{arm(woman, -1, front.0, front.1)}{arm(woman, 1, back.0, back.1)}"
}

fn leg(woman: Contestant, x: Int, swings: [F64]) -> Html {
  shin: Html = """
    <path d='M0 0V30H-9' fill='none' stroke='{ink}' stroke-width='16'/>
    <path d='M0 0V30H-9' fill='none' stroke='{skin(woman)}' stroke-width='11'/>
    """
  "<g transform='translate({x} -37)'>{motion.turning(swings, shin)}</g>"
}

// One woman through the whole replay. She takes two steps in each frame in which she walks.
pub fn animated(woman: Contestant, poses: [Pose], is_walking: [Bool]) -> Html {
  var swings: List<F64> = [0.0]
  for walks in is_walking {
    stride = if walks { 24.0 } else { 0.0 }
    swings.extend([stride, 0.0, -stride, 0.0])
  }

  gestures = Pose.all.map(pose => {
    gesture: Html = """
      <g class='{pose}'>{arms(pose, woman)}
      <g transform='translate({face.text()})'>{mouth(pose, woman)}</g></g>
      """
    motion.showing(poses.map(each => each == pose), gesture)
  })

  motion.tilting(poses.map(pose => pose.lean), """
    {leg(woman, -12, swings)}{leg(woman, 14, swings.map(swing => -swing))}
    <g stroke='{ink}' stroke-width='2.5' fill='url(#cloth-{woman.id()})'>
    <path d='M-21-54H21Q34-40 33-21Q0-12-33-21Q-34-40-21-54Z'/>
    <path d='M-21-54Q-33-72-27-88Q0-95 27-88Q33-72 21-54Z'/>
    <rect x='-24' y='-58' width='48' height='9' rx='4' fill='{cloth.dyes(woman).accent}'/></g>
    <g transform='translate({face.text()})'>{head(woman)}</g>{gestures}
    """)
}

pub fn spectator(woman: Contestant) -> Html { animated(woman, [:watching], [false]) }
