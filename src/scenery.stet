// The canal, its fields and its dock, and the ferry. All are drawn in the course's pixels.
import markup
import ./canal { Bank, Canal, Vector, dock_distance, half_width, reach_count, reach_length }
import ./cloth { cobalt, cream, green, ink, lime, magenta, orange, red, saffron, turquoise }
import ./contestants { Contestant }
import ./course { pixels }
import ./figures
import ./lettering { Label }
import ./manners { Pair }
import ./motion { Point, tenths }

// Where the landscape begins and ends, and how far both fields go from the center line.
pub data Extent { left: F64, right: F64, depth: F64 }

pub fn landscape(canal: Canal, extent: Extent) -> Html {
  Extent { left, right, depth } = extent
  length = pixels(dock_distance)
  edge = pixels(half_width)
  """
    <pattern id='rice' width='84' height='72' patternUnits='userSpaceOnUse'>
    <rect width='84' height='72' fill='{green}'/>
    <path id='sprout' d='M21 31Q13 17 21 5Q29 17 21 31Q9 29 6 16Q18 18 21 31Q24 18 36 16Q33 29 21 31'
      fill='#3fae49' stroke='#09603a' stroke-width='2'/><use href='#sprout' x='42' y='36'/>
    <path d='M63 18h.1M21 54h.1' stroke='{lime}' stroke-width='7'/></pattern>
    <pattern id='bank' width='24' height='16' y='{-edge}' patternUnits='userSpaceOnUse'>
    <rect width='24' height='16' fill='{orange}'/><path d='M0 16L12 0L24 16Z' fill='{cream}'/></pattern>
    <rect x='{left}' y='{-depth}' width='{right - left}' height='{2.0 * depth}' fill='url(#rice)'/>
    <rect x='{left}' y='{-edge - 16.0}' width='{length - left}' height='{2.0 * edge + 32.0}'
      fill='url(#bank)' stroke='{ink}' stroke-width='3'/>
    {List.filled_by(reach_count, index => reach(canal, index, left))}
    """
}

// The center line, the distances and the dock, which go over the wake.
pub fn markings(rivals: Pair<Contestant>, left_edge: F64) -> Html {
  line = "M{left_edge} 0H{pixels(dock_distance)}"
  """
    <g stroke-dasharray='14 16'><path d='{line}' stroke='{ink}' stroke-width='8'/>
    <path d='{line}' stroke='{cream}' stroke-width='4'/></g>
    {List.filled_by(reach_count, index => signpost(index * reach_length))}
    {Bank.all.map(bank => slipway(bank, rivals.on(bank)))}
    """
}

// The ripples on a reach point the way that its current runs, and move at its speed.
fn reach(canal: Canal, index: Int, left_edge: F64) -> Html {
  current = canal.current_at(Vector { along: index * reach_length })
  (x, y) = (pixels(current.along), pixels(current.across))
  left = if index == 0 { left_edge } else { pixels(index * reach_length) }
  right = pixels((index + 1) * reach_length)
  edge = pixels(half_width)
  """
    <pattern id='reach-{index}' width='30' height='48' patternUnits='userSpaceOnUse'
      patternTransform='rotate({tenths(y.atan2(x).to_degrees())})'>{motion.flowing(30, x.hypot(y))}
    <rect width='30' height='48' fill='#16288f'/>
    <path d='M6 0Q10 16 24 24Q10 32 6 48' fill='none' stroke='{cobalt}' stroke-width='5'/>
    <circle cx='6' cy='24' r='2.5' fill='{turquoise}'/></pattern>
    <rect x='{left}' y='{-edge}' width='{right - left}' height='{2.0 * edge}'
      fill='url(#reach-{index})' stroke='{ink}' stroke-width='3'/>
    """
}

// The dock is a slipway across the end of the canal, and each half is spread with a woman's cloth.
fn slipway(bank: Bank, woman: Contestant) -> Html {
  edge = pixels(half_width)
  top = if bank is :north { -edge } else { 0.0 }
  sign = Label { y: 7, room: 114, font_size: 20, alignment: :center }
  """
    <g transform='translate({pixels(dock_distance)} {top})'>
    <rect width='200' height='{edge}' fill='url(#cloth-{woman.id()})' stroke='{ink}' stroke-width='6'/>
    <g transform='translate(218 {edge / 2.0}) rotate(90)'>
    <rect x='{-edge / 2.0}' y='-18' width='{edge}' height='36' fill='{cream}' stroke='{ink}' stroke-width='6'/>
    {sign.set(lettering.name(woman.name()))}</g></g>
    """
}

// The women who aren't in this match wait behind the dock.
pub fn spectators(rivals: Pair<Contestant>, entrants: [Contestant]) -> Html {
  crowd = entrants.filter(woman => woman != rivals.north and woman != rivals.south)
  Html.join(List.filled_by(crowd.size, at => {
    (x, y, scale) = standing_room(at, crowd.size)
    figure = figures.spectator(crowd[at])
    "<g transform='translate({pixels(dock_distance) + F64(x)} {y}) scale({scale})'>{figure}</g>"
  }))
}

// Six stand in two rows of three. Up to ten are drawn smaller, in rows of four, three and three.
fn standing_room(at: Int, crowd_size: Int) -> (Int, Int, Literal) {
  if crowd_size <= 6 {
    return (385 + at % 3 * 100 + at / 3 * 45, at / 3 * 105, ".75")
  }

  (row, column) = if at < 4 { (1, at) } else if at < 7 { (0, at - 4) } else { (2, at - 7) }
  first = if row == 1 { 390 } else { 430 }
  (first + column * 80, row * 92 - 46, ".6")
}

fn signpost(along: Int) -> Html {
  """
    <g transform='translate({pixels(along)} {pixels(half_width) + 8.0})'>
    <rect x='-44' y='-12' width='88' height='24' rx='12'/>
    <text y='5' font-size='14' text-anchor='middle' fill='{cream}'>{(dock_distance - along) / 100} m to go</text></g>
    """
}

// The ferry, centered on its towing post. It carries a bowl of oranges and a goat.
pub fn ferry() -> Html {
  hull = "M-84-26Q-20-52 40-34Q78-22 100 0Q78 22 40 34Q-20 52-84 26Q-94 0-84-26Z"
  """
    <path d='{hull}' stroke='{ink}' stroke-width='17'/><path d='{hull}' stroke='#fff' stroke-width='13'/>
    <g stroke='{ink}' stroke-width='3'><path d='{hull}' fill='{red}'/>
    <path d='M-79-22Q-20-45 39-28Q70-18 89 0Q70 18 39 28Q-20 45-79 22Q-87 0-79-22Z' fill='none'
      stroke='{cream}' stroke-width='5' stroke-dasharray='0 10'/>
    <path d='M-74-17Q-20-38 37-22Q62-14 78 0Q62 14 37 22Q-20 38-74 17Q-80 0-74-17Z' fill='{saffron}'/>
    <path d='M-70-9H62M-70 9H62' stroke='{orange}' stroke-width='2'/>
    <g stroke-width='2'><circle cx='42' r='18' fill='{cobalt}'/><g fill='{orange}'>
    <circle cx='36' cy='-6' r='6.5'/><circle cx='49' cy='-3' r='6.5'/><circle cx='40' cy='7' r='6.5'/></g></g>
    <g transform='translate(-46 10)'>{goat()}</g></g>
    """
}

// At most how far the ferry reaches north or south of its towing post, when it's turned by this
// much. That goes from the goat's horns to the bow.
pub fn ferry_reach(degrees: F64) -> F64 { 56.0 + 53.0 * degrees.to_radians().sin().abs() }

fn goat() -> Html {
  """
    <path d='M-15-14V2M-8-14V4M8-14V4M14-14V2M-20-26L-26-35' stroke-width='4.5'/>
    <path d='M19-48Q13-60 4-58M23-48Q21-62 13-64' fill='none'/>
    <path d='M-21-20Q-22-33-6-32H8L13-45Q22-53 29-45L37-36Q36-30 29-32L27-24L22-32Q22-12 10-11H-10Q-21-11-21-20Z'
      fill='#fff' stroke-width='2.5'/>
    <path d='M-12-32H4V-18H-12Z' fill='{magenta}' stroke-width='2'/>
    <path d='M25-42h.1M16-43L9-39' stroke-width='4'/>
    """
}

pub fn towing_post() -> Html {
  "<circle r='10' fill='{turquoise}' stroke='{ink}' stroke-width='3'/><circle r='3.5'/>"
}
