// The standings, in which each woman's points are a length of her cloth.
import markup
import ./cloth { cream, ink, red }
import ./figures
import ./motion
import ./tournament { Standing }

const row_height = 84
const width_per_point = 9

// Every length unrolls at this speed, so the winner's is the last to stop.
const seconds_per_point = 0.2

// A panel of 376 by 764.
pub fn draw(standings: [Standing]) -> Html {
  var rows = List<Html>()
  for at, standing in standings {
    rows.push(
      "<g class='standing' transform='translate(0 {58 + at * row_height})'>{row(standing)}</g>"
    )
  }

  """
    <rect width='376' height='764' rx='14' fill='{cream}' stroke='{ink}' stroke-width='5'/>
    <text x='188' y='42' font-size='32' text-anchor='middle' fill='{red}'>Final standings</text>
    {rows}
    <text x='188' y='749' font-size='15' text-anchor='middle' font-weight='normal'>Each pair meets on
    both banks. Win 2, draw 1.</text>
    """
}

fn row(standing: Standing) -> Html {
  woman = standing.contestant
  points = standing.points()
  width = points * width_per_point
  unroll: Html = if points > 0 { motion.unroll(width, F64(points) * seconds_per_point) } else { "" }
  """
    <path d='M14 0H362' stroke='{ink}' stroke-width='2' stroke-dasharray='0 6'/>
    <g transform='translate(42 54)'>{figures.portrait(woman)}</g>
    <text x='94' y='27' font-size='23'>{standing.place}. {woman.title()}</text>
    <text x='94' y='45' font-size='15' font-style='italic' font-weight='normal'>{woman.habit()}</text>
    <text x='360' y='31' font-size='28' text-anchor='end' fill='{red}'>{points}</text>
    <g transform='translate(94 64)'><rect y='-12' width='{width}' height='25' rx='3'
      fill='url(#cloth-{woman.id()})' stroke='{ink}' stroke-width='2'>{unroll}</rect></g>
    """
}
