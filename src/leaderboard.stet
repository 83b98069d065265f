// The standings, in which each woman's points are a length of her cloth.
import markup
import ./cloth { cream, ink, red }
import ./contestants { Contestant }
import ./figures
import ./lettering { Label }
import ./motion
import ./tournament { Standing }

// The rows share a height of 672, and winning every match earns a length of up to 264.
data Layout { guests: Int }

fn Layout.of(standings: [Standing]) -> Layout { Layout { guests: max(standings.size - 8, 0) } }

fn Layout.row_height(self) -> Int { 672 / (8 + @guests) }

fn Layout.width_per_point(self) -> Int { 264 / (4 * (7 + @guests)) }

// A size in a row goes by even steps, from what suits eight rows to what suits twelve.
fn Layout.size(self, with_eight: Int, with_twelve: Int) -> Int {
  with_eight + (with_twelve - with_eight) * @guests / 4
}

// Every length unrolls at this speed, so the winner's is the last to stop.
const seconds_per_point = 0.2

// A panel of 376 by 764.
pub fn draw(standings: [Standing]) -> Html {
  layout = Layout.of(standings)
  var rows = List<Html>()
  for at, standing in standings {
    rows.push(
      "<g class='standing' transform='translate(0 {58 + at * layout.row_height()})'>{row(standing, layout)}</g>"
    )
  }

  """
    <rect width='376' height='764' rx='14' fill='{cream}' stroke='{ink}' stroke-width='5'/>
    <text x='188' y='42' font-size='32' text-anchor='middle' fill='{red}'>Final standings</text>
    {rows}
    <text x='188' y='749' font-size='15' text-anchor='middle' font-weight='normal'>Each pair meets on
    both banks. Win 2, draw 1.</text>
    """
}

fn row(standing: Standing, layout: Layout) -> Html {
  woman = standing.contestant
  points = standing.points()
  width = points * layout.width_per_point()
  unroll: Html = if points > 0 { motion.unroll(width, F64(points) * seconds_per_point) } else { "" }
  left = layout.size(94, 80)
  name = Label { x: left, y: layout.size(27, 19), room: 314 - left, font_size: layout.size(23, 19) }
  habit = Label {
    x: left,
    y: layout.size(45, 35),
    room: 362 - left,
    font_size: 15,
    weight: :normal,
    font_style: "italic",
  }

  """
    <path d='M14 0H362' stroke='{ink}' stroke-width='2' stroke-dasharray='0 6'/>
    <g transform='translate({layout.size(42, 38)} {layout.size(54, 37)})'>{portrait(woman, layout.size(100, 68))}</g>
    {name.set(lettering.name("{standing.place}. {woman.name()}"))}
    {habit.set(lettering.own_words(woman.habit()))}
    <text x='360' y='{layout.size(31, 22)}' font-size='{layout.size(28, 24)}' text-anchor='end' fill='{red}'>{points}</text>
    <g transform='translate({left} {layout.size(64, 46)})'><rect y='{-layout.size(12, 6)}' width='{width}' height='{layout.size(25, 12)}' rx='3'
      fill='url(#cloth-{woman.id()})' stroke='{ink}' stroke-width='2'>{unroll}</rect></g>
    """
}

// Portraits shrink with the rows. One that's at full size needs no group to scale it.
fn portrait(woman: Contestant, percent: Int) -> Html {
  if percent == 100 { return figures.portrait(woman) }
  "<g transform='scale({F64(percent) / 100.0})'>{figures.portrait(woman)}</g>"
}
