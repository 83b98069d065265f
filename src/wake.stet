// The wake is a train of overlapping scallops, which spread as the ferry leaves them. Each is in
// the cloth of the woman whose side it's on, so the wake keeps a record of the lead. On the center
// line nobody leads, and it's plain foam.
import markup
import ./canal { Bank }
import ./cloth { Dyes, cream, ink }
import ./contestants { Contestant }
import ./manners { Pair }
import ./motion { Point, tenths }

const spacing = 36.0
const spreading_samples = 15

pub fn draw(rivals: Pair<Contestant>, positions: [Point], headings: [F64]) -> Html {
  scallops = drops(positions).map(at => {
    y = tenths(positions[at].y)
    design: Literal = if y < 0.0 { "north" } else if y > 0.0 { "south" } else { "level" }
    full = min(at + spreading_samples, positions.size - 1)
    scallop = motion.spreading(at, full, positions.size, "<use href='#scallop-{design}'/>")
    placed: Html = "<g transform='translate({positions[at].text()}) rotate({tenths(headings[at])})'>{scallop}</g>"
    placed
  })

  "<defs>{Bank.all.map(bank => scallop_design(bank, rivals.on(bank)))}{foam()}</defs>{scallops}"
}

// The samples at which a scallop is left, which are spaced out along the ferry's course.
fn drops(positions: [Point]) -> List<Int> {
  var samples = List<Int>(), last = positions[0]
  for at, position in positions {
    if (position.x - last.x).hypot(position.y - last.y) >= spacing {
      samples.push(at)
      last = position
    }
  }

  samples
}

fn scallop_design(bank: Bank, woman: Contestant) -> Html {
  Dyes { ground, figure, accent } = cloth.dyes(woman)
  """
    <g id='scallop-{bank}'><circle r='64' fill='{accent}' stroke='{ink}' stroke-width='3'/>
    <circle r='58' fill='none' stroke='{ink}' stroke-width='4.5' stroke-dasharray='0 10.12'/>
    <circle r='52' fill='{ground}' stroke='{ink}' stroke-width='2'/>
    <circle r='13' fill='{figure}' stroke='{ink}' stroke-width='2'/>
    {List.filled_by(6, at => petal(woman, at * 60))}</g>
    """
}

fn foam() -> Html {
  "<circle id='scallop-level' r='64' fill='{cream}' stroke='{ink}' stroke-width='3'/>"
}

fn petal(woman: Contestant, degrees: Int) -> Html {
  "<use href='#motif-{woman.id()}' transform='rotate({degrees}) translate(-34 0) rotate({-degrees}) scale(.85)'/>"
}

test "scallops are left only as the ferry moves on" {
  course = [0.0, 0.0, 20.0, 40.0, 60.0, 80.0, 80.0, 80.0].map(x => Point { x, y: 0.0 })
  expect drops(course) == [3, 5]
}
