// The window that the replay is seen through: what it shows of the scene, and where the cards lie
// on it. Places in it are measured from its top left corner.
import markup
import ./canal { Bank, dock_distance }
import ./course { pixels }
import ./motion { Point, samples_per_frame }
import ./scenery { Extent }
import ./signage

// The poster lays out its panels to suit these, and the captions below the view are as wide.
pub const width = 1148.0
pub const height = 610.0

// Where the origin of the scene is, until the view moves sideways. The ferry is always this far
// from the left, which leaves room astern for a card and the bubble by it. The women and their
// other bubbles are all ahead, so they can't meet that one. At the dock, so are the spectators.
pub const origin = Point { x: 470.0, y: 310.0 }

const card_inset = 14.0

// The top left corner of a woman's card, which is on her own side of the view.
pub fn card_corner(bank: Bank) -> Point {
  y = if bank is :north { card_inset } else { height - card_inset - signage.card_height }
  Point { x: card_inset, y }
}

// Where the tail of a bubble by her card ends, just off the edge that faces the canal. It's as far
// along that edge as it is along the bubble, so the two line up on the left.
pub fn spot_by_card(bank: Bank) -> Point {
  Point { x, y } = card_corner(bank)
  Point { x: x + 28.0, y: if bank is :north { y + signage.card_height + 5.0 } else { y - 5.0 } }
}

// At most how far the view sees astern of the ferry or to either side, and a little to spare.
const sight = max(origin.x, max(origin.y, height - origin.y)) + 30.0

// The landscape goes on at least this far around the course. That has to be more than the view sees
// ahead of a ferry that has slid past the dock.
const margin = 1200.0

// How much landscape it takes to fill the view throughout. A ferry that nobody pulls drifts back
// past the margin, and two women who pull in time can swing it past the margin on either side.
pub fn extent_for(positions: [Point]) -> Extent {
  hindmost = positions.min_by(point => point.x) else panic("a course has a start")
  farthest = positions.max_by(point => point.y.abs()) else panic("a course has a start")
  Extent {
    left: min(-margin, hindmost.x.floor() - sight),
    right: pixels(dock_distance) + margin,
    depth: max(margin, farthest.y.abs().ceil() + sight),
  }
}

// The view moves when the ferry is farther than this from the center line, which is rare, or sooner
// if the hull is turned so far that it would touch the line around the view.
const room_across = 235.0
const edge = 3.0

// How far the scene is moved at each sample, to keep the whole ferry in view.
pub fn panning(positions: [Point], headings: [F64]) -> List<Point> {
  List.filled_by(positions.size, at => {
    // The hull goes on turning between samples, so this allows for those on either side.
    var reach = 0.0
    for heading in headings[max(at - 1, 0)..min(at + 2, headings.size)] {
      reach = max(reach, scenery.ferry_reach(heading))
    }

    north = min(room_across, origin.y - edge - reach)
    south = min(room_across, height - origin.y - edge - reach)
    Point { x: 0.0, y: positions[at].y.clamp(-north, south) - positions[at].y }
  })
}

// Whether something stays in view for the whole of a frame. It reaches down from `top` to `bottom`,
// which are measured from a place in the scene.
pub fn shows_throughout(panning: [Point], frame: Int, place: Point, top: F64, bottom: F64) -> Bool {
  panning[frame * samples_per_frame..(frame + 1) * samples_per_frame + 1].all(scene => {
    y = origin.y + scene.y + place.y
    0.0 <= y + top and y + bottom <= height
  })
}

// Moves the content's origin from a place in the scene to the view's corner, and holds it there
// wherever the scene goes.
pub fn pinned(panning: [Point], place: Point, content: Html) -> Html {
  (x, y) = (origin.x + place.x, origin.y + place.y)
  motion.moving(panning.map(scene => Point { x: -x - scene.x, y: -y - scene.y }), content)
}
