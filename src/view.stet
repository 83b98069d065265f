// The window that the replay is seen through. Places in it are measured from its top left corner.
import ./motion { Point }
import ./scenery

pub const width = 1148.0
pub const height = 610.0

// Where the origin of the scene is, until the view moves sideways.
pub const origin = Point { x: 470.0, y: 310.0 }

// It moves when the ferry is farther than this from the center line, which is rare, or sooner if
// the hull is turned so far that it would touch the line around the view.
const room_across = 235.0
const edge = 3.0

// How far the scene is moved at each sample, to keep the whole ferry in view.
pub fn panning(positions: [Point], headings: [F64]) -> List<Point> {
  List.filled_by(positions.size, at => {
    // The hull goes on turning between samples, so this allows for those on either side.
    var reach = 0.0
    for heading in headings[max(at - 1, 0)..min(at + 2, headings.size)] {
      reach = max(reach, scenery.ferry_reach(heading))
    }

    north = min(room_across, origin.y - edge - reach)
    south = min(room_across, height - origin.y - edge - reach)
    Point { x: 0.0, y: positions[at].y.clamp(-north, south) - positions[at].y }
  })
}
