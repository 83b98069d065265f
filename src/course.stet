// Where the ferry is in the picture, whose origin is the middle of the starting line.
import ./bout { Beat }
import ./canal { Vector }
import ./motion { Point, samples_per_frame }
import ./storyboard { Frame }

const centimeters_per_pixel = 5.0

pub fn pixels(centimeters: Int) -> F64 { F64(centimeters) / centimeters_per_pixel }

fn point(vector: Vector) -> Point { Point { x: pixels(vector.along), y: pixels(vector.across) } }

// The ferry's position at each sample. Every frame starts and ends just where the record has it.
pub fn positions(frames: [Frame]) -> List<Point> {
  var points: List<Point> = [point(frames[0].beat.before.ferry.position)]
  for frame in frames {
    for sample in 1..=samples_per_frame {
      points.push(position_during(frame.beat, F64(sample) / F64(samples_per_frame)))
    }
  }

  points
}

// The speed changes evenly through a beat, so the ferry follows a parabola.
fn position_during(beat: Beat, part: F64) -> Point {
  from = point(beat.before.ferry.position)
  to = point(beat.after.ferry.position)
  start_speed = point(beat.before.ferry.velocity)
  end_speed = point(beat.after.ferry.velocity)
  bend = part * (part - 1.0) / 2.0
  Point {
    x: from.x + (to.x - from.x) * part + (end_speed.x - start_speed.x) * bend,
    y: from.y + (to.y - from.y) * part + (end_speed.y - start_speed.y) * bend,
  }
}

// The hull swings part of the way toward its sideways drift. This is only for looks.
pub fn headings(positions: [Point]) -> List<F64> {
  List.filled_by(positions.size, at => {
    drift = positions[min(at + 2, positions.size - 1)].y - positions[max(at - 2, 0)].y
    drift.atan2(130.0).to_degrees()
  })
}
