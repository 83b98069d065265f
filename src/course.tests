import ./bout { play }
import ./canal { Canal }
import ./contestants { Contestant, Pairing }

test "each frame starts and ends where the record has the ferry" (canal: Canal, pairing: Pairing) {
  rivals = pairing.rivals()
  frames = storyboard.frames(play(canal, rivals))
  points = positions(frames)
  expect points.size == frames.size * 4 + 1
  for at, frame in frames {
    expect points[at * 4].text() == point(frame.beat.before.ferry.position).text()
    expect points[at * 4 + 4].text() == point(frame.beat.after.ferry.position).text()
  }
}

test "within a beat, the ferry's speed changes evenly from one recorded speed to the next" (
  canal: Canal,
  pairing: Pairing,
) {
  rivals = pairing.rivals()
  played = play(canal, rivals)
  points = positions(storyboard.frames(played))
  for number, beat in played.beats {
    (from, to) = (beat.before.ferry.velocity, beat.after.ferry.velocity)
    for quarter in 0..4 {
      at = (2 + number) * 4 + quarter
      middle = (F64(quarter) + 0.5) / 4.0
      along = F64(from.along) + F64(to.along - from.along) * middle
      across = F64(from.across) + F64(to.across - from.across) * middle

      // A pixel in a quarter of a beat is 20 cm a beat. The record rounds off half a centimeter.
      expect (20.0 * (points[at + 1].x - points[at].x) - along).abs() < 0.501
      expect (20.0 * (points[at + 1].y - points[at].y) - across).abs() < 0.501
    }
  }
}
