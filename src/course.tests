import ./bout { play }
import ./canal { Canal }
import ./contestants { Contestant }
import ./manners { Pair }

test "each frame starts and ends where the record has the ferry" (
  canal: Canal,
  rivals: Pair<Contestant>,
) {
  frames = storyboard.frames(play(canal, rivals))
  points = positions(frames)
  expect points.size == frames.size * 4 + 1
  for at, frame in frames {
    expect points[at * 4].text() == point(frame.beat.before.ferry.position).text()
    expect points[at * 4 + 4].text() == point(frame.beat.after.ferry.position).text()
  }
}
