// These watch the replay through the viewer, and compare what's seen with the match's record.
import ./bout { play, samples }
import ./canal { Canal, Vector }
import ./contestants { Contestant }
import ./manners { Pair }
import ./storyboard { Frame }
import ./viewer { Place, Shape, find, only }

data Screening { bout: Bout, frames: List<Frame>, shapes: List<Shape> }

fn screen(bout: Bout) -> Screening {
  frames = storyboard.frames(bout)
  Screening { bout, frames, shapes: viewer.read(draw(bout).xml(), frames.size) }
}

// Where the ferry's towing post is at the start of each frame.
fn Screening.posts(self) -> List<Place> { find(@shapes, "ferry", "path")[0].origins }

// Where a spot on the canal should be, judging by the ferry. A pixel is 5 cm.
fn Screening.spot(self, position: Vector, frame: Int) -> Place {
  post = @posts()[frame]
  ferry = @frames[frame].beat.before.ferry.position
  Place {
    x: post.x + F64(position.along - ferry.along) / 5.0,
    y: post.y + F64(position.across - ferry.across) / 5.0,
  }
}

// The side that the ferry docked on, from where it stopped.
fn Screening.winning_bank(self) -> Bank? {
  end = @bout.final_state().ferry.position
  if end.along < 12_000 or end.across == 0 or end.across.abs() > 600 { return none }
  if end.across < 0 { :north } else { :south }
}

fn Screening.landscape_filled_with(self, pattern: Str) -> List<Shape> {
  find(@shapes, "landscape", "rect").filter(shape => shape.attribute("fill") == "url(#{pattern})")
}

fn Screening.expect_dock(self) {
  last = @frames.size - 1
  for bank in Bank.all {
    woman = @bout.rivals.on(bank)
    half = only(@landscape_filled_with("cloth-{woman}"))
    if @winning_bank() is some(side) { expect half.covers(@posts()[last], last) == (side == bank) }

    // Her half begins at the finish, and goes from the center line to her bank.
    for along in [11_999, 12_001] {
      for out in [-1, 1, 599, 601] {
        expect half.covers(@spot(Vector { along, across: bank.sign * out }, last), last)
          == (along > 12_000 and 0 < out < 600)
      }
    }

    name = only(find(@shapes, "landscape", "text").filter(shape => shape.text == woman.title))
    expect half.covers(Place { ..name.origins[last], x: half.origins[last].x }, last)
  }
}

test "the ferry docks on the half that has the winner's cloth and name" {
  screen(each(samples())).expect_dock()
}

// test/watch.py checks which way each reach's ripples point.
fn Screening.expect_canal(self) {
  for reach in 0..8 {
    water = only(@landscape_filled_with("reach-{reach}"))
    for along in [1, 1499] {
      for across in [-601, -599, 599, 601] {
        expect water.covers(@spot(Vector { along: reach * 1500 + along, across }, 0), 0)
          == (across.abs() < 600)
      }
    }

    expect not water.covers(@spot(Vector { along: reach * 1500 + 1501 }, 0), 0)
    expect water.covers(@spot(Vector { along: reach * 1500 - 1 }, 0), 0) == (reach == 0)

    words = "{120 - 15 * reach} m to go"
    sign = only(find(@shapes, "landscape", "text").filter(shape => shape.text == words))
    expect sign.origins[0].x == @spot(Vector { along: reach * 1500 }, 0).x
  }
}

test "each reach and its signpost are drawn where the rules have them" {
  screen(samples()[0]).expect_canal()
}

test "any match is shown as it was played" (canal: Canal, rivals: Pair<Contestant>) {
  if rivals.north == rivals.south { return }
  screening = screen(play(canal, rivals))
  screening.expect_dock()
}
