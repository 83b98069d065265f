// These read the animation back out of the SVG, and compare it with the tournament's record.
import ./bout { Bout }
import ./canal { Bank, Canal }
import ./contestants { Pairing, the_eight }
import ./lineup { Party }
import ./manners { Act }

fn after(text: Str, mark: Str) -> Str {
  text.cut_text(mark).1 else panic("the picture has no {mark}")
}

// The values of the first animation in this text.
fn first_track(text: Str) -> List<Str> { after(text, "values='").cut('\'').0.split(';').list() }

fn centimeters(pixels: Str) -> Int {
  (5.0 * (pixels.to_float() else panic("{pixels} isn't a number"))).round().to_int()
    else panic("{pixels} is too large")
}

// Whether the group of this class is shown, in each frame. Its animation comes just before it.
fn is_shown(text: Str, class: Str, frames: Size) -> List<Bool> {
  (before, some(_)) = text.cut_text("<g class='{class}'") else return List.filled(frames, false)
  last_animation = before.split_text("<animate ").last() else panic("it isn't animated")
  first_track(last_animation).map(value => value == "inline")
}

test "the replay shows the featured match's course and acts, beat for beat" (seed: Int) {
  tournament = Tournament.play(Canal.from_seed(seed))
  beats = tournament.featured().beats
  picture = svg(tournament, seed)
  landscape = first_track(after(picture, "id='landscape'"))
  ferry = first_track(after(picture, "id='ferry'"))
  for number, beat in beats {
    sample = (2 + number + 1) * 4
    expect -centimeters(landscape[sample].cut(' ').0) == beat.after.ferry.position.along
    expect centimeters(after(ferry[sample], " ")) == beat.after.ferry.position.across
  }

  for bank in Bank.all {
    woman = after(picture, "<g id='{bank}'>").cut_text("<g id=").0
    shown = ["pulling", "taut", "resting", "asking", "answering"].map(class => {
      is_shown(woman, class, ferry.size / 4)
    })

    for number, beat in beats {
      act: Act = beat.acts.on(bank)
      expect shown.map(track => track[2 + number])
        == [act is :pull, act is :pull, act is :rest, act is :ask(_), act is :answer(_)]
    }
  }
}

// The view reaches 15 m to either side of its middle, and the hull needs 2.5 m of that.
fn keeps_ferry_in_view(played: Bout) -> Bool {
  picture = replay.draw(played, the_eight).into_text()
  offsets = ["id='scene'", "id='ferry'"].map(mark => {
    first_track(after(picture, mark)).map(value => centimeters(after(value, " ")))
  })

  every i in 0..offsets[0].size { (offsets[0][i] + offsets[1][i]).abs() <= 1250 }
}

test "the ferry never leaves the picture" (canal: Canal, pairing: Pairing) {
  rivals = pairing.rivals()
  expect keeps_ferry_in_view(bout.play(canal, rivals))
}

test "the view follows a ferry that goes deep into a field" {
  bouts = Tournament.play(Canal { cross_currents: [0, 0, 0, 0, 41, 138, -138, 0] }).bouts
  expect bouts.any(
    played => played.beats.any(beat => beat.after.ferry.position.across.abs() > 1250)
  )
  expect bouts.all(keeps_ferry_in_view)
}

test "the poster holds the featured match's replay, the standings and the canal's number" {
  tournament = Tournament.play(Canal.from_seed(56))
  picture = svg(tournament, 56)
  expect picture.contains(replay.draw(tournament.featured(), the_eight).xml())
  expect picture.contains(leaderboard.draw(tournament.standings()).xml())
  expect picture.contains(">on Canal No. 56<")
}

test "everything that the poster refers to is defined in it, once" (seed: Int, party: Party) {
  picture = svg(Tournament.play(Canal.from_seed(seed), party.lineup()), seed)
  defined = picture.split_text(" id='")[1..].map(rest => rest.cut('\'').0)
  for (mark, end) in [("href='#", "'"), ("url(#", ")")] {
    for name in Set.of(picture.split_text(mark)[1..].map(rest => rest.cut_text(end).0)) {
      expect defined.count(id => id == name) == 1
    }
  }
}

test "following a woman changes the replay and its heading, and not the standings" {
  tournament = Tournament.play(Canal.from_seed(388), Party { habits: [[]] }.lineup())
  woman = each(tournament.entrants)
  picture = svg(tournament, 388, woman)
  expect picture.contains(replay.draw(tournament.featured(woman), tournament.entrants, woman).xml())
  expect picture.contains(leaderboard.draw(tournament.standings()).xml())
  expect picture.contains(">{woman.title()}&#39;s match with the most changes of lead<")
  expect not picture.contains("The match with")
  expect svg(tournament, 388).contains(">The match with the most changes of lead<")
}
