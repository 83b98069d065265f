// These read the animation back out of the SVG, and compare it with the tournament's record.
import ./canal { Bank, Canal }
import ./contestants { the_eight }
import ./lineup { Party }
import ./manners { Act }
import ./storyboard
import ./viewer { Shape, classes_shown, find }

// The shapes of the whole poster.
fn seen(tournament: Tournament, seed: Int) -> List<Shape> {
  viewer.read(svg(tournament, seed), storyboard.frames(tournament.featured()).size)
}

test "the replay shows the featured match's course and acts, beat for beat" (seed: Int) {
  tournament = Tournament.play(Canal.from_seed(seed))
  beats = tournament.featured().beats
  shapes = seen(tournament, seed)

  // The landscape goes past the ferry, and its origin is the start. A pixel is 5 cm.
  starts = find(shapes, "landscape", "rect")[0].origins
  posts = find(shapes, "ferry", "path")[0].origins
  for number, beat in beats {
    (start, post) = (starts[2 + number + 1], posts[2 + number + 1])
    expect post.x == posts[0].x
    expect (5.0 * (post.x - start.x)).round() == F64(beat.after.ferry.position.along)
    expect (5.0 * (post.y - start.y)).round() == F64(beat.after.ferry.position.across)
  }

  classes = ["pulling", "taut", "resting", "asking", "answering"]
  for bank in Bank.all {
    woman = find(shapes, "{bank}", "g")
    for number, beat in beats {
      act: Act = beat.acts.on(bank)
      shown = classes_shown(woman, classes, 2 + number)
      expect classes.map(class => shown.has(class))
        == [act is :pull, act is :pull, act is :rest, act is :ask(_), act is :answer(_)]
    }
  }
}

test "the poster holds the featured match's replay, the standings and the canal's number" {
  tournament = Tournament.play(Canal.from_seed(56))
  picture = svg(tournament, 56)
  expect picture.contains(replay.draw(tournament.featured(), the_eight).xml())
  expect picture.contains(leaderboard.draw(tournament.standings()).xml())
  expect picture.contains(">on Canal No. 56<")
}

test "everything that the poster refers to is defined in it, once" (seed: Int, party: Party) {
  shapes = seen(Tournament.play(Canal.from_seed(seed), party.lineup()), seed)
  var defined = List<Text>(), wanted = Set<Text>()
  for shape in shapes {
    for name, value in shape.attributes {
      if name == "id" { defined.push(value) }
      if name == "href" { wanted.add(value.trim_prefix("#")) }
      if value.strip_prefix("url(#") is some(rest) { wanted.add(rest.trim_suffix(")")) }
    }
  }

  for name in wanted { expect defined.count(id => id == name) == 1 }
}

test "following a woman changes the replay and its heading, and not the standings" {
  tournament = Tournament.play(Canal.from_seed(388), Party { rules: [[]] }.lineup())
  woman = each(tournament.entrants)
  picture = svg(tournament, 388, woman)
  expect picture.contains(replay.draw(tournament.featured(woman), tournament.entrants, woman).xml())
  expect picture.contains(leaderboard.draw(tournament.standings()).xml())
  expect picture.contains(">{woman.name()}&#39;s match with the most changes of lead<")
  expect not picture.contains("The match with")
  expect svg(tournament, 388).contains(">The match with the most changes of lead<")
}
