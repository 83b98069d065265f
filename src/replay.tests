// These watch the replay through the viewer, and compare what's seen with the match's record.
import ./bout { Swing, play, samples }
import ./canal { Canal, Vector }
import ./captions
import ./contestants { Contestant, Pairing, the_eight, the_twelve, guest }
import ./manners { Pair, Topic, Wish }
import ./small_talk
import ./storyboard { Frame }
import ./tactics { Rule }
import ./tournament { Tournament }
import ./viewer { Area, Place, Shape, classes_shown, find, only, texts }

data Screening { bout: Bout, frames: List<Frame>, shapes: List<Shape> }

fn screen(bout: Bout, entrants: [Contestant] = the_eight) -> Screening {
  frames = storyboard.frames(bout)
  Screening { bout, frames, shapes: viewer.read(draw(bout, entrants).xml(), frames.size) }
}

// The replay at each quarter of its frames, from start to end. Between these, all moves evenly.
fn screen_closely(bout: Bout) -> List<Screening> {
  (frames, svg) = (storyboard.frames(bout), draw(bout, the_eight).xml())
  List.filled_by(5, quarter => {
    Screening { bout, frames, shapes: viewer.read(svg, frames.size, quarter) }
  })
}

// What can be seen. The line around it is 5 wide, and may touch what's at the edge.
const in_view = Area { left: 2.0, top: 2.0, right: 1146.0, bottom: 608.0 }

// Where the ferry's towing post is at the start of each frame.
fn Screening.posts(self) -> List<Place> { find(@shapes, "ferry", "path")[0].origins }

// Where a spot on the canal should be, judging by the ferry. A pixel is 5 cm.
fn Screening.spot(self, position: Vector, frame: Int) -> Place {
  post = @posts()[frame]
  ferry = @frames[frame].beat.before.ferry.position
  Place {
    x: post.x + F64(position.along - ferry.along) / 5.0,
    y: post.y + F64(position.across - ferry.across) / 5.0,
  }
}

// The side that the ferry docked on, from where it stopped.
fn Screening.winning_bank(self) -> Bank? {
  end = @bout.final_state().ferry.position
  if end.along < 12_000 or end.across == 0 or end.across.abs() > 600 { return none }
  if end.across < 0 { :north } else { :south }
}

fn Screening.landscape_filled_with(self, pattern: Str) -> List<Shape> {
  find(@shapes, "landscape", "rect").filter(shape => shape.attribute("fill") == "url(#{pattern})")
}

fn Screening.expect_dock(self) {
  last = @frames.size - 1
  for bank in Bank.all {
    woman = @bout.rivals.on(bank)
    half = only(@landscape_filled_with("cloth-{woman.id()}"))
    if @winning_bank() is some(side) { expect half.covers(@posts()[last], last) == (side == bank) }

    // Her half begins at the finish, and goes from the center line to her bank.
    for along in [11_999, 12_001] {
      for out in [-1, 1, 599, 601] {
        expect half.covers(@spot(Vector { along, across: bank.sign * out }, last), last)
          == (along > 12_000 and 0 < out < 600)
      }
    }

    name = only(find(@shapes, "landscape", "text").filter(shape => shape.text == woman.name()))
    expect half.covers(Place { ..name.origins[last], x: half.origins[last].x }, last)
  }
}

test "the ferry docks on the half that has the winner's cloth and name" {
  screen(each(samples())).expect_dock()
}

test "a ferry that slides across the slipway has docked on the half where it stops" {
  screening = screen(play(Canal.from_seed(0), Pair { north: :bisi, south: :comfort }))
  arrival = course.positions(screening.frames).first_where(post => post.x >= course.pixels(12_000))
    else panic("it reaches the slipway")
  expect arrival.y < 0.0 and screening.bout.outcome() == :docked(:south)
  screening.expect_dock()
}

// test/watch.py checks which way each reach's ripples point.
fn Screening.expect_canal(self) {
  for reach in 0..8 {
    water = only(@landscape_filled_with("reach-{reach}"))
    for along in [1, 1499] {
      for across in [-601, -599, 599, 601] {
        expect water.covers(@spot(Vector { along: reach * 1500 + along, across }, 0), 0)
          == (across.abs() < 600)
      }
    }

    expect not water.covers(@spot(Vector { along: reach * 1500 + 1501 }, 0), 0)
    expect water.covers(@spot(Vector { along: reach * 1500 - 1 }, 0), 0) == (reach == 0)

    words = "{120 - 15 * reach} m to go"
    sign = only(find(@shapes, "landscape", "text").filter(shape => shape.text == words))
    expect sign.origins[0].x == @spot(Vector { along: reach * 1500 }, 0).x
  }
}

test "each reach and its signpost are drawn where the rules have them" {
  screen(samples()[0]).expect_canal()
}

test "the towing post and the center line, which decide a match, are where the record has them" {
  screening = screen(samples()[0])
  post = only(find(screening.shapes, "scene", "circle").filter(shape => shape.number("r") == 10.0))
  expect post.origins == screening.posts()

  lines = find(screening.shapes, "landscape", "path")
    .filter(shape => shape.attribute("d") == "M-1200 0H2400")
  expect not lines.is_empty()
  expect lines.all(line => line.origins[0] == screening.spot(Vector {}, 0))
}

test "the ripples slide the way that they point, as fast as the current" {
  screening = screen(samples()[0])
  for reach, cross_current in screening.bout.canal.cross_currents {
    slide = only(find(screening.shapes, "reach-{reach}", "animateTransform"))
    expect slide.attribute("from") == "0 0" and slide.attribute("to") == "30 0"

    // A tile is 150 cm, and a beat lasts 1.7 s.
    seconds = viewer.number(slide.attribute("dur").trim_suffix("s"))
    expect (seconds - 1.7 * 150.0 / F64(cross_current).hypot(60.0)).abs() < 0.051
  }
}

test "the six who aren't playing watch" {
  screening = screen(each(samples()))
  clothes = find(screening.shapes, "landscape", "path").map(shape => shape.attribute("fill"))
  for woman in the_eight {
    expect clothes.has("url(#cloth-{woman.id()})")
      == Bank.all.all(bank => screening.bout.rivals.on(bank) != woman)
  }
}

test "up to ten watch, apart from each other, clear of the dock and within the view" {
  entrants = copy the_twelve()[..each(9..=12)]
  screening = screen(samples()[0], entrants)
  last = screening.frames.size - 1
  feet = entrants.filter_map(woman => {
    fill = "url(#cloth-{woman.id()})"
    wrap = find(screening.shapes, "landscape", "path")
      .first_where(shape => shape.attribute("fill") == fill)
    expect (wrap is none) == (woman is :comfort | :zainab)
    body =
      find(screening.shapes, "landscape", "g").first_where(shape => shape.attribute("fill") == fill)
    (try body).origins[last]
  })

  // Each is 70 wide and 92 high. The view is narrowest if the ferry stops right on the line.
  expect feet.size == entrants.size - 2
  line = screening.spot(Vector { along: 12_000 }, last)
  for at, one in feet {
    expect 350.0 < one.x - line.x - 35.0 and one.x - line.x + 35.0 < 678.0
    expect (one.y - line.y).abs() < 140.0
    expect feet[..at].all(
      other => (one.x - other.x).abs() >= 70.0 or (one.y - other.y).abs() >= 92.0
    )
  }
}

fn Screening.expect_woman(self, bank: Bank) {
  woman = @bout.rivals.on(bank)
  parts = find(@shapes, "{bank}", "path")
  clothes = parts.filter(part => part.attribute("fill").starts_with("url(#cloth-"))
  expect clothes.all(part => part.attribute("fill") == "url(#cloth-{woman.id()})")

  edge = @spot(Vector { across: bank.sign * 600 }, 0)
  expect (clothes[0].origins[0].y - edge.y) * F64(bank.sign) > 0.0

  speech = find(@shapes, "{bank}", "text").filter(shape => shape.is_in("speech"))
  open_mouths = find(@shapes, "{bank}", "ellipse")
  for at, frame in @frames {
    has_won = at >= 2 + @bout.beats.size and @winning_bank() == bank
    act = frame.beat.acts.on(bank)
    (pose, grip) = match act {
      :pull => ("pulling", "taut")
      :rest if has_won => ("flexing", "dropped")
      :rest => ("resting", "slack")
      :ask(_) => ("asking", "dropped")
      :answer(_) => ("answering", "dropped")
    }

    expect classes_shown(parts, ["pulling", "flexing", "resting", "asking", "answering"], at)
      == [pose]
    expect classes_shown(parts, ["taut", "slack", "dropped"], at) == [grip]
    expect texts(speech, at)
      == if small_talk.words(woman, act) is some(words) { [words] } else { [] }

    is_aloud = act is :ask(_) | :answer(_) and woman != :akosua
    expect open_mouths.any(mouth => mouth.is_shown[at]) == is_aloud
    if woman == :akosua {
      expect texts(speech, at).all(words => words.starts_with("("))
    }
  }
}

test "each woman is on her own bank, does her own acts and says her own words" {
  screen(each(samples())).expect_woman(each(Bank.all))
}

// The angles of everything that turns in a group, in degrees clockwise.
fn Screening.turns(self, name: Str) -> List<List<F64>> {
  find(@shapes, name, "animateTransform").filter_map(shape => {
    track = shape.attribute("values")
    if shape.attribute("type") == "rotate" { track.split(';').map(viewer.number) } else { none }
  })
}

test "a woman leans back just when she pulls, and walks just while the match is on" {
  screening = screen(each(samples()))
  for bank in Bank.all {
    [leans, front_leg, back_leg] =
      screening.turns("{bank}") else panic("she has a body and two legs")
    for at, frame in screening.frames {
      expect (leans[at] > 10.0) == (frame.beat.acts.on(bank) is :pull)
      expect (front_leg[4 * at + 1] != 0.0) == (2 <= at < 2 + screening.bout.beats.size)
      expect back_leg[4 * at + 1] == -front_leg[4 * at + 1]
    }
  }
}

test "the bow swings the way that the ferry is drifting" {
  screening = screen(each(samples()))
  [headings] = screening.turns("ferry") else panic("only the hull turns")
  for at, frame in screening.frames {
    drift = frame.beat.after.ferry.position.across - frame.beat.before.ferry.position.across
    heading = headings[4 * at + 2]
    expect (heading > 0.0, heading < 0.0) == (drift > 0, drift < 0) and heading.abs() < 60.0
  }
}

// A rope is a curve, such as "M0 0Q5 5 10 0", with four samples in each frame.
fn Screening.expect_ropes(self, bank: Bank) {
  posts = @posts()
  feet = find(@shapes, "{bank}", "rect")[0].origins
  for rope in find(@shapes, "{bank}", "animate") {
    if rope.attribute("attributeName") != "d" { continue }
    track = rope.attribute("values")
    curves = track.split(';').list()
    for at, post in posts {
      [x, y, _, bend_y, end_x, end_y] = curves[4 * at][1..].replace("Q", " ")
          .words()
          .map(viewer.number)
        else panic("it isn't a curve")
      origin = rope.origins[at]
      expect (origin.x + x - post.x).hypot(origin.y + y - post.y) < 0.01
      expect (origin.x + end_x - feet[at].x).hypot(origin.y + end_y - feet[at].y) < 110.0

      // Only a taut rope is straight, and only a dropped one ends on the ground.
      expect ((bend_y - (y + end_y) / 2.0).abs() < 0.2) == rope.is_in("taut")
      expect (feet[at].y - (origin.y + end_y) < 10.0) == rope.is_in("dropped")
    }
  }
}

test "each rope runs from the ferry to its woman, and looks as tight as it is" {
  screen(each(samples())).expect_ropes(each(Bank.all))
}

// The jaw and the questions are worked out here from her acts alone.
fn Screening.expect_card(self, bank: Bank) {
  woman = @bout.rivals.on(bank)
  card = "{bank}-card"
  name = only(find(@shapes, card, "text").filter(shape => shape.is_in("name")))
  expect name.text == woman.name()
  expect (name.origins[0].y - @posts()[0].y) * F64(bank.sign) > 0.0
  expect only(find(@shapes, card, "use")).attribute("href") == "#motif-{woman.id()}"
  expect only(find(@shapes, card, "circle")).attribute("fill") == cloth.dyes(woman).ground

  teeth = find(@shapes, card, "rect").filter(shape => shape.attribute("fill") == "#fff")
  marks = find(@shapes, card, "text").filter(shape => shape.text.trim_chars("?").is_empty())
  var jaw = 12, questions = 3
  for at, frame in @frames {
    act = frame.beat.acts.on(bank)
    if act is :ask(_) { questions -= 1 }
    expect texts(marks, at) == ["?".repeat(questions)]

    expect teeth.count(tooth => tooth.is_shown[at]) == jaw
    if at >= 2 + @bout.beats.size { continue }
    if act is :pull { jaw = max(jaw - 1, 0) }
    if act is :rest { jaw = min(jaw + 3, 12) }
  }
}

test "each card has its own woman's name, cloth, jaw and questions" {
  screen(each(samples())).expect_card(each(Bank.all))
}

fn Screening.expect_captions(self) {
  lines = ["talk", "news", "beats", "changes"].map(class => find(@shapes, class, "text"))
  due = captions.for_frames(@bout, @frames)
  for at, frame in @frames {
    expect lines.map(line => texts(line, at)) == [
      [due[at].talk.sentence],
      [due[at].ferry],
      ["Beats: {frame.played} of {@bout.beats.size}"],
      ["Changes of lead: {frame.lead_changes}"],
    ]
  }
}

test "each frame shows its own captions and counts, and no others" {
  screen(each(samples())).expect_captions()
}

// The ids of the women whose cloth is in the design that a `use` element names.
fn Screening.wearers(self, scallop: Shape) -> List<Literal> {
  href = scallop.attribute("href")
  design = @shapes.filter(shape => shape.is_in(href[1..]))
  expect not design.is_empty()
  wearers = the_twelve().filter(woman => design.any(shape => {
    shape.attribute("href") == "#motif-{woman.id()}"
      or (shape.number("r") == 52.0 and shape.attribute("fill") == cloth.dyes(woman).ground)
  }))

  wearers.map(woman => woman.id())
}

fn Screening.expect_wake(self) {
  scallops = find(@shapes, "landscape", "use")
    .filter(shape => shape.attribute("href").starts_with("#scallop-"))
  timings = find(@shapes, "landscape", "animateTransform")
    .filter(shape => shape.attribute("type") == "scale")
  expect not scallops.is_empty() and timings.size == scallops.size

  start = @spot(Vector {}, 0)
  passes = course.positions(@frames)
  for at, scallop in scallops {
    (x, y) = (scallop.origins[0].x - start.x, scallop.origins[0].y - start.y)
    leaders: List<Contestant> = if y < 0.0 {
      [@bout.rivals.north]
    } else if y > 0.0 {
      [@bout.rivals.south]
    } else {
      []
    }

    expect @wearers(scallop) == leaders.map(woman => woman.id())

    // It appears as the ferry passes over it.
    key_times = timings[at].attribute("keyTimes")
    appears = viewer.number(key_times.split(';').list()[1]) * F64(passes.size - 1)
    ferry = passes[appears.round().to_int() else panic("it isn't a time")]
    expect (ferry.x - x).hypot(ferry.y - y) < 0.1
  }
}

test "the wake follows the ferry, in the cloth of whoever leads, and in nobody's if it's level" {
  screen(each(samples())).expect_wake()
}

test "any match is shown as it was played" (canal: Canal, pairing: Pairing) {
  rivals = pairing.rivals()
  if rivals.north == rivals.south { return }
  screening = screen(play(canal, rivals))
  screening.expect_dock()
  screening.expect_wake()
  screening.expect_captions()
  for bank in Bank.all {
    screening.expect_woman(bank)
    screening.expect_ropes(bank)
    screening.expect_card(bank)
  }
}

test "a ferry that nobody pulls drifts backward until dusk, with the canal behind it all the way" (
  canal: Canal,
) {
  resting = [Rule { wish: :rest }]
  screening =
    screen(play(canal, Pair { north: guest(:first, resting), south: guest(:second, resting) }))
  expect screening.bout.outcome() == :nightfall
  expect screening.bout.final_state().ferry.position.along < -3700

  layers = ["rice", "bank", "reach-0"].map(fill => only(screening.landscape_filled_with(fill)))
  line = find(screening.shapes, "landscape", "path")
      .first_where(shape => shape.attribute("d").ends_with(" 0H2400"))
    else panic("there's no center line")
  line_start = viewer.place(line.attribute("d")[1..].trim_suffix("H2400")).x
  due = captions.for_frames(screening.bout, screening.frames)
  for at, frame in screening.frames {
    start = screening.spot(Vector {}, at)
    expect (line.origins[at].x - start.x).abs() < 0.01 and start.x + line_start <= 0.0
    expect layers.all(layer => layer.covers(Place { x: 0.0, y: start.y }, at))
    expect frame.played < 72 or due[at].ferry == "It is too dark to continue. It is a draw."
  }

  screening.expect_wake()
  screening.expect_captions()
}

// How far down the view the room for her words begins, at the start of a frame. It's 82 high.
fn Screening.bubble_top(self, bank: Bank, frame: Int) -> F64 {
  shown = find(@shapes, "{bank}", "text").filter(shape => shape.is_shown[frame])
  only(find(shown, "speech", "text")).origins[frame].y - 140.0
}

test "a guest's own answer stays in view, even when the view has followed the ferry out of her sight" {
  asked_on = each(10, 20, 30, 40)
  asked = [(asked_on, Topic.mother)]
  own = screen(Swing {}.bout(asked, Pair { north: [:mother], south: [:mother] }))
  stock = screen(Swing {}.bout(asked))
  for bank in Bank.all { own.expect_woman(bank) }

  frames = List.filled_by(4, part => 2 + asked_on + 1 + part)
  is_lost = frames.any(at => Bank.all.any(bank => not 0.0 < stock.bubble_top(bank, at) < 528.0))
  expect is_lost == (asked_on > 10)
  for at in frames {
    [north, south] =
      Bank.all.filter_map(bank => bubble_area(own.shapes, bank, at)) else panic("both answer")
    expect in_view.holds(north) and in_view.holds(south) and north.ways_clear_of(south) != []

    // It stays with her in any beat that begins and ends with room for it there.
    for bank in Bank.all {
      if [at, at + 1].all(frame => 4.0 <= stock.feet(bank, frame).y - 140.0 <= 524.0) {
        expect bubble_area(own.shapes, bank, at) == bubble_area(stock.shapes, bank, at)
      }
    }
  }
}

// Where a woman's speech bubble is during a frame, if she has one.
pub fn bubble_area(shapes: [Shape], bank: Bank, frame: Int) -> Area? {
  outlines = find(shapes, "{bank}", "path")
    .filter(path => path.is_shown[frame] and path.attribute("fill") == "#fff")
  if outlines.is_empty() { none } else { only(outlines).area(frame) }
}

fn Screening.feet(self, bank: Bank, frame: Int) -> Place {
  find(@shapes, "{bank}", "rect")[0].origins[frame]
}

// This is where she is while she talks, from her headwrap to her feet.
fn Screening.figure(self, bank: Bank, frame: Int) -> Area {
  Place { x, y } = @feet(bank, frame)
  Area { left: x - 80.0, top: y - 160.0, right: x + 70.0, bottom: y }
}

fn Screening.face(self, bank: Bank, frame: Int) -> Area {
  Place { x, y } = @feet(bank, frame)
  Area { left: x - 22.0, top: y - 126.0, right: x + 18.0, bottom: y - 86.0 }
}

// Whether a bubble reaches to her face.
fn Screening.points_at(self, speech: Area, bank: Bank, frame: Int) -> Bool {
  face = @face(bank, frame)
  speech.top < face.top and face.bottom < speech.bottom and 0.0 < speech.left - face.right < 30.0
}

// All that a woman's bubble has to keep clear of.
fn Screening.obstacles(self, bank: Bank, frame: Int) -> List<Area> {
  Place { x, y } = @posts()[frame]
  ferry = Area { left: x - 109.0, top: y - 109.0, right: x + 109.0, bottom: y + 109.0 }
  var areas = Bank.all.map(each => find(@shapes, "{each}-card", "rect")[0].area(frame))
  areas.extend([ferry, @figure(bank.opposite(), frame)])
  if bubble_area(@shapes, bank.opposite(), frame) is some(rivals) { areas.push(rivals) }
  areas
}

// Her bubble stays to one side of each obstacle, so they can't meet between the quarters either.
fn expect_uncovered(quarters: [Screening], bank: Bank, frame: Int) {
  ways = quarters.map(seen => {
    speech = bubble_area(seen.shapes, bank, frame) else panic("she has no bubble")
    seen.obstacles(bank, frame).map(obstacle => speech.ways_clear_of(obstacle))
  })

  for obstacle, at_first in ways[0] {
    expect at_first.any(way => ways.all(later => later[obstacle].has(way)))
  }
}

// Her words are in view, and her bubble either points at her or bears her name.
fn Screening.expect_read_as_hers(self, bank: Bank, frame: Int, part: Str) {
  speech = bubble_area(@shapes, bank, frame) else panic("she has no bubble")
  expect in_view.holds(speech)

  shown = find(@shapes, "{bank}", "text").filter(shape => shape.is_shown[frame])
  if @points_at(speech, bank, frame) and in_view.holds(@face(bank, frame)) {
    expect texts(shown, frame) == [part]
  } else {
    expect texts(shown, frame) == [@bout.rivals.on(bank).name(), part]
    expect not @points_at(speech, bank.opposite(), frame)
  }

  rows = find(@shapes, "{bank}", "tspan").filter(shape => shape.is_shown[frame])
  for row in rows + shown.filter(shape => shape.text != part) {
    x = row.origins[frame].x + row.number("x")
    y = row.origins[frame].y + row.number("y")
    expect speech.holds(Area { left: x - 138.0, top: y - 20.0, right: x + 138.0, bottom: y + 6.0 })
  }
}

fn expect_talk_is_readable(played: Bout) {
  quarters = screen_closely(played)
  for at, frame in quarters[0].frames {
    for bank in Bank.all {
      act = frame.beat.acts.on(bank)
      if not act.is_talk() { continue }

      expect_uncovered(quarters, bank, at)
      for seen in quarters {
        if act is :answer(part)
            and small_talk.own_answer(played.rivals.on(bank), part.topic) is some(own) {
          seen.expect_read_as_hers(bank, at, own.parts[part.index])
        } else {
          expect bubble_area(seen.shapes, bank, at) is some(speech)
            and seen.points_at(speech, bank, at)
        }
      }
    }
  }
}

// A question on each topic in turn, from this beat on, with time between them for the answers.
fn every_question(from: Int) -> List<(Int, Topic)> {
  [(from, :mother), (from + 5, :roof), (from + 10, :weather)]
}

test "on either bank, her own parts are read as hers for whole beats, while her rival answers too" {
  topics = each(
    Pair<List<Topic>> { north: Topic.all, south: [] },
    Pair<List<Topic>> { north: [], south: Topic.all },
  )

  swing = Swing { starter: each(Bank.all) }
  expect_talk_is_readable(swing.bout(every_question(from: each(20, 33, 58)), topics))
}

test "a bubble by her card is lined up with it, just off the edge that faces the canal" {
  everything = Pair<List<Topic>> { north: Topic.all, south: Topic.all }
  screening = screen(Swing {}.bout(every_question(from: 33), everything))
  bank = each(Bank.all)
  names = find(find(screening.shapes, "{bank}", "text"), "speaker", "text")
  at = names[0].is_shown.find(true) else panic("it's never shown")
  speech = bubble_area(screening.shapes, bank, at) else panic("she has no bubble")
  card = find(screening.shapes, "{bank}-card", "rect")[0].area(at)
  gap = if bank is :north { speech.top - card.bottom } else { card.top - speech.bottom }
  expect 0.0 < gap < 5.0 and speech.left == card.left
}

type Opening = Int where 0 <= it <= 61

test "in any swing, no bubble is covered, and her own parts are read as hers for whole beats" (
  swing: Swing,
  from: Opening,
  topics: Pair<List<Topic>>,
) {
  expect_talk_is_readable(swing.bout(every_question(from), topics))
}

// A place on the outline of some part of the ferry, from its towing post, and half its stroke.
data Dot { place: Place, radius: F64 }

fn Screening.ferry_dots(self) -> List<Dot> {
  post = @posts()[0]
  find(@shapes, "ferry", "path").flat_map(path => {
    (x, y) = (path.origins[0].x - post.x, path.origins[0].y - post.y)
    radius = max(path.number("stroke-width"), 3.0) / 2.0
    path.outline().map(place => Dot { place: Place { x: x + place.x, y: y + place.y }, radius })
  })
}

fn is_in_view(dots: [Dot], post: Place, degrees: F64) -> Bool {
  (sin, cos) = (degrees.to_radians().sin(), degrees.to_radians().cos())
  dots.all(dot => {
    x = post.x + dot.place.x * cos - dot.place.y * sin
    y = post.y + dot.place.x * sin + dot.place.y * cos
    r = dot.radius
    in_view.holds(Area { left: x - r, top: y - r, right: x + r, bottom: y + r })
  })
}

// The hull turns as it moves, so this looks between the quarters too.
fn expect_whole_ferry_in_view(played: Bout) {
  quarters = screen_closely(played)
  dots = quarters[0].ferry_dots()
  [headings] = quarters[0].turns("ferry") else panic("only the hull turns")
  posts = quarters.map(seen => seen.posts())
  for sample in 0..headings.size - 1 {
    (frame, quarter) = (sample / 4, sample % 4)
    for part in [0.0, 0.25, 0.5, 0.75] {
      post = posts[quarter][frame].toward(posts[quarter + 1][frame], part)
      heading = headings[sample] + (headings[sample + 1] - headings[sample]) * part
      expect is_in_view(dots, post, heading)
    }
  }
}

// The field fills the view, and the canal is drawn over it where the record puts it.
fn expect_ground_under_ferry(played: Bout) {
  quarters = screen_closely(played)
  for seen in quarters {
    field = only(seen.landscape_filled_with("rice"))
    for at in 0..seen.frames.size { expect field.area(at).holds(in_view) }
  }

  water = only(quarters[0].landscape_filled_with("reach-0"))
  posts = quarters[0].posts()
  for at, frame in quarters[0].frames {
    ferry = frame.beat.before.ferry.position
    expect (5.0 * (posts[at].x - water.origins[at].x) - F64(ferry.along)).abs() < 0.01
    expect (5.0 * (posts[at].y - water.origins[at].y) - F64(ferry.across)).abs() < 0.01
  }
}

test "a swing can take the ferry 100 m into either field, and it's still whole and on the ground" {
  starter = each(Bank.all)
  played = Swing { starter }.bout()
  expect played.beats.any(beat => beat.after.ferry.position.across * starter.sign > 10_000)
  expect_ground_under_ferry(played)
  expect_whole_ferry_in_view(played)
}

test "in any swing, there's field wherever the ferry goes" (swing: Swing) {
  expect_ground_under_ferry(swing.bout())
}

test "in any swing, the whole ferry stays in view" (swing: Swing) {
  expect_whole_ferry_in_view(swing.bout())
}

test "in any match, the whole ferry is in view and on the ground" (canal: Canal, pairing: Pairing) {
  played = play(canal, pairing.rivals())
  expect_ground_under_ferry(played)
  expect_whole_ferry_in_view(played)
}

test "the view follows a ferry that goes deep into a field" {
  bouts = Tournament.play(Canal { cross_currents: [0, 0, 0, 0, 41, 138, -138, 0] }).bouts
  expect bouts.any(
    played => played.beats.any(beat => beat.after.ferry.position.across.abs() > 1250)
  )
  for played in bouts { expect_whole_ferry_in_view(played) }
}
