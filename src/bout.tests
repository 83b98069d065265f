import ./canal { calm }
import ./contestants { Pairing, guest, the_eight }
import ./guest_file
import ./manners { Topic }

fn play_calm(north: Contestant, south: Contestant) -> Bout { play(calm, Pair { north, south }) }

// Plays a match in which each woman follows a script, and rests when it runs out.
pub fn staged(canal: Canal, rivals: Pair<Contestant>, scripts: Pair<List<Wish>>) -> Bout {
  require rivals.north != rivals.south

  play_by(canal, rivals, (woman, view) => {
    script = if woman == rivals.north { scripts.north } else { scripts.south }
    script.get(view.beat) else :rest
  })
}

fn resting_then(rests: Size, wishes: [Wish]) -> List<Wish> {
  List.filled(rests, Wish.rest) + wishes
}

// Bisi has the lead when night falls, and has just asked after Yaa's mother.
pub fn cut_off_by_dusk() -> Bout {
  north = resting_then(70, [:pull, :ask(:mother)])
  staged(calm, Pair { north: :bisi, south: :yaa }, Pair { north, south: [] })
}

// Both rest, and then pull on two beats in every three.
fn late_start(rests: Size) -> Bout {
  script =
    resting_then(rests, List.filled_by(dusk, at => if at % 3 == 2 { Wish.rest } else { :pull }))
  staged(calm, Pair { north: :bisi, south: :yaa }, Pair { north: script, south: script })
}

type HeadStart = Int where 4 <= it <= 9
type Period = Int where 8 <= it <= 11
type Pulls = Int where 2 <= it <= 3

// Two women who pull in time swing the ferry ever deeper into each field in turn. One of them sets
// it going, and then both pull on the first beats of each period.
pub data Swing {
  canal: Canal = calm,
  starter: Bank = :south,
  head_start: HeadStart = 7,
  period: Period = 10,
  pulls: Pulls = 3,
}

// Two guests swing the ferry. Both break off to ask each question on its beat, and each has answers
// of her own on her `topics`.
pub fn Swing.bout(
  self,
  asked: [(Int, Topic)] = [],
  topics: Pair<List<Topic>> = Pair { north: [], south: [] },
) -> Bout {
  var scripts = Pair { north: @script(:north), south: @script(:south) }
  for (beat, topic) in asked {
    scripts.north[beat] = :ask(topic)
    scripts.south[beat] = :ask(topic)
  }

  rivals = Pair {
    north: guest(:first, topics: topics.north),
    south: guest(:second, topics: topics.south),
  }

  staged(@canal, rivals, scripts)
}

fn Swing.script(self, bank: Bank) -> List<Wish> {
  List.filled_by(dusk, at => {
    pulls = if at < @head_start { bank == @starter } else { (at - @head_start) % @period < @pulls }
    if pulls { Wish.pull } else { :rest }
  })
}

// The questions that north asked, each with the beat that she asked it on.
fn questions(bout: Bout) -> List<(Int, Topic)> {
  var asked = List<(Int, Topic)>()
  for number, beat in bout.beats {
    if beat.acts.north is :ask(topic) { asked.push((number, topic)) }
  }

  asked
}

fn beats_ending_at(acrosses: [Int]) -> List<Beat> {
  acrosses.map(across => Beat {
    before: starting_state(),
    acts: Pair { north: :rest, south: :rest },
    after: State { ..starting_state(), ferry: Ferry { position: Vector { across } } },
  })
}

test "a change of lead is a crossing from one side to the other" {
  expect lead_changes(beats_ending_at([])) == 0
  expect lead_changes(beats_ending_at([0, 0, 5, 9])) == 0
  expect lead_changes(beats_ending_at([5, 0, 5])) == 0
  expect lead_changes(beats_ending_at([5, 0, -5])) == 1
  expect lead_changes(beats_ending_at([-1, 1, 700, -700, -3, 2])) == 3
}

test "a woman who meets her double on calm water docks dead center" {
  woman = each(the_eight)
  expect play_calm(woman, woman).outcome() == :dead_center
}

test "a match that hasn't docked after 72 beats is called off, whoever is leading" {
  bout = cut_off_by_dusk()
  expect bout.beats.size == 72 and bout.final_state().ferry.position.side() == :north
  expect bout.outcome() == :nightfall
}

test "a ferry that docks on the 72nd beat has docked" {
  expect late_start(37).beats.size == 72 and late_start(37).outcome() == :dead_center
  expect late_start(38).outcome() == :nightfall
}

test "Comfort asks after your mother just before the dock, and it works" {
  bout = play_calm(:comfort, :akosua)
  [(number, topic)] = questions(bout) else panic("she asks one question")
  expect topic == :mother and bout.beats.size - number <= 7
  expect bout.outcome() == :docked(:north)
}

test "Bisi asks as soon as she may, and Fatou by the clock" {
  expect questions(play_calm(:bisi, :akosua)) == [(0, :weather), (3, :roof), (7, :mother)]
  expect questions(play_calm(:fatou, :fatou)) == [(11, :weather), (23, :roof), (35, :mother)]
}

test "Ngozi asks only what she has been asked" {
  expect questions(play_calm(:ngozi, :akosua)) == []
  expect questions(play_calm(:ngozi, :fatou))[..2] == [(14, :weather), (27, :roof)]
}

test "Zainab asks only when she's behind, Philomena late, and Yaa with the current" (seed: Int) {
  canal = Canal.from_seed(seed)
  asker = each(Contestant.zainab, :philomena, :yaa)
  for beat in play(canal, Pair { north: :fatou, south: asker }).beats {
    if beat.acts.south is not :ask(_) { continue }
    position = beat.before.ferry.position
    expect match asker {
      :zainab => position.side() == :north
      :philomena => position.along >= dock_distance * 3 / 4
      else => canal.current_at(position).across > 0
    }
  }
}

test "a woman asks whenever her habit calls for it and manners allow" (
  canal: Canal,
  rival: Contestant,
) {
  woman = each(Contestant.bisi, :ngozi, :fatou, :zainab, :philomena, :yaa)
  for number, beat in play(canal, Pair { north: rival, south: woman }).beats {
    (women, position) = (beat.before.women, beat.before.ferry.position)
    allowed = Topic.all.filter(topic => women.south.may_ask(topic, women.north))
    is_due = allowed.any(topic => match woman {
      :ngozi => women.north.asked.has(topic)
      :fatou => (number + 1) % 12 == 0
      :zainab => position.across < -120
      :philomena => position.along >= 9000 and topic != :mother
      :yaa => position.along > 6000 and canal.current_at(position).across > 40
      else => true
    })

    expect (beat.acts.south is :ask(_)) == is_due
  }
}

test "Fatou rests by the clock, and Philomena stays fresh until the last 30 m" (canal: Canal) {
  for number, beat in play(canal, Pair { north: :fatou, south: :philomena }).beats {
    if not beat.acts.north.is_talk() {
      expect (beat.acts.north is :rest) == ((number + 1) % 3 == 0)
    }

    if beat.before.ferry.position.along < 9000 {
      expect beat.before.women.south.jaw >= 10
    } else {
      expect beat.acts.south is not :rest
    }
  }
}

test "swapping banks on a reflected canal reflects the whole match" (
  canal: Canal,
  pairing: Pairing,
) {
  Pair { north: first, south: second } = pairing.rivals()
  var reflected = canal
  for edit current in reflected.cross_currents { current = -current }
  there = play(canal, Pair { north: first, south: second })
  back = play(reflected, Pair { north: second, south: first })
  expect there.beats.map(beat => beat.after.ferry.mirrored())
    == back.beats.map(beat => beat.after.ferry)
}

// A woman's habit in a guest's lines. Ngozi has none, since no measure says what she has been
// asked.
fn spelled_out(woman: Contestant) -> List<Text> {
  tiring = "rest when jaw < 6 and to-go > 900"
  topics = ["weather", "roof", "mother"]
  match woman {
    :akosua => ["rest when jaw < 8 and to-go > 900"]
    :comfort => ["ask mother when to-go < 1501", tiring]
    :bisi => topics.map(topic => "ask {topic}") + [tiring]
    :fatou => {
      asking =
        List.filled_by(6, at => topics.map(topic => "ask {topic} when beat = {12 * at + 11}"))
      asking.flat_map(lines => lines) + List.filled_by(24, at => "rest when beat = {3 * at + 2}")
    }
    :zainab => topics.map(topic => "ask {topic} when lead < -120") + [tiring]
    :philomena => [
      "ask roof when to-go < 3001",
      "ask weather when to-go < 3001",
      "rest when to-go > 3000 and jaw < 11",
    ]
    :yaa =>
      topics.reversed().map(topic => "ask {topic} when to-go < 6000 and current > 40") + [tiring]
    :ngozi | :guest(_) => panic("her habit can't be spelled out")
  }
}

test "a guest who spells out a woman's habit plays just as she does, from either bank" (
  canal: Canal,
  pairing: Pairing,
) {
  woman = each(the_eight.filter(woman => woman is not :ngozi))
  double =
    guest_file.parse("guest Efua, who copies\n" + spelled_out(woman).join("\n")).entrants()[8]
  for rival in the_eight + [pairing.rivals().south] {
    expect play(canal, Pair { north: double, south: rival }).beats
      == play(canal, Pair { north: woman, south: rival }).beats
    expect play(canal, Pair { north: rival, south: double }).beats
      == play(canal, Pair { north: rival, south: woman }).beats
  }
}

// Matches for testing the replay on, which between them end in every way that there is.
pub fn samples() -> List<Bout> {
  [
    play(Canal.from_seed(388), Pair { north: :comfort, south: :zainab }),
    play(Canal.from_seed(1), Pair { north: :akosua, south: :comfort }),
    play(Canal.from_seed(3), Pair { north: :yaa, south: :comfort }),
    play(Canal.from_seed(37), Pair { north: :bisi, south: :akosua }),
    late_start(0),
    cut_off_by_dusk(),
  ]
}

expect samples().map(bout => bout.outcome())
  == [:docked(:north), :docked(:south), :in_field, :dead_center, :dead_center, :nightfall]
