// One match, which the code calls a bout because `match` is a keyword. It's played once, and the
// score and the replay are both read from the record that this module keeps of it.
import ./canal { Bank, Canal, Ferry, Vector, dock_distance, half_width }
import ./contestants { Contestant, View }
import ./manners {
  Act, Pair, Wish, Woman, is_granted, is_polite, jaw_after, strength_on_rope, take_turn,
}

// A match that's still going after this many beats is called off for the night.
pub const dusk = 72

pub data State { ferry: Ferry, women: Pair<Woman> }
pub data Beat { before: State, acts: Pair<Act>, after: State }

pub type Outcome = docked(Bank) | dead_center | in_field | nightfall

pub type Bout {
  pub readonly canal: Canal,
  pub readonly rivals: Pair<Contestant>,
  pub readonly beats: List<Beat>,
}
  // A record is one unbroken run of lawful beats, from the start to the dock or to dusk.
  claim 1 <= @beats.size <= dusk and @beats[0].before == starting_state()
  claim every beat in @beats { is_lawful(@canal, beat) }
  claim every i in 1..@beats.size { @beats[i].before == @beats[i - 1].after }
  claim every beat in @beats { beat.before.ferry.position.along < dock_distance }
  claim @beats.size == dusk or @beats[@beats.size - 1].after.ferry.position.along >= dock_distance

spec fn is_lawful(canal: Canal, beat: Beat) -> Bool {
  before = beat.before.women
  after = beat.after.women
  north_strength = strength_on_rope(before.north.jaw, beat.acts.north)
  south_strength = strength_on_rope(before.south.jaw, beat.acts.south)
  beat.after.ferry == beat.before.ferry.towed(canal, north_strength, south_strength)
    and is_polite(before.north, beat.acts.north, beat.acts.south, after.north)
    and is_polite(before.south, beat.acts.south, beat.acts.north, after.south)
    and after.north.jaw == jaw_after(before.north.jaw, beat.acts.north)
    and after.south.jaw == jaw_after(before.south.jaw, beat.acts.south)
}

fn starting_state() -> State {
  // The ferry lies still in the middle of the starting line, and neither woman has a head start.
  claim result.ferry.position == Vector { along: 0, across: 0 }
  claim result.ferry.velocity == Vector { along: 0, across: 0 }
  claim result.women.north == result.women.south
  claim result.women.north.jaw == 12
  claim result.women.north.asked.is_empty() and result.women.north.owes is none

  State { ferry: Ferry {}, women: Pair { north: Woman(), south: Woman() } }
}

pub fn play(canal: Canal, rivals: Pair<Contestant>) -> Bout {
  claim result.canal == canal and result.rivals == rivals

  // On every beat, each woman does what her own habit wishes, unless manners forbid it.
  claim every at, beat in result.beats {
    every bank: Bank {
      is_granted(
        beat.before.women.on(bank),
        beat.before.women.on(bank.opposite()),
        rivals.on(bank).wish(beat.before.view_from(bank, canal, at)),
        beat.acts.on(bank),
      )
    }
  }

  // Akosua never asks a question, from either bank.
  claim every beat in result.beats {
    every bank: Bank {
      if rivals.on(bank) is :akosua { beat.acts.on(bank) is not :ask(_) }
    }
  }

  play_by(canal, rivals, (woman, view) => woman.wish(view))
}

// The rules don't depend on who is wishing, so tests can stage matches that no habit leads to.
fn play_by(canal: Canal, rivals: Pair<Contestant>, wish: fn(Contestant, View) -> Wish) -> Bout {
  var state = starting_state(), beats = List<Beat>()
  while beats.size < dusk and state.ferry.position.along < dock_distance {
    invariant state == if beats.is_empty() { starting_state() } else { beats[beats.size - 1].after }
    invariant beats.is_empty() or beats[0].before == starting_state()

    beat = play_beat(canal, state, Pair {
      north: wish(rivals.north, state.view_from(:north, canal, beats.size)),
      south: wish(rivals.south, state.view_from(:south, canal, beats.size)),
    })

    state = beat.after
    beats.push(beat)
  }

  Bout { canal, rivals, beats }
}

fn play_beat(canal: Canal, before: State, wishes: Pair<Wish>) -> Beat {
  claim result.before == before and is_lawful(canal, result)

  turn = take_turn(before.women, wishes)
  ferry = before.ferry.towed(
    canal,
    before.women.north.strength(turn.acts.north),
    before.women.south.strength(turn.acts.south),
  )

  Beat { before, acts: turn.acts, after: State { ferry, women: turn.women } }
}

fn State.view_from(self, bank: Bank, canal: Canal, beat: Size) -> View {
  spec position = @ferry.position
  spec current = canal.current_at(position).across
  claim result.beat == beat and position.along + result.to_dock == dock_distance
  claim if bank is :north {
    result.me == @women.north
      and result.rival == @women.south
      and result.lead == -position.across
      and result.cross_current == -current
  } else {
    result.me == @women.south
      and result.rival == @women.north
      and result.lead == position.across
      and result.cross_current == current
  }

  View {
    beat,
    me: @women.on(bank),
    rival: @women.on(bank.opposite()),
    to_dock: dock_distance - @ferry.position.along,
    lead: bank.sign * @ferry.position.across,
    cross_current: bank.sign * canal.current_at(@ferry.position).across,
  }
}

pub fn Bout.final_state(self) -> read State { @beats[@beats.size - 1].after }

pub fn Bout.outcome(self) -> Outcome {
  spec end = @beats[@beats.size - 1].after.ferry.position
  claim (result == :docked(:north))
    == (end.along >= dock_distance and -half_width <= end.across < 0)
  claim (result == :docked(:south)) == (end.along >= dock_distance and 0 < end.across <= half_width)
  claim (result is :dead_center) == (end.along >= dock_distance and end.across == 0)
  claim (result is :in_field) == (end.along >= dock_distance and end.across.abs() > half_width)

  // No match is called off early.
  claim if result is :nightfall { @beats.size == 72 }

  position = @final_state().ferry.position
  if position.along < dock_distance { return :nightfall }
  if position.is_in_field() { return :in_field }
  if position.side() is some(bank) { :docked(bank) } else { :dead_center }
}

// How often the lead has changed in these beats. A woman leads when a beat ends with the ferry on
// her side. Taking the first lead isn't a change, and nor is touching the center line.
pub fn lead_changes(beats: [Beat]) -> Int {
  claim result == crossings(beats)

  proof crossings_are_between_spells(beats)
  var leaders = beats.filter_map(beat => beat.after.ferry.position.side())
  leaders.dedup()
  max(leaders.size - 1, 0)
}

// The beats that end with the ferry across the center line from where it was last seen off it.
pub spec fn crossings(beats: [Beat]) -> Int {
  last = beats.last() else return 0
  earlier = beats[..beats.size - 1]
  was = last_offset(earlier)
  now = last.after.ferry.position.across
  crossings(earlier) + Int(was < 0 < now or now < 0 < was)
}

// How far south the ferry was when a beat last ended off the center line, or 0 if none has.
spec fn last_offset(beats: [Beat]) -> Int {
  last = beats.last() else return 0
  across = last.after.ferry.position.across
  if across != 0 { across } else { last_offset(beats[..beats.size - 1]) }
}

// Who led in each spell of the match, in order.
spec fn spells(beats: [Beat]) -> [Bank] {
  beats.filter_map(beat => beat.after.ferry.position.side()).deduped()
}

proof fn crossings_are_between_spells(beats: [Beat]) {
  claim crossings(beats) == max(spells(beats).size - 1, 0)
  claim (spells(beats).last() == :north) == (last_offset(beats) < 0)
  claim (spells(beats).last() == :south) == (last_offset(beats) > 0)

  last = beats.last() else return
  earlier = beats[..beats.size - 1]
  crossings_are_between_spells(earlier)
  leaders = beats.filter_map(beat => beat.after.ferry.position.side())
  earlier_leaders = earlier.filter_map(beat => beat.after.ferry.position.side())
  if last.after.ferry.position.side() is some(bank) {
    prove leaders == earlier_leaders + [bank]
    prove leaders[..leaders.size - 1] == earlier_leaders
    prove spells(beats)
      == if spells(earlier).last() == bank { spells(earlier) } else { spells(earlier) + [bank] }
  } else {
    prove leaders == earlier_leaders
  }
}
