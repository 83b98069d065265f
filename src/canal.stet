// The water, the ropes and the ferry. Nothing here knows who is towing, or what she is saying.
// Lengths are in centimeters and speeds in centimeters a beat. They're whole numbers, and every
// division rounds toward zero, so rounding favors neither bank.
import random

pub const half_width = 600
pub const reach_length = 1500
pub const reach_count = 8
pub const dock_distance = reach_length * reach_count

const downstream_current = -60
const field_drainage = 300
const max_cross_current = 160

// Each beat, the ferry loses one part in this many of its speed through the water.
const drag = 5

// The speed that one unit of strength adds in a beat, with the ferry in the middle of the canal.
const forward_gain = 5
const sideways_gain = 6

pub table Bank | sign: Int {
  north        | -1
  south        | 1
}

pub fn Bank.opposite(self) -> Bank {
  claim result != self

  if self is :north { :south } else { :north }
}

// `along` grows from the start toward the dock, and `across` from the center line southward.
pub data Vector { along: Int = 0, across: Int = 0 }

pub data Ferry { position: Vector = Vector {}, velocity: Vector = Vector {} }

pub type CrossCurrent = Int where -max_cross_current <= it <= max_cross_current
pub data Canal { cross_currents: [CrossCurrent; reach_count] }

pub fn Canal.from_seed(seed: Int) -> Canal {
  var rng = random.new(seed)
  var cross_currents: [CrossCurrent; reach_count] = [0; reach_count]
  for edit current in cross_currents {
    current = rng.between(-max_cross_current, max_cross_current)
  }

  Canal { cross_currents }
}

// The half of the canal, or the field beyond it, that a position is in. The center line is neither.
pub fn Vector.side(self) -> Bank? {
  claim (result == :north) == (@across < 0) and (result == :south) == (@across > 0)

  if @across < 0 { :north } else if @across > 0 { :south } else { none }
}

pub fn Vector.is_in_field(self) -> Bool { @across.abs() > half_width }

// The first reach goes on behind the start, and the last one past the dock.
pub fn Canal.current_at(self, position: Vector) -> Vector {
  // The water runs away from the dock, and out of either field.
  claim result.along < 0
  claim if position.across.abs() > half_width { result.across * position.across < 0 }
  claim every i in 0..reach_count {
    if position.across.abs() <= half_width
        and 0 <= position.along - i * reach_length < reach_length {
      result.across == @cross_currents[i]
    }
  }

  across = if position.is_in_field() {
    -position.across.sign() * field_drainage
  } else {
    Int(@cross_currents[(position.along / reach_length).clamp(0, reach_count - 1)])
  }

  Vector { along: downstream_current, across }
}

// A rope leads to the edge of its bank, ahead of the ferry. So it draws hardest sideways when the
// ferry is far from that bank, and draws the ferry back out of that bank's own field.
pub fn rope_force(bank: Bank, strength: Int, position: Vector) -> Vector {
  claim if strength == 0 { result == Vector {} }

  // Pulling always helps the ferry toward the dock, and in the canal it never helps her rival.
  claim if strength > 0 { result.along > 0 }
  claim if strength > 0 and position.across.abs() <= half_width {
    if bank is :north { result.across <= 0 } else { result.across >= 0 }
  }

  // From the center line or beyond, it does draw the ferry her way.
  claim if strength > 0 and position.side() != bank {
    if bank is :north { result.across < 0 } else { result.across > 0 }
  }

  // It never draws the ferry deeper into a field.
  claim if strength > 0 and position.across < -half_width { result.across >= 0 }
  claim if strength > 0 and position.across > half_width { result.across <= 0 }

  gap = bank.sign * half_width - position.across
  Vector { along: strength * forward_gain, across: strength * sideways_gain * gap / half_width }
}

// The ferry a beat later, given the strength on each rope. This is all that ever moves it.
pub fn Ferry.towed(self, canal: Canal, north_strength: Int, south_strength: Int) -> Ferry {
  spec water = canal.current_at(@position)
  spec north_rope = rope_force(:north, north_strength, @position)
  spec south_rope = rope_force(:south, south_strength, @position)

  // Apart from what the ropes added, the speed has eased from the ferry's own toward the water's.
  claim has_eased(
    result.velocity.along - north_rope.along - south_rope.along,
    @velocity.along,
    water.along,
  )
  claim has_eased(
    result.velocity.across - north_rope.across - south_rope.across,
    @velocity.across,
    water.across,
  )

  // It never jumps: it covers the average of its old speed and its new one.
  claim is_midway(result.position.along - @position.along, @velocity.along, result.velocity.along)
  claim is_midway(
    result.position.across - @position.across,
    @velocity.across,
    result.velocity.across,
  )

  current = canal.current_at(@position)
  north = rope_force(:north, north_strength, @position)
  south = rope_force(:south, south_strength, @position)
  velocity = Vector {
    along: next_speed(@velocity.along, current.along, north.along + south.along),
    across: next_speed(@velocity.across, current.across, north.across + south.across),
  }

  // The speed changes evenly through the beat, so the ferry covers the average of the two.
  position = Vector {
    along: @position.along + (@velocity.along + velocity.along) / 2,
    across: @position.across + (@velocity.across + velocity.across) / 2,
  }

  Ferry { position, velocity }
}

spec fn is_between(value: Int, one_end: Int, other_end: Int) -> Bool {
  one_end <= value <= other_end or other_end <= value <= one_end
}

spec fn is_midway(value: Int, one_end: Int, other_end: Int) -> Bool {
  -1 <= (value - one_end) - (other_end - value) <= 1
}

// Some momentum always lasts, and the current always counts, unless it's lost in the rounding.
spec fn has_eased(speed: Int, own: Int, water: Int) -> Bool {
  is_between(speed, own, water)
    and (speed != water or own == water)
    and (speed != own or -5 < own - water < 5)
}

fn next_speed(speed: Int, current: Int, ropes: Int) -> Int {
  // Left alone, the ferry never gains speed that neither it nor the water had.
  claim if ropes == 0 { min(speed, current) <= result <= max(speed, current) }

  speed + (current - speed) / drag + ropes
}

// No place has a hold of its own on the ferry. Its new speed is what the ropes add, on top of what
// any ferry would have that was adrift at the same speed in the same current, wherever that was.
pub proof fn nothing_else_moves_it(
  ferry: Ferry,
  adrift: Ferry,
  canal: Canal,
  north: Int,
  south: Int,
) {
  require ferry.velocity == adrift.velocity
  require canal.current_at(ferry.position) == canal.current_at(adrift.position)

  spec towed = ferry.towed(canal, north, south).velocity
  spec drift = adrift.towed(canal, 0, 0).velocity
  spec north_rope = rope_force(:north, north, ferry.position)
  spec south_rope = rope_force(:south, south, ferry.position)
  claim towed.along == drift.along + north_rope.along + south_rope.along
  claim towed.across == drift.across + north_rope.across + south_rope.across
}

pub fn Vector.mirrored(self) -> Vector { Vector { along: @along, across: -@across } }

pub fn Ferry.mirrored(self) -> Ferry {
  Ferry { position: @position.mirrored(), velocity: @velocity.mirrored() }
}

// Swap the ropes and reflect the currents, and the ferry takes the reflected course.
pub proof fn neither_bank_is_favored(
  ferry: Ferry,
  canal: Canal,
  reflected: Canal,
  first: Int,
  second: Int,
) {
  require every i in 0..reach_count { reflected.cross_currents[i] == -canal.cross_currents[i] }
  claim ferry.mirrored().towed(reflected, second, first)
    == ferry.towed(canal, first, second).mirrored()
}
