// Guests for the other tests to enter.

const names: List<Text> = ["Adjoa", "Efua", "Nkechi", "Wanjiru"]

pub fn guest(seat: Seat, rules: [Rule] = []) -> Contestant {
  :guest(Frozen.of(Guest { seat, name: names[Int(seat)], habit: "came {seat}", rules }))
}

pub fn the_twelve() -> List<Contestant> { the_eight + Seat.all.map(seat => guest(seat)) }

type Place = Int where 0 <= it < 12

// Any two of twelve women, or one and her double. The guests among them have any rules.
pub data Pairing { north: Place, south: Place, rules: [List<Rule>; 4] }

pub fn Pairing.rivals(self) -> manners.Pair<Contestant> {
  women = the_eight + Seat.all.map(seat => guest(seat, @rules[Int(seat)]))
  manners.Pair { north: women[@north], south: women[@south] }
}

test "no two women have the same id, even if a guest takes one for her name" {
  expect Set.of(the_twelve().map(woman => woman.id())).size == 12
  impostor = Contestant.guest(Frozen.of(Guest { seat: :first, name: "yaa", habit: "is modest" }))
  expect impostor.id() != Contestant.yaa.id()
}
