import ./contestants { Seat, guest, the_twelve }

// A portrait without its fills, among which are her skin and her cloth.
fn outline(woman: Contestant) -> Text {
  source = portrait(woman).into_text()
  source.split_text("fill='")[1..].map(rest => rest.cut('\'').1 else "").join("")
}

test "a guest's portrait is unlike anyone else's, even apart from its colors" {
  (one, other) = (guest(each(Seat.all)), each(the_twelve()))
  expect (outline(one) == outline(other)) == (one == other)
}
