import ./contestants { the_twelve }

// The dock, the wake and the standings all tell the women apart by their cloth.
test "no two women have the same ground or the same motif" {
  (one, other) = (each(the_twelve()), each(the_twelve()))
  expect (dyes(one).ground == dyes(other).ground) == (one == other)
  expect (motif(one).text() == motif(other).text()) == (one == other)
}
