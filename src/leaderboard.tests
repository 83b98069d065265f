import ./canal { Canal }
import ./tournament { Tournament }
import ./viewer { Shape, find, only, texts }

// The shapes of the row that's this many down from the top.
fn row_shown(shapes: [Shape], at: Int) -> List<Shape> {
  top = F64(58 + at * row_height)
  shapes.filter(
    shape => shape.is_in("standing") and top <= shape.origins[0].y < top + F64(row_height)
  )
}

fn expect_rows(standings: [Standing]) {
  shapes = viewer.read(draw(standings).xml(), 1)
  for at, standing in standings {
    (woman, points) = (standing.contestant, standing.points())
    shown = row_shown(shapes, at)
    expect texts(find(shown, "standing", "text"), 0)
      == ["{standing.place}. {woman.title()}", "{woman.habit()}", "{points}"]

    // Her headwrap and her length of cloth are both her own.
    fills = shown.map(shape => shape.attribute("fill")).filter(fill => fill.starts_with("url("))
    expect fills == ["url(#cloth-{woman.id()})", "url(#cloth-{woman.id()})"]

    length = only(find(shown, "standing", "rect"))
    expect length.number("width") == F64(9 * points)
    expect length.origins[0].x + length.number("width") < 376.0
    expect find(shown, "standing", "animate").all(unroll => unroll.number("to") == F64(9 * points))
  }
}

test "each row has one woman's place, name, habit, points and cloth" (canal: Canal) {
  expect_rows(Tournament.play(canal).standings())
}

test "there's room for winning every match, and no cloth for losing them all" {
  expect_rows([
    Standing { place: 1, contestant: :yaa, verdicts: List.filled(14, :won) },
    Standing { place: 2, contestant: :bisi, verdicts: List.filled(14, :lost) },
  ])
}
