import ./canal { Canal }
import ./contestants { the_twelve }
import ./lineup { Party }
import ./tournament { Tournament }
import ./viewer { Shape, find, only, texts }

// The shapes of the row that's this many down from the top.
fn row_shown(shapes: [Shape], at: Int, row_height: Int) -> List<Shape> {
  top = F64(58 + at * row_height)
  shapes.filter(
    shape => shape.is_in("standing") and top <= shape.origins[0].y < top + F64(row_height)
  )
}

fn expect_rows(standings: [Standing]) {
  shapes = viewer.read(draw(standings).xml(), 1)
  (row_height, width_per_point) = match standings.size {
    9 => (74, 8)
    10 => (67, 7)
    11 => (61, 6)
    12 => (56, 6)
    else => (84, 9)
  }

  for at, standing in standings {
    (woman, points) = (standing.contestant, standing.points())
    shown = row_shown(shapes, at, row_height)
    expect texts(find(shown, "standing", "text"), 0)
      == ["{standing.place}. {woman.name()}", "{woman.habit()}", "{points}"]

    // Her headwrap and her length of cloth are both her own.
    fills = shown.map(shape => shape.attribute("fill")).filter(fill => fill.starts_with("url("))
    expect fills == ["url(#cloth-{woman.id()})", "url(#cloth-{woman.id()})"]

    length = only(find(shown, "standing", "rect"))
    expect length.number("width") == F64(width_per_point * points)
    expect length.origins[0].x + length.number("width") < 376.0

    // Her name, her habit and her cloth come one below another, and stay within her row.
    [name, habit, _] = find(shown, "standing", "text") else panic("a row has three texts")
    top = F64(58 + at * row_height)
    expect name.number("y") >= name.number("font-size") >= 19.0
    expect habit.number("y") - name.number("y") >= habit.number("font-size") >= 15.0
    cloth_top = length.origins[0].y + length.number("y")

    // Motifs are centered.
    expect (2.0 * length.number("y") + length.number("height")).abs() <= 1.0
    expect cloth_top >= top + habit.number("y") + 4.0
    expect cloth_top + length.number("height") < top + F64(row_height) <= 730.0
    expect find(shown, "standing", "animate")
      .all(unroll => unroll.number("to") == F64(width_per_point * points))
  }
}

test "each row has one woman's place, name, habit, points and cloth" (canal: Canal, party: Party) {
  expect_rows(Tournament.play(canal, party.lineup()).standings())
}

test "there's room for winning every match, and no cloth for losing them all" {
  expect_rows([
    Standing { place: 1, contestant: :yaa, verdicts: List.filled(14, :won) },
    Standing { place: 2, contestant: :bisi, verdicts: List.filled(14, :lost) },
  ])
}

test "there's room for up to twelve rows, and for up to 44 points" {
  women = copy the_twelve()[..each(9..=12)]
  verdicts = List.filled(2 * (women.size - 1), tournament.Verdict.won)
  expect_rows(women.map(contestant => Standing { place: 1, contestant, verdicts }))
}
