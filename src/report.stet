// What the command prints.
import unicode
import ./bout { lead_changes }
import ./tournament { Standing, Tournament }

pub fn report(tournament: Tournament) -> Text {
  featured = tournament.featured()
  changes = lead_changes(featured.beats).with_noun("change", "changes")
  north = featured.rivals.north.title
  south = featured.rivals.south.title
  standings_table(tournament.standings())
    + "\n{north} (north bank) against {south} (south bank), with {changes} of lead\n"
}

fn standings_table(standings: [Standing]) -> Text {
  var rows: List<List<Text>> = [["", "", "Won", "Drawn", "Lost", "Points"]]
  for row in standings {
    rows.push([
      "{row.place}",
      "{row.contestant.title}, who {row.contestant.habit}",
      "{row.count(:won)}",
      "{row.count(:drawn)}",
      "{row.count(:lost)}",
      "{row.points()}",
    ])
  }

  unicode.format_table(rows, [:right, :left, :right, :right, :right, :right])
}
