// These read the printed report back.
import ./bout { samples }
import ./canal { Canal }
import ./guest_file
import ./lineup { Party }
import ./manners { Pair }

// A woman's wins, draws and losses, from where each ferry stopped.
fn tally(tournament: Tournament, woman: Contestant) -> (Int, Int, Int) {
  var won = 0, drawn = 0, lost = 0
  for played in tournament.bouts {
    if played.rivals.north != woman and played.rivals.south != woman { continue }
    end = played.final_state().ferry.position
    if end.along < 12_000 or end.across == 0 or end.across.abs() > 600 {
      drawn += 1
    } else if (end.across < 0) == (played.rivals.north == woman) {
      won += 1
    } else {
      lost += 1
    }
  }

  (won, drawn, lost)
}

test "each number in the table is under its own heading, in its own woman's row" (
  canal: Canal,
  party: Party,
) {
  tournament = Tournament.play(canal, party.lineup())
  printed = report(tournament)
  lines = printed.lines()
  expect lines[0].words().list() == ["Won", "Drawn", "Lost", "Points"]
    and lines[9 + party.rules.size] == ""
  for at, row in tournament.standings() {
    woman = row.contestant
    (won, drawn, lost) = tally(tournament, woman)
    expect lines[1 + at].words().list().join(" ")
      == "{row.place} {woman.name()}, who {woman.habit()} {won} {drawn} {lost} {2 * won + drawn}"
  }
}

test "the commentary under the table is the featured match's" (canal: Canal) {
  tournament = Tournament.play(canal)
  featured = tournament.featured()
  printed = report(tournament)
  (heading, some(rest)) = (printed.cut_text("\n\n").1 else "").cut('\n') else panic("it has none")
  expect heading.starts_with(
    "{featured.rivals.north.name()} (north bank) against {featured.rivals.south.name()} (south bank), with {lead_changes(featured.beats)} change"
  )
  expect rest == commentary(featured)
}

test "the commentary has each caption once, after the number of beats played by then" {
  expect commentary(samples()[0]) == """
       0  The ladies take their ropes. The ferry is ready.
       0  Nothing is said.
       1  The ferry inclines toward Comfort.
       8  The ferry now favors Zainab.
      15  The ferry has gone back to Comfort.
      16  Zainab consults Comfort about the weather.
      18  Her knee expects rain.
      19  Zainab inquires about Comfort's roof.
      21  A man has seen the roof.
      22  On reflection, the ferry prefers Zainab.
      25  The conversation lapses. The ferry has entered a field.
      27  The ferry has rejoined the canal.
      29  Zainab asks after Comfort's mother. Comfort has the ferry for the time being.
      31  Her mother is well. The ferry has entered a field.
      33  The ferry has rejoined the canal.
      36  Comfort asks after Zainab's mother. The ferry now favors Zainab.
      38  Her mother is well, and watching.
      42  The ferry has gone back to Comfort.
      43  The ferry has docked on Comfort's side, by 2.95 m.
      43  The ladies are thanked.

    """
}

// Bisi asks all three questions of a guest with these lines.
fn commentary_on(lines: Str) -> Text {
  guest = guest_file.parse("guest Ama, who pulls\n{lines}").entrants()[8]
  commentary(bout.play(Canal.from_seed(388), Pair { north: :bisi, south: guest }))
}

test "a gist is reported when the stock one is, even if it reads like the caption before or after" {
  gist = each("She is fine.", "Bisi asks after Ama's mother.", "Nothing is said.")
  stock = commentary_on("")
  expect stock.count("Her mother is well.") == 1
  expect commentary_on("answer mother: {gist} | a | b | c | d")
    == stock.replace("Her mother is well.", gist)
}
