import ./contestants { the_twelve }
import ./lineup { Party }

test "every pair plays once from each bank, and nobody plays herself" {
  north = each(the_twelve())
  south = each(the_twelve())
  expect fixtures(the_twelve()).count(rivals => rivals == Pair { north, south })
    == if north == south { 0 } else { 1 }
}

// This works from where the ferry stopped, and uses none of the code that scores a match.
fn model_points(tournament: Tournament, contestant: Contestant) -> Int {
  var points = 0
  for played in tournament.bouts {
    end = played.beats[played.beats.size - 1].after.ferry.position
    is_draw = end.along < 12_000 or end.across == 0 or end.across.abs() > 600
    north_points = if is_draw { 1 } else if end.across < 0 { 2 } else { 0 }
    if played.rivals.north == contestant { points += north_points }
    if played.rivals.south == contestant { points += 2 - north_points }
  }

  points
}

fn model_lead_changes(played: Bout) -> Int {
  var changes = 0, last_across = 0
  for beat in played.beats {
    across = beat.after.ferry.position.across
    if across * last_across < 0 { changes += 1 }
    if across != 0 { last_across = across }
  }

  changes
}

test "the standings add up the matches, in order of points" (canal: Canal, party: Party) {
  tournament = Tournament.play(canal, party.lineup())
  rows = tournament.standings()
  women = 8 + party.rules.size
  expect Set.of(rows.map(row => row.contestant.id())).size == women and rows.size == women
  for i, row in rows {
    expect row.verdicts.size == 2 * (women - 1)
    expect row.points() == model_points(tournament, row.contestant)
    expect i == 0 or row.points() <= rows[i - 1].points()

    is_tied = i > 0 and row.points() == rows[i - 1].points()
    expect row.place == if is_tied { rows[i - 1].place } else { i + 1 }
    if is_tied {
      entered = [rows[i - 1], row].filter_map(tied => tournament.entrants.find(tied.contestant))
      expect entered[0] < entered[1]
    }
  }
}

test "the featured match is the first with the most changes of lead" (canal: Canal, party: Party) {
  tournament = Tournament.play(canal, party.lineup())
  changes = tournament.bouts.map(model_lead_changes)
  most = changes.max() else panic("there are matches")
  first = changes.find(most) else panic("one has the most")
  expect tournament.featured() == tournament.bouts[first]
}

test "entering a guest changes no match between two others, nor their order" (
  canal: Canal,
  party: Party,
) {
  if party.rules.is_empty() { return }
  before =
    Tournament.play(canal, Party { ..party, rules: party.rules[..party.rules.size - 1] }.lineup())
  after = Tournament.play(canal, party.lineup())
  newcomer = after.entrants[after.entrants.size - 1]
  expect after.bouts.filter(played => Bank.all.all(bank => played.rivals.on(bank) != newcomer))
    == before.bouts
}

test "a followed woman's match is the first of hers with the most changes of lead" (
  canal: Canal,
  party: Party,
) {
  tournament = Tournament.play(canal, party.lineup())
  for woman in tournament.entrants {
    hers = tournament.bouts.filter(
      played => played.rivals.north == woman or played.rivals.south == woman
    )
    changes = hers.map(model_lead_changes)
    first = changes.find_where(count => count == changes.max()) else panic("she has played")
    expect tournament.featured(woman) == hers[first]
  }
}

test "a woman's results add up to her row" (canal: Canal, party: Party) {
  tournament = Tournament.play(canal, party.lineup())
  for row in tournament.standings() {
    verdicts = tournament.results(row.contestant).flat_map(each => [each.north, each.south])
    expect Verdict.all.all(wanted => verdicts.count(each => each == wanted) == row.count(wanted))
  }
}
