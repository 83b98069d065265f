// Every match on one canal, and what they add up to.
import ./bout { Bout, Outcome, crossings, lead_changes }
import ./canal { Bank, Canal }
import ./contestants { Contestant }
import ./lineup { Lineup }
import ./manners { Pair }

pub type Tournament { pub readonly entrants: List<Contestant>, pub readonly bouts: List<Bout> }
  claim every woman in @entrants { @entrants.count(each => each == woman) == 1 }

  // Every pair of entrants plays once from each bank, nobody else plays, and nobody plays herself.
  claim every north: Contestant, south: Contestant {
    @bouts.count(played => played.rivals == Pair { north, south })
      == Int(@entrants.has(north) and @entrants.has(south) and north != south)
  }
  claim every played in @bouts { played.rivals.north != played.rivals.south }

pub fn Tournament.play(canal: Canal, lineup: Lineup = Lineup()) -> Tournament {
  claim result.entrants == lineup.entrants()
  claim result.bouts.map(played => played.rivals) == fixtures(result.entrants)
  claim every played in result.bouts { played.canal == canal }

  // A match depends on nothing but the canal and its two women, whoever else is entered.
  claim every played in result.bouts { played == bout.play(canal, played.rivals) }

  entrants = lineup.entrants()
  Tournament { entrants, bouts: fixtures(entrants).map(rivals => bout.play(canal, rivals)) }
}

fn fixtures(entrants: [Contestant]) -> List<Pair<Contestant>> {
  proved require every woman in entrants { entrants.count(each => each == woman) == 1 }
  claim every north: Contestant, south: Contestant {
    result.count(rivals => rivals == Pair { north, south })
      == Int(entrants.has(north) and entrants.has(south) and north != south)
  }

  var pairs = List<Pair<Contestant>>()
  for row, north in entrants {
    invariant every one: Contestant, other: Contestant {
      pairs.count(rivals => rivals == Pair { north: one, south: other })
        == if one != other and entrants.has(other) {
          entrants[..row].count(each => each == one)
        } else {
          0
        }
    }

    spec earlier = pairs
    for column, south in entrants {
      invariant every one: Contestant, other: Contestant {
        pairs.count(rivals => rivals == Pair { north: one, south: other })
          == earlier.count(rivals => rivals == Pair { north: one, south: other })
            + if one == north and one != other {
              entrants[..column].count(each => each == other)
            } else {
              0
            }
      }

      if north != south { pairs.push(Pair { north, south }) }
    }
  }

  pairs
}

// With nobody to follow, every match is of interest.
fn is_of_interest(played: Bout, followed: Contestant?) -> Bool {
  claim result
    == (followed is none or followed == played.rivals.north or followed == played.rivals.south)

  woman = followed else return true
  Bank.all.any(bank => played.rivals.on(bank) == woman)
}

// The match of interest with the most changes of lead. If several have as many, it's the one played
// first.
pub fn Tournament.featured(self, followed: Contestant? = none) -> Bout {
  claim @bouts.has(result) and is_of_interest(result, followed)
  claim every other in @bouts {
    if is_of_interest(other, followed) { crossings(other.beats) <= crossings(result.beats) }
  }

  claim @bouts.first_where(other => {
    is_of_interest(other, followed) and crossings(other.beats) == crossings(result.beats)
  }) == result

  candidates = @bouts.filter(played => is_of_interest(played, followed))
  candidates.min_by(played => -lead_changes(played.beats)) else panic("every entrant has matches")
}

pub table Verdict | points: Int | verb: Str {
  won             | 2           | "won"
  drawn           | 1           | "drew"
  lost            | 0           | "lost"
}

fn verdict(outcome: Outcome, bank: Bank) -> Verdict {
  claim (result is :won) == (outcome == :docked(bank))
  claim (result is :lost) == (outcome == :docked(bank.opposite()))

  match outcome {
    :docked(side) => if side == bank { :won } else { :lost }
    :dead_center | :in_field | :nightfall => :drawn
  }
}

// However a match ends, it neither makes points nor loses them.
claim every outcome: Outcome {
  verdict(outcome, :north).points + verdict(outcome, :south).points == 2
}

// Women with equal points share a place.
pub data Standing { place: Int, contestant: Contestant, verdicts: List<Verdict> }

pub fn Standing.points(self) -> Int {
  claim result == 2 * @count(:won) + @count(:drawn)

  @verdicts.sum(verdict => verdict.points)
}

pub fn Standing.count(self, wanted: Verdict) -> Int {
  @verdicts.count(verdict => verdict == wanted)
}

// Says that a woman played in this match, and that this is how it went for her.
spec fn has_verdict(played: Bout, woman: Contestant, wanted: Verdict) -> Bool {
  is_north = played.rivals.north == woman
  is_south = played.rivals.south == woman
  match played.outcome() {
    :docked(:north) => (is_north and wanted is :won) or (is_south and wanted is :lost)
    :docked(:south) => (is_south and wanted is :won) or (is_north and wanted is :lost)
    :dead_center | :in_field | :nightfall => (is_north or is_south) and wanted is :drawn
  }
}

fn Tournament.verdicts(self, contestant: Contestant) -> List<Verdict> {
  claim every wanted: Verdict {
    result.count(verdict => verdict == wanted)
      == @bouts.count(played => has_verdict(played, contestant, wanted))
  }

  @bouts.filter_map(played => {
    bank = try Bank.all.first_where(bank => played.rivals.on(bank) == contestant)
    verdict(played.outcome(), bank)
  })
}

// The table, with the most points first.
pub fn Tournament.standings(self) -> List<Standing> {
  // Each entrant has one row, which counts her own wins, draws and losses.
  claim every woman: Contestant {
    result.count(row => row.contestant == woman) == Int(@entrants.has(woman))
  }

  claim every row in result {
    every wanted: Verdict {
      row.count(wanted) == @bouts.count(played => has_verdict(played, row.contestant, wanted))
    }
  }

  // Nobody is listed or placed behind a woman with fewer points.
  claim every i in 1..result.size { result[i - 1].points() >= result[i].points() }
  claim every row in result {
    row.place == 1 + result.count(other => other.points() > row.points())
  }

  var rows = @entrants.map(contestant => {
    Standing { place: 0, contestant, verdicts: @verdicts(contestant) }
  })

  prove every woman: Contestant {
    rows.count(row => row.contestant == woman) == @entrants.count(each => each == woman)
  }

  prove every woman: Contestant {
    @entrants.count(each => each == woman) == Int(@entrants.has(woman))
  }

  rows.sort_by(row => -row.points())
  rows.map(row => {
    Standing { ..row, place: 1 + rows.count(other => other.points() > row.points()) }
  })
}

// How a woman fared against one rival, from each of her own banks.
pub data Results { rival: Contestant, north: Verdict, south: Verdict }

pub fn Tournament.results(self, woman: Contestant) -> List<Results> {
  claim result.map(each => each.rival) == @entrants.filter(rival => rival != woman)

  // Each verdict is that of the match that was scored, by the rule that the standings go by.
  claim every each in result {
    every played in @bouts {
      (played.rivals != Pair { north: woman, south: each.rival }
          or has_verdict(played, woman, each.north))
        and (played.rivals != Pair { north: each.rival, south: woman }
          or has_verdict(played, woman, each.south))
    }
  }

  @entrants.filter(rival => rival != woman).map(rival => Results {
    rival,
    north: verdict(@outcome_of(Pair { north: woman, south: rival }), :north),
    south: verdict(@outcome_of(Pair { north: rival, south: woman }), :south),
  })
}

fn Tournament.outcome_of(self, rivals: Pair<Contestant>) -> Outcome {
  claim every played in @bouts {
    if played.rivals == rivals { played.outcome() == result }
  }

  played = @bouts.first_where(played => played.rivals == rivals) else panic("every pair has played")
  played.outcome()
}
