// What the command prints.
import unicode
import ./bout { Bout, lead_changes }
import ./captions { Caption, Talk }
import ./contestants { Contestant }
import ./storyboard
import ./tournament { Standing, Tournament }

pub fn report(tournament: Tournament, followed: Contestant? = none) -> Text {
  featured = tournament.featured(followed)
  changes = lead_changes(featured.beats).with_noun("change", "changes")
  north = featured.rivals.north.name()
  south = featured.rivals.south.name()
  results: Text = if followed is some(woman) { "\n" + results_of(tournament, woman) } else { "" }
  standings_table(tournament.standings())
    + results
    + "\n{north} (north bank) against {south} (south bank), with {changes} of lead\n"
    + commentary(featured)
}

fn results_of(tournament: Tournament, woman: Contestant) -> Text {
  var text = ""
  for each in tournament.results(woman) {
    text.add("{woman.name()} against {each.rival.name()}: ")
    text.add("north {each.north.verb}, south {each.south.verb}\n")
  }

  text
}

// Each sentence of the captions as it comes up, after the number of beats played by then.
fn commentary(bout: Bout) -> Text {
  frames = storyboard.frames(bout)
  var text = "", shown = Caption { talk: Talk { sentence: "" }, ferry: "" }
  for at, caption in captions.for_frames(bout, frames) {
    var news = List<Text>()
    if caption.talk != shown.talk { news.push(caption.talk.sentence) }
    if caption.ferry != shown.ferry { news.push(caption.ferry) }
    if not news.is_empty() {
      text.add("{"{frames[at].played}".pad_start(4)}  {news.join(" ")}\n")
    }

    shown = caption
  }

  text
}

fn standings_table(standings: [Standing]) -> Text {
  var rows: List<List<Text>> = [["", "", "Won", "Drawn", "Lost", "Points"]]
  for row in standings {
    rows.push([
      "{row.place}",
      "{row.contestant.name()}, who {row.contestant.habit()}",
      "{row.count(:won)}",
      "{row.count(:drawn)}",
      "{row.count(:lost)}",
      "{row.points()}",
    ])
  }

  unicode.format_table(rows, [:right, :left, :right, :right, :right, :right])
}
