// The whole picture, as an SVG file.
import markup
import ./cloth { cream, ink, saffron }
import ./contestants { Contestant }
import ./leaderboard
import ./replay
import ./tournament { Tournament }

pub fn svg(tournament: Tournament, seed: Int, followed: Contestant? = none) -> Text {
  poster: Html = """
    <svg xmlns='http://www.w3.org/2000/svg' viewBox='0 0 1600 920' fill='{ink}' font-weight='bold'
      font-family='Georgia, Liberation Serif, Times New Roman, serif' stroke-linecap='round'
      stroke-linejoin='round'>
    <title>Manners of Ferry Towing</title>
    <defs>{cloth.backcloth()}{tournament.entrants.map(cloth.definitions)}</defs>
    <rect width='1600' height='920' fill='url(#backcloth)'/>
    <rect x='370' y='22' width='860' height='84' rx='42' stroke='{cream}' stroke-width='5'/>
    <text x='800' y='71' font-size='48' text-anchor='middle' fill='{saffron}'>Manners of Ferry Towing</text>
    <text x='800' y='95' font-size='15' text-anchor='middle' fill='{cream}'>on Canal No. {seed}</text>
    <g id='replay' transform='translate(28 128)'>{replay.draw(tournament.featured(followed), tournament.entrants, followed)}</g>
    <g id='standings' transform='translate(1196 128)'>{leaderboard.draw(tournament.standings())}</g>
    </svg>

    """

  poster.xml()
}
