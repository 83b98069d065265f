// The replay of one match, drawn from its record. The view follows the ferry up the canal.
import markup
import ./bout { Bout }
import ./canal { Bank }
import ./cloth { ink }
import ./contestants { Contestant }
import ./course
import ./motion { Point }
import ./scenery
import ./signage
import ./storyboard
import ./strongwoman
import ./view
import ./wake

// A panel of 1148 by 764.
pub fn draw(bout: Bout, entrants: [Contestant], followed: Contestant? = none) -> Html {
  frames = storyboard.frames(bout)
  positions = course.positions(frames)
  passing = positions.map(point => Point { x: -point.x, y: 0.0 })
  drifting = positions.map(point => Point { x: 0.0, y: point.y })
  headings = course.headings(positions)
  hull = motion.turning(headings, scenery.ferry())
  extent = view.extent_for(positions)
  ground: Html = """
    {scenery.landscape(bout.canal, extent)}{wake.draw(bout.rivals, positions, headings)}
    {scenery.markings(bout.rivals, extent.left)}{scenery.spectators(bout.rivals, entrants)}
    """

  panning = view.panning(positions, headings)
  scene: Html = """
    <g id='landscape'>{motion.moving(passing, ground)}</g>
    <g id='ferry'>{motion.moving(drifting, hull)}</g>
    {Bank.all.map(bank => strongwoman.draw(bout, bank, frames, drifting, panning))}
    {motion.moving(drifting, scenery.towing_post())}
    """

  """
    <clipPath id='view'><rect width='{view.width}' height='{view.height}' rx='14'/></clipPath>
    <g clip-path='url(#view)'>
    <g id='scene' transform='translate({view.origin.text()})'>{motion.moving(panning, scene)}</g></g>
    <rect width='{view.width}' height='{view.height}' rx='14' fill='none' stroke='{ink}' stroke-width='5'/>
    <g id='north-card' transform='translate({view.card_corner(:north).text()})'>{signage.card(bout, :north, frames)}</g>
    <g id='south-card' transform='translate({view.card_corner(:south).text()})'>{signage.card(bout, :south, frames)}</g>
    <g id='captions' transform='translate(0 {view.height + 12.0})'>{signage.caption_panel(bout, frames, followed)}</g>
    """
}
