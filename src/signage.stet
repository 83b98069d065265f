// What's written around the replay: the captions, the counts, and a card for each woman.
import markup
import ./bout { Bout }
import ./canal { Bank }
import ./captions { Talk }
import ./cloth { cream, ink, red, saffron, turquoise }
import ./contestants { Contestant }
import ./lettering { Label, Words }
import ./manners { Topic, fresh_jaw }
import ./motion
import ./storyboard { Frame }

const caption_size = 36

// A panel of 1148 by 142.
pub fn caption_panel(bout: Bout, frames: [Frame], followed: Contestant?) -> Html {
  whose: Text = if followed is some(woman) { "{woman.name()}'s" } else { "The" }
  shown = captions.for_frames(bout, frames)
  talk = caption_row("talk", 78, shown.map(caption => talk_words(caption.talk)))
  ferry = caption_row("news", 121, shown.map(caption => lettering.sentence(caption.ferry)))
  beats = motion.switching(frames.map(frame => frame.played), played => {
    "<text class='beats' x='24' y='30'>Beats: {played} of {bout.beats.size}</text>"
  })

  changes = motion.switching(frames.map(frame => frame.lead_changes), count => {
    "<text class='changes' x='1124' y='30' text-anchor='end'>Changes of lead: {count}</text>"
  })

  """
    <rect width='1148' height='142' rx='14' stroke='{cream}' stroke-width='5'/>
    <g font-size='19' fill='{saffron}'>{beats}{changes}
    <text x='574' y='30' text-anchor='middle' fill='{turquoise}'>{whose} match with the most changes of lead</text></g>
    <g font-size='{caption_size}' font-weight='normal' text-anchor='middle' fill='{cream}'>{talk}{ferry}</g>
    """
}

fn talk_words(talk: Talk) -> Words {
  if talk.is_gist { lettering.own_words(talk.sentence) } else { lettering.sentence(talk.sentence) }
}

fn caption_row(class: Literal, y: Int, by_frame: [Words]) -> Html {
  label = Label {
    class,
    x: 574,
    y,
    room: 1100,
    font_size: caption_size,
    weight: :normal,
    alignment: :center,
    is_inherited: true,
  }

  motion.switching(by_frame, words => label.set(words))
}

pub const card_height = 76.0

// A woman's card has a tooth for each pull that's left in her jaw, and her unasked questions.
pub fn card(bout: Bout, bank: Bank, frames: [Frame]) -> Html {
  woman = bout.rivals.on(bank)
  name = Label { class: "name", x: 51, y: 32, room: 122, font_size: 20 }
  jaw = motion.switching(frames.map(frame => frame.beat.before.women.on(bank).jaw), teeth)
  questions = motion.switching(
    frames.map(frame => Topic.all.size - frame.beat.after.women.on(bank).asked.size),
    question_marks,
  )

  """
    <rect width='232' height='{card_height}' rx='10' fill='{cream}' stroke='{ink}' stroke-width='4'/>
    <circle cx='26' cy='25' r='18' fill='{cloth.dyes(woman).ground}' stroke='{ink}' stroke-width='2'/>
    <use href='#motif-{woman.id()}' transform='translate(26 25) scale(.8)'/>
    {name.set(lettering.name(woman.name()))}{questions}
    <text x='11' y='64' font-size='15'>Jaw</text>
    <rect x='50' y='48' width='{fresh_jaw * 14 + 4}' height='20' rx='5' fill='{red}'/>{jaw}
    """
}

fn teeth(count: Int) -> Html {
  Html.join(List.filled_by(count, at => {
    "<rect x='{53 + at * 14}' y='51' width='12' height='14' rx='3' fill='#fff'/>"
  }))
}

fn question_marks(count: Int) -> Html {
  "<text x='222' y='34' font-size='27' text-anchor='end' fill='{red}'>{"?".repeat(count)}</text>"
}
