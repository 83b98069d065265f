// A woman in the replay, with her rope and her words. The ferry's towing post is at x = 0.
import markup
import ./bout { Bout }
import ./bubble
import ./canal { Bank }
import ./cloth { cream, ink }
import ./figures { Grip, Pose }
import ./manners { Act }
import ./motion { Curve, Point }
import ./small_talk
import ./storyboard { Frame }
import ./view

// Both stand upright in the picture, so the southern one's feet are farther from the water.
fn feet(bank: Bank) -> Point {
  Point { x: 275.0, y: if bank is :north { -142.0 } else { 284.0 } }
}

fn pose_for(act: Act, has_won: Bool) -> Pose {
  claim (result.grip is :taut) == (act is :pull)
  claim if act is :ask(_) | :answer(_) { result.grip is :dropped }
  claim (result is :flexing) == (has_won and act is :rest)

  match act {
    :pull => :pulling
    :rest => if has_won { :flexing } else { :resting }
    :ask(_) => :asking
    :answer(_) => :answering
  }
}

fn poses_of(bout: Bout, bank: Bank, frames: [Frame]) -> List<Pose> {
  claim result.size == frames.size
  claim every i in 0..frames.size {
    (result[i].grip is :taut) == (frames[i].beat.acts.on(bank) is :pull)
  }

  // Nobody talks with the rope in her teeth.
  claim every i in 0..frames.size {
    if frames[i].beat.acts.on(bank) is :ask(_) | :answer(_) { result[i].grip is :dropped }
  }

  // Only the winner flexes, once the match is over and she has finished any answer.
  claim every i in 0..frames.size {
    (result[i] is :flexing)
      == (bout.outcome() == :docked(bank)
        and frames[i].played == bout.beats.size
        and frames[i].beat.acts.on(bank) is :rest)
  }

  frames.map(frame => {
    has_won = frame.played == bout.beats.size and bout.outcome() == :docked(bank)
    pose_for(frame.beat.acts.on(bank), has_won)
  })
}

// At each sample, `post` has the towing post's position, and `panning` how far the scene has moved.
pub fn draw(bout: Bout, bank: Bank, frames: [Frame], post: [Point], panning: [Point]) -> Html {
  woman = bout.rivals.on(bank)
  poses = poses_of(bout, bank, frames)
  is_walking = frames.map(frame => frame.beat.before.ferry != frame.beat.after.ferry)
  ropes = Grip.all.map(grip => {
    motion.showing(poses.map(pose => pose.grip == grip), rope(grip, bank, post))
  })

  var bubbles = List<Html>()
  for at, frame in frames {
    act = frame.beat.acts.on(bank)
    words = small_talk.words(woman, act) else continue
    is_her_own = act is :answer(part) and small_talk.own_answer(woman, part.topic) is not none

    // If a bubble at her side is in view, her face is too.
    speech = if is_her_own
        and not view.shows_throughout(panning, at, feet(bank), bubble.top, bubble.bottom) {
      view.pinned(panning, feet(bank), bubble.draw_by_card(words, woman.name(), bank))
    } else {
      bubble.draw(words)
    }

    bubbles.push(motion.showing(List.filled_by(frames.size, each => each == at), speech))
  }

  """
    <g id='{bank}'><g transform='translate({feet(bank).text()})'>
    {figures.animated(woman, poses, is_walking)}{bubbles}</g>{ropes}</g>
    """
}

fn rope(grip: Grip, bank: Bank, post: [Point]) -> Html {
  end = match grip {
    :taut => Pose.pulling.bit()
    :slack => Pose.resting.bit()
    :dropped => Point { x: -70.0, y: -4.0 }
  }

  to = Point { x: feet(bank).x + end.x, y: feet(bank).y + end.y }
  line = motion.bending(post.map(from => {
    // A loose rope bellies out well below its lower end, so that it can't be taken for a taut one.
    y = if grip is :taut { (from.y + to.y) / 2.0 } else { max(from.y, to.y) + 55.0 }
    Curve { from, toward: Point { x: (from.x + to.x) / 2.0, y }, to }
  }))

  """
    <g class='{grip}' fill='none' stroke='{ink}' stroke-width='8'>{line}
    <g stroke='{cream}' stroke-width='4' stroke-dasharray='6 6'>{line}</g></g>
    """
}
