# Manners of Ferry Towing

Eight strongwomen tow a ferry up a canal by their teeth, two at a time, each hoping that it will
dock on her side. Their only weapon is a polite question, since answering means dropping the rope.

The command plays the tournament, prints the standings and the commentary, and saves an animated
SVG of the standings and of the match with the most changes of lead. Open it in a browser.

    stet build
    tmp/main                              # saves ferry.svg, on canal 388
    tmp/main --seed 56 --out other.svg    # another canal, with other currents

    29  Zainab asks after Comfort's mother. Comfort has the ferry for the time being.
    31  Her mother is well. The ferry has entered a field.

It exits with 1 if it can't save or print, and with 2 for a wrong option.

## The game
On each beat a woman pulls, rests or asks. Pulling tires her jaw, a tired jaw pulls less, and
resting restores it. She may ask once each about the weather, the roof and the mother. Asking costs
her one beat, and the answer costs her rival two, three or four.

The ferry stops at the end of the beat on which it reaches the slipway, and the half that its towing
post is then on decides the match. A win is worth 2 points. If it stops dead center or in a field,
each woman gets 1.

In the replay, each woman's card shows her jaw and the questions that she has left. The ripples
point the way of the current, and the wake is in the cloth of whoever was leading.

## What's proved
For every canal and every pair, of the record that's kept of each match:
- A match starts with the ferry still and the women equal, and nothing changes between beats.
- On each beat, the ferry's speed eases part of the way toward the water's, by the same rule
  everywhere, and the two ropes add to it. It covers the average of its old speed and its new one.
- In the canal, no rope draws the ferry toward the rival's bank, and from the center line or beyond
  a pull does draw it her way. No rope draws it deeper into a field. Reflecting the canal and
  swapping the ropes reflects the move, so the water favors neither bank. The strength of the drag,
  the currents and the ropes is only tested, as are the canal's size and the length of each answer.
- A woman who is asking, answering or resting puts nothing on her rope. One who pulls puts on 4
  more than her jaw. A jaw starts at 12, loses 1 for a pull and gains 3 for a rest, within 0 to 12,
  and talking leaves it alone.
- A woman sees the match from her own bank and does as her habit wishes, unless she owes an answer,
  or her question would be a repeat or an interruption. Nobody asks the same question twice in a
  match. Akosua never asks one, and Comfort asks only after your mother, at her first chance in the
  last 15 m.
- A woman who is asked says each line of her answer on the beats that follow. If the match ends
  first, she finishes it in the replay's frames.
- A match is won by the woman on whose side the ferry docked, and is otherwise a draw. It's called
  off only after 72 beats, and always hands out 2 points.

Of the tournament:
- Every pair plays exactly once from each bank, all on one canal, and nobody plays herself.
- Each woman has one row in the standings, with her own wins, draws and losses, and 2 points for a
  win and 1 for a draw. The rows are in order of points, and equal points share a place.
- The featured match is the first of the tournament's own records with the most changes of lead,
  counted from the ferry's positions.

Of the frames that the replay is drawn from:
- They hold the match's beats unchanged and in order, with true counts of beats and of changes of
  lead. In those before and after, the ferry is still, no jaw changes, and nobody pulls, asks or
  gives an answer that she doesn't owe.
- The pose that's chosen for a woman has a taut rope just when she pulls, and a dropped one whenever
  she talks. Only the winner's is a flex, and only after the match.

The proofs stop at those records, rows, frames and poses. They're about calls that return: overflow
and indexes are checked at run time.

## What's only tested
- **The picture.** Tests read the SVG back, frame by frame, and compare it with the record: the
  course, the canal, the dock, the wake, each woman's pose, rope, words and card, the captions and
  the standings. They use generated matches, and samples of every ending. No habit has been seen to
  last 72 beats, so that match is scripted.
- **The built command.** test/watch.py, which needs Python 3, referees the saved picture: it works
  the course out again from the drawn currents and poses.
- **The printed report,** whose table is compared with where each ferry stopped.
- **The words:** the small talk, the verdict with its margin, and that each caption is true in every
  frame that shows it.
- **The rest of the characters' habits,** and that each plays the same from either bank.

Nothing checks the artwork itself. The picture has been looked at only in Chromium.

## The code
In src/, the game is `canal`, `manners`, `contestants`, `bout` and `tournament`. `small_talk` and
`storyboard` turn a match's record into captioned frames, which `report` prints. The rest draw,
from `poster` down. viewer.tests reads an SVG back, for the other tests.
