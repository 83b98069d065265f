# Manners of Ferry Towing

Eight strongwomen tow a ferry up a canal by their teeth, two at a time, each hoping that it will
dock on her side. Their only weapon is a polite question, since answering means dropping the rope.

The command plays the tournament, prints the standings and the commentary, and saves an animated
SVG of the standings and of the match with the most changes of lead. Open it in a browser.

    stet build
    tmp/main                              # saves ferry.svg, on canal 388
    tmp/main --seed 56 --out other.svg    # another canal, with other currents

    29  Zainab asks after Comfort's mother. Comfort has the ferry for the time being.
    31  Her mother is well. The ferry has entered a field.

It exits with 1 if it can't save or print, and with 2 for a wrong option.

## The game
On each beat a woman pulls, rests or asks. Pulling tires her jaw, a tired jaw pulls less, and
resting restores it. She may ask once each about the weather, the roof and the mother. Asking costs
her one beat, and the answer costs her rival two, three or four.

The half of the slipway that the ferry's towing post reaches decides the match. A win is worth 2
points. If it arrives dead center or in a field, each woman gets 1.

In the replay, each woman's card shows her jaw and the questions that she has left. The ripples
point the way of the current, and the wake is in the cloth of whoever was leading.

## What's proved
For every canal and every pair:
- On each beat of a match, the ferry moves by one function of its position, its speed, the canal
  and the two ropes, and nothing moves it between beats. Reflecting the canal and swapping the ropes
  reflects that move, so the water favors neither bank. The function's numbers are only tested.
- A woman who is asking, answering or resting puts nothing on her rope.
- A woman who is asked says each line of her answer on the beats that follow, and nobody
  interrupts. Finishing an answer after the ferry has docked is only tested.
- Nobody asks the same question twice in a match, and Akosua never wishes to ask one.
- A match is won by the woman on whose side the ferry docked, and always hands out 2 points. Adding
  them up into the standings is only tested.
- The featured match is one of the tournament's own records, none has more changes of lead, and the
  replay's frames hold its beats unchanged. Counting the changes is only tested.

## What's only tested
- Every pair plays once from each bank, which is tried for all pairs.
- The SVG shows the recorded course and acts. test/watch.py, which needs Python 3, also referees the
  saved picture: it works the course out again from the drawn currents and poses.
- The characters' habits, the small talk and the captions.

Overflow and indexes are checked at run time. The picture has been looked at only in Chromium.

## The code
In src/, the game is `canal`, `manners`, `contestants`, `bout` and `tournament`. `small_talk` and
`storyboard` turn a match's record into captioned frames, which `report` prints. The rest draw,
from `poster` down.
