# Manners of Ferry Towing

Eight strongwomen tow a ferry up a canal by their teeth, two at a time, each hoping that it will
dock on her side. Their only weapon is a polite question, since answering means dropping the rope.

The command plays the tournament, prints the standings and the commentary, and saves an animated
SVG of the standings and of the match with the most changes of lead. Open it in a browser.

    stet build
    tmp/main                              # saves ferry.svg, on canal 388
    tmp/main --seed 56 --out other.svg    # another canal, with other currents

    29  Zainab asks after Comfort's mother. Comfort has the ferry for the time being.
    31  Her mother is well. The ferry has entered a field.

It exits with 1 if it can't read, save or print, and with 2 for a wrong option, a bad line in the
guests' file or an unknown name to follow. It also exits with 2, and saves nothing, if the picture
would go to standard output by any name, as with `--out /dev/stdout` or `> ferry.svg`.
`--out /dev/null` is always accepted.

## The game
On each beat a woman pulls, rests or asks. Pulling tires her jaw, a tired jaw pulls less, and
resting restores it. She may ask once each about the weather, the roof and the mother. Asking costs
her one beat, and the answer costs her rival two, three or four.

The ferry stops at the end of the beat on which it reaches the slipway, and the half that its towing
post is then on decides the match. A win is worth 2 points. If it stops dead center or in a field,
each woman gets 1.

In the replay, each woman's card shows her jaw and the questions that she has left. The ripples
point the way of the current, and the wake is in the cloth of whoever was leading.

## Enter strongwomen of your own
Save this as guests.txt, which may hold up to four guests:

```
# My first entry
guest Adjoa, who waits for a fresh rival
answer roof: The roof has left. | It was a good roof. | The wind thought so too. | We have the sky now.
ask mother when to-go < 1600 and rival-jaw > 5
ask roof when to-go < 3000
pull when owed > 0
rest when jaw < 8 and to-go > 900
```

    tmp/main --guests guests.txt                   # she comes second to Comfort
    tmp/main --guests guests.txt --follow Adjoa    # and here is how

`guest NAME, who HABIT` starts a guest. NAME is 1 to 12 printable characters without spaces or
commas, and is no other woman's. HABIT is 1 to 34. Blank lines, lines that begin with `#`, and
spaces at either end of a line are ignored.

Each further line is an answer (see below) or a rule. A rule is `pull`, `rest`, `ask weather`,
`ask roof` or `ask mother`, and may go on with `when` and tests joined by `and`. A test is a measure,
`<`, `=` or `>`, and a whole number, with spaces between. Measures are taken as the beat begins:

| Measure | What it is |
|-|-|
| `beat` | beats played, at first 0 |
| `jaw`, `rival-jaw` | 0 to 12 |
| `owed` | beats of answer that her rival still owes |
| `to-go` | centimeters to the dock, at first 12000 |
| `lead` | the ferry's centimeters from the center line, positive toward her own bank |
| `current` | the cross current under the ferry in centimeters a beat, positive toward her own bank |

Unless she owes an answer, she follows her first rule whose tests all hold, passing over any question
that manners forbid just then. If no rule applies, she pulls.

`answer TOPIC:` gives her words of her own on `weather`, `roof` or `mother`, once each, anywhere among
her lines. After the colon come the gist, for the captions and the commentary, and then what she
says, a part to a beat. Her answer lasts as long as any woman's, so **the gist is followed by exactly
2 parts for the weather, 3 for the roof and 4 for her mother.** They're separated by `|`. The gist
and each part are 1 to 34 printable characters, and spaces around them are ignored. On any other
topic she gives a stock answer. If the view follows the ferry out of her sight, her own parts appear
by her card, under her name.

In the picture, each part, gist and habit runs in the direction of its first letter, on all of its
rows: from the right for Arabic or Hebrew, say, and left to right if it has no letter. The program's
own sentences stay left to right, whatever names they hold.

The viewer chooses the font, so parts, gists, names and habits are fitted by an estimate of their
width. A character that can be drawn as an emoji, such as a keycap or ☀️, gets an emoji's full width
of 1.3 em, and plain digits keep theirs. One limit remains: characters that a font draws wider than
the estimate, such as ﷽ or ⸻, can still overrun their place.

`--follow NAME` takes any entrant's exact name, with or without guests. It lists her results from
each of her own banks, and the commentary and the replay are of her match with the most changes of
lead.

    Adjoa against Fatou: north drew, south won

## What's proved
For every canal and every pair, guests included, of the record that's kept of each match:
- A match starts with the ferry still and the women equal, and nothing changes between beats.
- On each beat, the ferry's speed eases part of the way toward the water's, by the same rule
  everywhere, and the two ropes add to it. It covers the average of its old speed and its new one.
- In the canal, a woman's pull never draws the ferry toward her rival's bank. From the center line
  or her rival's side, it does draw it her way. No rope draws it deeper into a field.
- The ferry moves by the same rule toward either bank: mirror the ferry and the currents and swap the
  ropes, and its move is mirrored. One canal's currents may still favor a bank.
- A woman who is asking, answering or resting puts nothing on her rope. One who pulls puts on 4
  more than her jaw. A jaw starts at 12, loses 1 for a pull and gains 3 for a rest, within 0 to 12,
  and talking leaves it alone.
- A woman sees the match from her own bank and follows her habit, unless she owes an answer,
  or her question would be a repeat or an interruption. Nobody asks the same question twice in a
  match. Akosua never asks one, and Comfort asks only after your mother, at her first chance in the
  last 15 m.
- A guest follows her first rule whose tests hold, passing over any forbidden question, or else she
  pulls. Her name, her answers and her place in the file make no difference. With the two lines that
  spell out Comfort's habit, she always chooses what Comfort would.
- A woman who is asked says each line of her answer on the beats that follow. If the match ends
  first, she finishes it in the replay's frames.
- A match is won by the woman on whose side the ferry docked, and is otherwise a draw. It's called
  off only after 72 beats, and always hands out 2 points.

Of the tournament:
- The entrants are the eight and then the guests, in order. Every pair plays exactly once from each
  bank, all on one canal, and nobody plays herself.
- A match depends only on the canal and its two women, whoever else is entered.
- Each woman has one row in the standings, with her own wins, draws and losses, and 2 points for a
  win and 1 for a draw. The rows are in order of points, and equal points share a place.
- The featured match is the first of the tournament's own records with the most changes of lead,
  counted from the ferry's positions. If a woman is followed, that's among her own matches.
- A woman's results have each rival in order of entry, with the verdicts of their two scored matches.

Of the frames that the replay is drawn from:
- They hold the match's beats unchanged and in order, with true counts of beats and of changes of
  lead. In those before and after, the ferry is still, no jaw changes, and nobody pulls, asks or
  gives an answer that she doesn't owe.
- The pose that's chosen for a woman has a taut rope just when she pulls, and a dropped one whenever
  she talks. Only the winner flexes, and only after the match.

Of a guest's own answers:
- Giving a guest an answer stores it as it is, and changes nobody's rules or other answers. It has a
  part for each beat that its topic takes.
- When she's asked for it, the words chosen for her in the frames that follow are its parts, all of
  them and in order, even if the match ends first. A woman with no answer of her own on that topic
  gives her stock one.
- Breaking a part into a bubble's rows loses and adds nothing.

The proofs begin with the guests as they've been read. That each has just the rules and answers
written under her name, and that they come in the file's order, is only tested. So are the strength
of the drag, the currents and the ropes, the canal's size and the length of each answer.

The proofs stop before anything is drawn or printed, so they don't say that a woman's words can be
seen. Overflow and indexes are checked at run time.

## What's only tested
- **The picture.** Tests read the SVG back, frame by frame, and compare it with the record: the
  course, the canal, the dock, the wake, each woman's pose, rope, words and card, the captions and
  the standings. They use generated matches, and samples of every ending. They also cover twelve
  rows, 44 points, ten spectators and a ferry that drifts backward until dusk.
- **The built command.** test/watch.py, which needs Python 3, referees the saved picture: it works
  the course out again from the drawn currents and poses, and checks each guest's acts, bubbles and
  gists against her lines.
- **Reading the guests' file,** its complaints, which answers it accepts, and that a refusal leaves
  the picture alone.
- **That a guest's own words are drawn** as written and inside her bubble, and that her gist comes
  when the stock one would. Whether the gist is true is up to her author.
- **What can be seen deep in a field.** In generated swings to either side, the whole ferry is in
  view and on the ground, no bubble is covered, and each of a guest's own parts is in view and plainly
  hers for its whole beat.
- **The direction of her words, and the room for emoji.** test/look.py measures samples of both in
  Chromium, and is skipped on a machine without it.
- **That the picture and the report are kept apart.** test/outputs.py, which needs Python 3.11,
  tries files, pipes, a socket and a terminal, by their several names. The program can't see where
  another sends the report on, as with `| tee ferry.svg`.
- **That a guest who spells out a habit plays its owner's whole match,** from either bank. That's
  tried for all but Ngozi, as no measure says which questions a woman has been asked.
- **That following a woman** finds her by name, and leaves the standings as they were.
- **The printed report,** whose table is compared with where each ferry stopped.
- **The words:** the small talk, the verdict with its margin, and that each caption is true in every
  frame that shows it.
- **The rest of the characters' habits,** and that each plays the same from either bank.

Nothing checks the artwork itself. The picture has been looked at only in Chromium, and not in
Georgia, its first choice of font.

## The code
In src/, the game is `canal`, `manners`, `contestants`, `bout` and `tournament`. `guest_file` reads
guests into a `lineup`, and `tactics` follows their lines. `small_talk` and `storyboard` turn a
match's record into captioned frames, which `report` prints. The rest draw, from `poster` down.
viewer.tests reads an SVG back, for the other tests.
