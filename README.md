# Manners of Ferry Towing

Eight strongwomen tow a ferry up a canal by their teeth, two at a time, each hoping that it will
dock on her side. Their only weapon is a polite question, since answering means dropping the rope.

This program plays their tournament for you to watch. It prints the results, and saves an animated
picture of the standings and of the match with the most changes of lead. You can also enter
strongwomen of your own, and see how they do.

## Run a tournament
Build the program and run it, from the project's folder:

    stet build
    tmp/main

It prints the standings, which introduce each of the eight by her habit:

                                                        Won  Drawn  Lost  Points
    1  Comfort, who asks after your mother at the dock   11      1     2      23
    2  Fatou, who does everything on schedule             8      2     4      18
    3  Philomena, who saves herself for later             8      1     5      17
    3  Yaa, who asks when the current is hers             8      1     5      17
    5  Ngozi, who returns every question                  6      0     8      12
    6  Zainab, who turns sociable when losing             5      1     8      11
    7  Akosua, who never speaks                           4      0    10       8
    8  Bisi, who asks everything at once                  3      0    11       6

Then it prints a commentary on the match with the most changes of lead. A match is played in beats,
and each line begins with the number played so far. Here is some of it:

    Comfort (north bank) against Zainab (south bank), with 6 changes of lead
       0  The ladies take their ropes. The ferry is ready.
      ...
      29  Zainab asks after Comfort's mother. Comfort has the ferry for the time being.
      31  Her mother is well. The ferry has entered a field.
      ...
      43  The ferry has docked on Comfort's side, by 2.95 m.
      43  The ladies are thanked.

It also saves ferry.svg. Open that in a browser to watch the replay. Each woman's card shows her jaw
and the questions that she has left. The ripples point the way of the current, and the wake is in
the cloth of whoever was leading.

That tournament is on canal 388. This plays on another canal, with other currents and other results,
and saves the picture under another name:

    tmp/main --seed 56 --out other.svg

## The game
Two women stand on opposite banks, and every pair plays once from each bank. On each beat a woman
pulls, rests or asks. Pulling tires her jaw, a tired jaw pulls less, and resting restores it. She
may ask once each about the weather, the roof and the mother. Asking costs her one beat, and the
answer costs her rival two, three or four. Meanwhile the ferry drifts with the current, and it may
drift into the flooded fields on either side.

The dock is a slipway across the end of the canal. The ferry stops at the end of the beat on which
it gets there, and the half that its towing post is then on decides the match. A win is worth 2
points. If the ferry stops dead center or in a field, or hasn't arrived after 72 beats, the match is
a draw and each woman gets 1.

## Enter strongwomen of your own
A woman that you enter is called a guest. Save this as guests.txt, which may hold up to four guests:

```
# My first entry
guest Adjoa, who waits for a fresh rival
answer roof: The roof has left. | It was a good roof. | The wind thought so too. | We have the sky now.
ask mother when to-go < 1600 and rival-jaw > 5
ask roof when to-go < 3000
pull when owed > 0
rest when jaw < 8 and to-go > 900
```

Then enter her, and follow her through the tournament:

    tmp/main --guests guests.txt --follow Adjoa

She comes second to Comfort. Among other lines, it prints her row, her results against each rival
from each of her own banks, and the gist of her answer about her roof:

    2  Adjoa, who waits for a fresh rival                 9      2     5      20
    ...
    Adjoa against Fatou: north drew, south won
    ...
      18  Zainab inquires about Adjoa's roof.
      20  The roof has left.

`--follow NAME` takes any entrant's exact name, with or without guests. The commentary and the
replay are then of her own match with the most changes of lead.

### Her name and her rules
`guest NAME, who HABIT` starts a guest. NAME is 1 to 12 printable characters without spaces or
commas, and is no other woman's. HABIT is 1 to 34. Blank lines, lines that begin with `#`, and
spaces at either end of a line are ignored.

Each further line is an answer (see below) or a rule. A rule is `pull`, `rest`, `ask weather`,
`ask roof` or `ask mother`, and may go on with `when` and tests joined by `and`. A test is a measure,
`<`, `=` or `>`, and a whole number, with spaces between. Measures are taken as the beat begins:

| Measure | What it is |
|-|-|
| `beat` | beats played, at first 0 |
| `jaw`, `rival-jaw` | 0 to 12 |
| `owed` | beats of answer that her rival still owes |
| `to-go` | centimeters to the dock, at first 12000 |
| `lead` | the ferry's centimeters from the center line, positive toward her own bank |
| `current` | the cross current under the ferry in centimeters a beat, positive toward her own bank |

Unless she owes an answer, she follows her first rule whose tests all hold, passing over any question
that manners forbid just then. If no rule applies, she pulls.

### Her answers
`answer TOPIC:` gives her words of her own on `weather`, `roof` or `mother`, once each, anywhere among
her lines. After the colon come the gist, for the captions and the commentary, and then what she
says, a part to a beat. Her answer lasts as long as any woman's, so **the gist is followed by exactly
2 parts for the weather, 3 for the roof and 4 for her mother.** They're separated by `|`. The gist
and each part are 1 to 34 printable characters, and spaces around them are ignored. On any other
topic she gives a stock answer. If the view follows the ferry out of her sight, her own parts appear
by her card, under her name.

### Other scripts, and emoji
In the picture, each part, gist and habit runs in the direction of its first letter, on all of its
rows: from the right for Arabic or Hebrew, say, and left to right if it has no letter. The program's
own sentences stay left to right, whatever names they hold.

The viewer chooses the font, so parts, gists, names and habits are fitted by an estimate of their
width. A character that can be drawn as an emoji, such as a keycap or ☀️, gets an emoji's full width
of 1.3 em, and plain digits keep theirs. One limit remains: characters that a font draws wider than
the estimate, such as ﷽ or ⸻, can still overrun their place.

## When a run fails
The program exits with 1 if it can't read, save or print. It exits with 2 for a wrong option, a bad
line in the guests' file or an unknown name to follow.

It also exits with 2, and saves nothing, if the picture would replace the guests' file or would go to
standard output by any name, as with `--out /dev/stdout` or `> ferry.svg`. `--out /dev/null` is
always accepted.

## What's proved, and what's only tested
What's proved holds for every canal and every pair of women, guests included. What's only tested has
been tried on samples and generated inputs. `stet prove` checks the first, and `stet test --scripts`
the second.

The proofs begin with the guests as they've been read, and stop before anything is drawn or printed.
Overflow and indexes are checked at run time.

### The ferry
These are proved of the record that's kept of each match:
- A match starts with the ferry still and the women equal, and nothing changes between beats.
- On each beat, the ferry's speed eases part of the way toward the water's, by the same rule
  everywhere, and the two ropes add to it. It covers the average of its old speed and its new one.
- In the canal, a woman's pull never draws the ferry toward her rival's bank. From the center line
  or her rival's side, it does draw it her way. No rope draws it deeper into a field.
- The ferry moves by the same rule toward either bank: mirror the ferry and the currents and swap the
  ropes, and its move is mirrored. One canal's currents may still favor a bank.

The strength of the drag, the currents and the ropes is only tested, and so is the canal's size.

### The women and their manners
These are proved of that record too:
- A woman who is asking, answering or resting puts nothing on her rope. One who pulls puts on 4
  more than her jaw. A jaw starts at 12, loses 1 for a pull and gains 3 for a rest, within 0 to 12,
  and talking leaves it alone.
- A woman sees the match from her own bank and follows her habit, unless she owes an answer,
  or her question would be a repeat or an interruption. Nobody asks the same question twice in a
  match. Akosua never asks one, and Comfort asks only after your mother, at her first chance in the
  last 15 m.
- A woman who is asked says each part of her answer on the beats that follow. If the match ends
  first, she finishes it in the replay's frames.

The length of each answer is only tested. So are the rest of the eight's habits, and that each woman
plays the same from either bank.

### The scores
These are proved:
- A match is won by the woman on whose side the ferry docked, and is otherwise a draw. It's called
  off only after 72 beats, and always hands out 2 points.
- The entrants are the eight and then the guests, in order. Every pair plays exactly once from each
  bank, all on one canal, and nobody plays herself.
- A match depends only on the canal and its two women, whoever else is entered.
- Each woman has one row in the standings, with her own wins, draws and losses, and 2 points for a
  win and 1 for a draw. The rows are in order of points, and equal points share a place.
- The featured match is the first of the tournament's own records with the most changes of lead,
  counted from the ferry's positions. If a woman is followed, that's among her own matches.
- A woman's results have each rival in order of entry, with the verdicts of their two scored matches.

The printed report is only tested, by comparing its table with where each ferry stopped. It's also
only tested that `--follow` finds a woman by name, and leaves the standings as they were.

### Guests
These are proved:
- A guest follows her first rule whose tests hold, passing over any forbidden question, or else she
  pulls. Her name, her answers and her place in the file make no difference. With the two lines that
  spell out Comfort's habit, she always chooses what Comfort would.
- Giving a guest an answer stores it as it is, and changes nobody's rules or other answers. It has a
  part for each beat that its topic takes.
- When she's asked for it, the words chosen for her in the frames that follow are its parts, all of
  them and in order, even if the match ends first. A woman with no answer of her own on that topic
  gives her stock one.

These are only tested:
- The guests' file is read correctly: each guest has just the rules and answers written under her
  name, and they come in the file's order. The tests also cover its complaints, which answers it
  accepts, and that a refusal leaves the picture alone.
- A guest who spells out a habit plays its owner's whole match, from either bank. That's tried for
  all but Ngozi, as no measure says which questions a woman has been asked.

### The replay and its captions
These are proved of the frames that the replay is drawn from:
- They hold the match's beats unchanged and in order, with true counts of beats and of changes of
  lead. In those before and after, the ferry is still, no jaw changes, and nobody pulls, asks or
  gives an answer that she doesn't owe.
- The pose that's chosen for a woman has a taut rope just when she pulls, and a dropped one whenever
  she talks. Only the winner flexes, and only after the match.

These are only tested:
- The picture agrees with the record. Tests read the SVG back, frame by frame, and compare the
  course, the canal, the dock, the wake, each woman's pose, rope, words and card, the captions and
  the standings. They use generated matches, and samples of every ending. They also cover twelve
  rows, 44 points, ten spectators and a ferry that drifts backward until dusk.
- The small talk and the verdict with its margin are worded correctly, and each caption is true in
  every frame that shows it. A guest's gist comes when the stock one would, but whether it's true is
  up to her author.
- In generated swings deep into either field, the whole ferry is in view and on the ground, and no
  bubble is covered.
- The built program's picture passes a referee, test/watch.py, which needs Python 3. It works the
  course out again from the drawn currents and poses, and checks each guest's acts, bubbles and
  gists against her lines.

Nothing checks the artwork itself. The picture has been looked at only in Chromium, and not in
Georgia, its first choice of font.

### A guest's words in the picture
It's proved that breaking a part into a bubble's rows loses and adds nothing. The proofs don't say
that her words can be seen, so these are only tested:
- Her own words are drawn as written, and inside her bubble. In generated swings, each of her parts
  is in view and plainly hers for its whole beat.
- Her words run in the right direction, and there's room for emoji. test/look.py measures samples of
  both in Chromium, and is skipped on a machine without it.

### Where the output goes
It's only tested that the picture and the report are kept apart. test/outputs.py, which needs Python
3.11, tries files, pipes, a socket and a terminal, by their several names. The program can't see
where another program sends the report on, as with `| tee ferry.svg`.

## The code
The modules are in src/, and `main` is the command.
- The game is `canal`, `manners`, `contestants`, `bout` and `tournament`.
- `guest_file` reads guests into a `lineup`, and `tactics` follows their rules.
- `storyboard` turns a match's record into frames. `small_talk` has what the women say in them, and
  `captions` has what's said about them, which `report` prints with the standings.
- The rest draw, from `poster` down. `view` works out what the replay's window can see, and
  `lettering` sets any words that may come from a guest.

A module's tests are beside it. viewer.tests reads an SVG back for the other tests, and src/cases/
has the reports that main.tests expects. The scripts in test/ try the built program. NOTES.md has
the rules that must always hold, and the finer ones that this page leaves out.
