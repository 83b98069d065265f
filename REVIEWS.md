# Reviews

## 2027-01-07, of e761bfd
No new bug, but one line of NOTES.md is untrue (the first question below). The code hasn't changed
since the last review, so its five bugs and seven questions stand. I looked where it didn't.

### What I tried
- "The same as today", against builds from before each of the last two tickets: 1,500 random files
  without `answer`, and 500 canals without guests. Every report and picture matched, byte for byte.
- Both captions in every frame, and the commentary, against the drawn course and bubbles, for 3,000
  files of guests with answers of their own. They reached all four endings, and 379 replays had a
  question on the 72nd beat. Every caption was true, and every part was there, in order.
- 6,300 more replays of the eight. None took over 49 beats, or went 12 m from the center line.
- In Chromium, still without Georgia: the usual replay's position and words in every frame of its
  1st, 2nd and 501st loops, standings of 9, 10 and 11 rows, and the measured widths of 15 guests'
  names, habits and answers in eight scripts and emoji. Nothing overran.
- About 60 odd lines and options, a rule with 100,000 tests, a letter with 100,000 accents, a number
  with a million digits, and the program's own report and picture as guests. No panic, and none slow.
- Eight runs saving to one name at once, a save that fails partway, a closed standard output, and the
  guests' file as the picture through a hard link or /dev/stdin. No file was torn or lost.

### For the owner to decide
- **Does a ferry that docks on the 72nd beat count?** NOTES.md says "A match that reaches 72 beats is
  a draw." But with `guest Ama, who starts late` and `rest when beat < 62`, `--follow Ama` prints
  "72  The ferry has docked on Comfort's side, by 12 cm.", and Ama loses. That agrees with rule 6 and
  README.md, so it's probably the note that's wrong.
- **Should the printed table keep its columns after a habit in Arabic or Hebrew?** Its bytes are in
  order, but a viewer that lays out such text, as Chromium does, turns the rest of the row around.
  With the guest below, who loses all 16, it shows "Ama, who 0 16 0 0", and her habit under Points.

      guest Ama, who تسحب دائما

- **Should a second `--guests` be refused?** `--guests a.txt --guests b.txt` enters only b.txt's
  guests, and says nothing of a.txt's.
- **Should `--follow` take either encoding of an accent?** If the file has "Adébísí" with combining
  accents, the name with precomposed letters gets `nobody is called "Adébísí"`, and then a list of
  entrants that ends in Adébísí. Entering both is refused, as they're the same name.
- **Should the picture replace a file that isn't a picture?** `--out guests.txt`, typed for
  `--guests guests.txt`, overwrites the guests and exits with 0.

## 2027-01-06, of 644c703
Five bugs: four in what the picture shows, and one in `--out`. I found no wrong score and no panic.

### What I tried
- The 16 given cases, and 2,000 random files of four guests, each on its own canal, judged by
  test/watch.py's referee. All passed. In 4,800 replays of the eight, no match took over 49 beats.
- About 70 odd files: parts of 34 and 35 characters, markup, control characters, several scripts,
  parts that look like lines, broken answers and numbers, CR LF and UTF-8 with a byte-order mark.
  Every refusal left the picture alone. Four guests with 100,000 lines each take 3.5 s.
- Links, pipes, folders and missing paths for `--guests` and `--out`, and a full standard output.
- Paused frames in Chromium, without Georgia or a CJK font: 24 unusual bubbles, twelve rows with the
  longest names, and guests who pull in time to swing the ferry. Bugs 1 and 4 need such a swing,
  which I had to search for. No random file took the ferry more than 18 m from the center line.

### Bugs, worst first
**1. A guest's own answer is hidden behind her rival's bubble.** Run
`tmp/main --seed 22 --guests guests.txt --follow Ama` with this file, and watch from 75 s to 82 s
("Beats: 42" to "Beats: 45").

    guest Ama, who pulls in time
    answer mother: She counts. | One. | Two. | Three. | Four.
    ask mother when beat = 41
    rest when beat < 9
    pull when beat < 11
    rest when beat < 18
    pull when beat < 20
    rest when beat < 27
    pull when beat < 29
    rest when beat < 36
    guest Esi, who pulls in time
    ask mother when beat = 41
    pull when beat < 11
    rest when beat < 18
    pull when beat < 20
    rest when beat < 27
    pull when beat < 29
    rest when beat < 36

- Right: all four of Ama's parts can be read, as hers. That's the ticket's first "Must hold", and
  rule 13 in NOTES.md.
- Seen: Esi's stock bubble covers "Two.", "Three." and "Four." for the whole of their beats, so they
  never appear. "One." can be read, but Ama is out of view and its tail points toward Esi. Since both
  are answering, there's no gist either.

**2. A part in Arabic or Hebrew is drawn out of order.** In README.md's guest, replace "The wind
thought so too." with this ("It flew to Accra yesterday."), follow Adjoa, and look at 38 s.

    طار إلى Accra أمس.

- Right: from the right, it reads "It flew to", "Accra", "yesterday" and the full stop. Parts are
  shown as written (rule 13).
- Seen: from the right, it reads the full stop, "yesterday", "Accra" and "It flew to". With no Latin
  word in a part, its words are in order, but its full stop is still at the wrong end of the row.

**3. A short part with keycap emoji overruns its bubble, and is cut off.** In README.md's guest,
replace "It was a good roof." with these 18 characters, follow Adjoa, and look at 36.5 s.

    Call 0️⃣8️⃣0️⃣0️⃣1️⃣2️⃣3️⃣4️⃣5️⃣ now

- Right: it fits the bubble legibly, as the ticket asks. NOTES.md says that words are never cut.
- Seen: "Call" is outside the bubble, over her arm, and the view's edge cuts "now" to "no". Ten ☀️
  also cross both sides of the bubble, though they can be read. README.md does warn of wide symbols.

**4. The field runs out, and the ferry sails on the poster's border cloth.** Run the command of bug 1
with this file, and look at 91 s ("Beats: 51").

    guest Ama, who pulls in time
    rest when beat < 4
    pull when beat < 7
    rest when beat < 12
    pull when beat < 15
    rest when beat < 20
    pull when beat < 23
    rest when beat < 28
    pull when beat < 31
    rest when beat < 36
    pull when beat < 39
    rest when beat < 44
    pull when beat < 47
    rest when beat < 52
    guest Esi, who pulls in time
    pull when beat < 7
    rest when beat < 12
    pull when beat < 15
    rest when beat < 20
    pull when beat < 23
    rest when beat < 28
    pull when beat < 31
    rest when beat < 36
    pull when beat < 39
    rest when beat < 44
    pull when beat < 47
    rest when beat < 52

- Right: the ferry is drawn in a field, where the record and the caption have it (rules 7 and 8).
- Seen: about 95 m from the center line, there's no field in the view at all. The ferry and its wake
  lie on the backcloth, over the caption "The ferry has entered a field."

**5. `--out` doesn't refuse standard output.** Run `tmp/main --out /dev/stdout > a.svg`, or
`tmp/main --out b.svg > b.svg`.

- Right: a refusal. NOTES.md says "`--out` refuses a pipe or standard output, where the report goes."
- Seen: both exit with 0 and no message. a.svg has the picture and then the report, so it isn't valid
  XML. b.svg has the picture, and the report is lost. `--out /dev/stdout | wc -l` is accepted too,
  though a named pipe is refused.

### For the owner to decide
Each follows from a rule or a gap that README.md or NOTES.md names, and could hurt a user.
- **Should an answer need exactly 2, 3 or 4 parts?** `answer weather: a | b` is refused, though the
  ticket gives no count.
- **Should a gist be marked as her words?** With the gist "The ferry has sunk.", the commentary
  prints just that, like any fact of the match.
- **Should a gist be dropped when both women answer at once?** Ama's in bug 1 is in neither the
  captions nor the commentary.
- **Should joiners and no-break spaces be printable?** They're refused, and with them ordinary Persian
  and Sinhala words, French with a no-break space before "!", and the emoji of a woman lifting
  weights. The complaint only says "1 to 34 printable characters", and the culprit is invisible.
- **Should invisible characters count?** "Comfort" followed by U+FE0F is entered beside Comfort, and a
  part that's only the blank U+3164 isn't refused as empty.
- **Should stock bubbles leave the view with their speaker?** Deep in a field the view has neither
  woman, as in bug 4, so a question or a stock answer there can't be seen.
- **Should a bare CR end a line?** A file with such line ends that begins with a comment is all one
  comment, so the eight play without its guests, and nothing says so.
