# Notes

## What must always hold
1. The ferry answers only to ropes, current and its own momentum.
2. Nobody ever pulls while talking.
3. A woman who is asked a question lets go and answers it in full. Akosua answers in mime.
4. Questions are few: nobody asks the same one twice in a match.
5. Every pair of entrants plays from both banks, and neither bank is favored by the rules.
6. The points go to the woman on whose side the ferry docked. That's where it stops, and not where
   it first touches the slipway.
7. The replay shows exactly the match that was scored, and no match had more changes of lead. If a
   woman is followed, it's one of hers, none of hers had more, and her results are the matches that
   were scored.
8. A caption is true in every frame that shows it. A guest's gist is a plain caption, taken on its
   author's word.
9. A guest has no advantage. Every rule of the game binds her, and one whose lines spell out another
   woman's habit plays exactly as that woman does, from either bank.
10. A match and its score depend only on the canal and on how its two women play, so the same seed
    and guests always give the same tournament. Who else is entered, who is followed and what a
    guest's own answers say make no difference.
11. When a guest gives an answer of her own, every part can be read in the picture for its whole
    beat, as written, in order and as hers. If a part at her side would leave the view at any time in
    its beat, it stands by her card for that whole beat, under her name. Any other bubble leaves the
    view with its speaker. No bubble covers another.
12. In every frame, the whole ferry is in view, on the canal or the field where the match had it.
13. The picture replaces any file of its name, but it never goes where the report does or over the
    guests' file, by any name. Either is refused with 2, and standard output is checked before the
    guests are read. While standard output is a terminal, /dev/tty is one of its names.
    `--out /dev/null` is always accepted, but a link to it is refused while the report goes there
    too. Saving to any other named pipe fails with 1.
14. A run that's refused for its guests, for the name to follow or for where the picture would go
    prints no report, and saves nothing.

## Other rules of the game
- A woman leads when a beat ends with the ferry on her side of the center line, even in her field.
  On the line nobody leads, and the wake is plain foam. Taking the first lead isn't a change of
  lead, and nor is touching the line and going back.
- Nobody may ask while either woman is answering. If both ask on the same beat, both answer.
- The fields are flooded, and play goes on in them. A field drains toward the canal, and that's the
  current there.
- A rope draws toward the edge of its woman's bank, though she's drawn standing back from it. So
  her pull brings the ferry back out of her own field.
- A current within 4 cm a beat of the ferry's own speed has no effect, since speeds are whole numbers.
- A ferry that docks on the 72nd beat is scored. One that nobody pulls is shown drifting backward
  until the match is called off.
- The order of entry is also the order of play and of tied rows.

## Other rules of the guests' file
- If `--guests` is given twice, only the last file is read.
- The file is UTF-8, and may have a byte-order mark and CR LF. Other bytes make a bad line, except
  in a comment. A bare CR doesn't end a line, and a `#` later in a line doesn't start a comment.
- Tabs count as spaces at the ends of a line, between the words of a rule, and around an answer's
  topic and parts, where there may be several. `guest NAME, who HABIT` has single spaces.
- A character is what a reader sees as one, so a letter and its accents count once. A printable one
  is a letter, mark, number, punctuation mark, symbol or plain space, even if it's invisible. A
  joiner or a no-break space isn't.
- Names that differ in case are different names. Two ways of encoding the same accented letters
  aren't, so only one can be entered, and `--follow` takes only the one that the file has.
- A part of an answer may hold a colon, and keeps the spaces inside it. It can't hold a `|`.
- A test's number may have a sign, and any number of digits.
- A guest's cloth, portrait and stock answers go by her place in the file. Their gists are "Rain is
  possible.", "The roof is holding." and "Her mother is well."

## Other rules of the picture and the report
- The caption on a question stays up for the first part of the answer, so that it can be read. The
  caption on the ferry is about where it was when the last beat ended.
- No gist is shown while both women are answering, so one that ends no later than her rival's goes
  unreported. The commentary reports a gist even if it reads like the caption before it.
- Words that might overrun their place are squeezed, and never cut. Those that are too wide for two
  rows of a speech bubble are first set smaller, in up to three. A word is broken, with no hyphen,
  only if that makes them fit better.
- A symbol such as © gets an emoji's width even where it's drawn as text. A flag, or an emoji with a
  skin tone, has room for both of its pieces, as some fonts draw them apart.
- A habit that runs from the right still lines up with the others on the left. A name that stands
  alone is laid out left to right.
- The printed report has a guest's words with nothing added, so a viewer that lays out Arabic or
  Hebrew may turn the rest of her row around.
