# Notes

## Open questions
None.

## What must always hold
1. The ferry answers only to ropes, current and its own momentum.
2. Nobody ever pulls while talking.
3. A woman who is asked a question lets go and answers it in full. Akosua answers in mime.
4. Questions are few: nobody asks the same one twice in a match.
5. Every pair of entrants plays from both banks, and neither bank is favored by the rules.
6. The points go to the woman on whose side the ferry docked. That's where it stops, and not where
   it first touches the slipway.
7. The replay shows exactly the match that was scored, and no match had more changes of lead. If a
   woman is followed, it's one of hers, and none of hers had more.
8. A caption is true in every frame that shows it. A guest's gist is a plain caption, taken on its
   author's word.
9. A guest has no advantage. Every rule of the game binds her, and one whose lines spell out another
   woman's habit plays exactly as that woman does, from either bank.
10. Entering a guest never changes a match between two others.
11. Following a woman changes no score, and her results are the matches that were scored.
12. A run that's refused for its guests, for the name to follow or for where the picture would go
    prints no report, and saves nothing.
13. When a guest gives an answer of her own, every part that she was given to say can be read in the
    picture for its whole beat, as written, in order and as hers. If she's out of view, her bubble
    bears her name. No bubble covers another.
14. A guest's own answers change only her words and her gists, and never a match or a score.
15. In every frame, the whole ferry is in view, on the canal or the field where the match had it.
16. The picture never goes where the report does, by any name. `--out /dev/null` is always accepted.

## Other rules
- A woman leads when a beat ends with the ferry on her side of the center line, even in her field.
  Taking the first lead isn't a change of lead, and nor is touching the line and going back.
- Where the ferry is on the center line, nobody leads, and its wake is plain foam.
- If several matches have the most changes of lead, the one played first is shown.
- Women with equal points share a place.
- Nobody may ask while either woman is answering. If both ask on the same beat, both answer.
- Talking neither tires a jaw nor rests it.
- The fields are flooded, and play goes on in them. A field drains toward the canal, and that's the
  current there.
- A rope draws toward the edge of its woman's bank, though she's drawn standing back from it. So
  her pull brings the ferry back out of her own field.
- A current within 4 cm a beat of the ferry's own speed has no effect, since speeds are whole numbers.
- An answer that the dock cuts short is finished afterward, with the ferry still and both jaws as
  the match left them.
- The caption on a question stays up for the first line of the answer, so that it can be read. The
  caption on the ferry is about where it was when the last beat ended.
- A ferry that docks on the 72nd beat is scored. Only one that hasn't arrived by then is called off,
  as a draw. The eight haven't been seen to take more than 49. A ferry that nobody pulls is shown
  drifting backward until then.
- The same seed and guests always give the same tournament. The picture replaces any file of its
  name, unless that's the guests' file, which exits with 2.
- Standard output is checked before the guests are read. While it's a terminal, /dev/tty counts as
  one of its names. If it's /dev/null, a link that leads there is refused, as `--out /dev/stdout` is.
- Saving to any other named pipe fails with 1.

## Other rules about guests
- Guests are entered after the eight, in the file's order. That's the order of play, of tied rows
  and of a followed woman's results.
- A guest's cloth and portrait go by her place in the file. So does her answer on a topic for which
  she has no `answer`, and its gist is "Rain is possible.", "The roof is holding." or "Her mother is
  well."
- No gist is shown while both women are answering, so one that ends no later than her rival's goes
  unreported. The commentary reports a gist even if it reads like the caption before it.
- A character is what a reader sees as one, so a letter and its accents count once. A printable one
  is a letter, mark, number, punctuation mark, symbol or plain space, even if it's invisible. A
  joiner or a no-break space isn't.
- Names that differ in case are different names. Two ways of encoding the same accented letters
  aren't, so only one can be entered. `--follow` takes the name just as the file has it.
- The file is UTF-8, and may have a byte-order mark and CR LF. Other bytes make a bad line, except
  in a comment. A bare CR doesn't end a line.
- If `--guests` is given twice, only the last file is read.
- The printed report has a guest's words with nothing added, so a viewer that lays out Arabic or
  Hebrew may turn the rest of her row around.
- Tabs count as spaces at the ends of a line, between the words of a rule, and around an answer's
  topic and parts, where there may be several. `guest NAME, who HABIT` has single spaces. A `#` later
  in a line doesn't start a comment.
- A part of an answer may hold a colon, and keeps the spaces inside it. It can't hold a `|`.
- A test's number may have a sign, and any number of digits.
- A habit that runs from the right still lines up with the others on the left. A name that stands
  alone is laid out left to right, as it is in the program's sentences.
- In the picture, words that might overrun their place are squeezed, and never cut.
- A symbol such as © gets an emoji's width even where it's drawn as text. A flag, or an emoji with a
  skin tone, has room for both of its pieces, as some fonts draw them apart.
- The view can follow the ferry so deep into a field that it loses a woman. If a part of a guest's
  own answer would leave the view at any time in its beat, it stands by her card for that whole
  beat, under her name. Any other bubble leaves with its speaker.
- Words that are too wide for two rows of a speech bubble are set smaller, in up to three. A word is
  broken, with no hyphen, only if that makes them fit better.
