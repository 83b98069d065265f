# Notes

## Open questions
- **Has the ferry docked where it first touches the slipway, or where it stops?** Here the last beat
  is played out, the ferry stops dead up to about 4 m past the line, and that spot is scored. So it
  can touch one woman's half and be won by the other, as on canal 0. Scoring the first touch would
  change the result of about 1 match in 9, and of about a third of those that are featured now.
- **How does the woman who never speaks answer?** Manners oblige her like anyone else. Here she
  never asks, and she lets go and answers in mime, which takes just as long.
- **What does a field do to a match?** Nothing but ropes, current and momentum may move the ferry,
  so a bank can't stop it. Here the fields are flooded, and the match goes on in them.

## What must always hold
1. The ferry answers only to ropes, current and its own momentum.
2. Nobody ever pulls while talking.
3. A woman who is asked a question lets go and answers it in full.
4. Questions are few: nobody asks the same one twice in a match.
5. Every pair plays from both banks, and neither bank is favored by the rules.
6. The points go to the woman on whose side the ferry docked.
7. The replay shows exactly the match that was scored, and no match had more changes of lead.
8. A caption is true in every frame that shows it.

## Other rules
- A woman leads when a beat ends with the ferry on her side of the center line, even in her field.
  Taking the first lead isn't a change of lead, and nor is touching the line and going back.
- Where the ferry is on the center line, nobody leads, and its wake is plain foam.
- If several matches have the most changes of lead, the one played first is shown.
- Women with equal points share a place.
- Nobody may ask while either woman is answering. If both ask on the same beat, both answer.
- Talking neither tires a jaw nor rests it.
- A field drains toward the canal, and that's the current there.
- A rope draws toward the edge of its woman's bank, though she's drawn standing back from it. So
  her pull brings the ferry back out of her own field.
- A current within 4 cm a beat of the ferry's own speed has no effect, since speeds are whole numbers.
- An answer that the dock cuts short is finished afterward, with the ferry still and both jaws as
  the match left them.
- The caption on a question stays up for the first line of the answer, so that it can be read. The
  caption on the ferry is about where it was when the last beat ended.
- A match that reaches 72 beats is a draw. These eight haven't been seen to take more than 49.
- The same seed always gives the same tournament, and the picture replaces any file of its name.
- `--out` refuses a pipe or standard output, where the report goes.
