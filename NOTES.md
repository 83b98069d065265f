# Notes

## Open questions
- **How does the woman who never speaks answer?** Manners oblige her like anyone else. Here she
  never asks, and she lets go and answers in mime, which takes just as long.
- **What does a field do to a match?** Nothing but ropes, current and momentum may move the ferry,
  so a bank can't stop it. Here the fields are flooded, and the match goes on in them.

## What must always hold
1. The ferry answers only to ropes, current and its own momentum.
2. Nobody ever pulls while talking.
3. A woman who is asked a question lets go and answers it in full.
4. Questions are few: nobody asks the same one twice in a match.
5. Every pair plays from both banks, and neither bank is favored by the rules.
6. The points go to the woman on whose side the ferry docked.
7. The replay shows exactly the match that was scored, and no match had more changes of lead.
